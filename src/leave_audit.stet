// Audits each server's leave, from when it's asked until the end of the run.
part of audit

fn Audit.check_drain(edit self, server: ServerId) {
  if not @asked.has(server) or not @draining.add(server) { fail Violation.server(server, :unasked) }

  // A server has a ledger once it has been welcomed, and has got a ceiling or passed on a room.
  if @draining.size == @ledgers.size { fail Violation.server(server, :last_to_serve) }
}

// Checks a server that has just left. `is_quiet` says that no message is on its way to or from it.
pub fn Audit.check_switched_off(edit self, server: Server, is_quiet: Bool) {
  id = server.id
  if not @draining.swap_remove(id) or @ledgers[id].load() > 0 or not server.is_empty() {
    fail Violation.server(id, :not_drained)
  }

  if not is_quiet { fail Violation.server(id, :still_needed) }
  _ = @asked.swap_remove(id)
  _ = @ledgers.swap_remove(id)
  @ring.remove(id)
  @gone.add(id)
}

fn Audit.check_none_is_gone(self, out: Output) {
  @check_not_gone(out.node)
  for message in out.messages { @check_not_gone(message.recipient()) }
}

fn Audit.check_not_gone(self, node: Node) {
  if node is :server(id) and @gone.has(id) { fail Violation.server(id, :still_needed) }
}

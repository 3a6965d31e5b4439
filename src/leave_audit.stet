// Audits each server's leave, from when it's asked until the end of the run.
part of audit

type Progress = asked | draining | gone

fn Audit.check_milestone(edit self, node: Node, milestone: Milestone) {
  :server(server) = node else panic("only a server leaves")
  match milestone {
    :asked => if not @leavers.has(server) { @leavers[server] = :asked }
    :draining(_) => @check_drain(server)
    :gone => {}  // `check_switched_off` follows, with the server's own state.
  }
}

fn Audit.check_drain(edit self, server: ServerId) {
  if @leavers.get(server) != :asked { fail Violation.server(server, :unasked) }
  @leavers[server] = :draining
  @ensure_ledger(server)

  // A server has a ledger once it has been welcomed, and has got a ceiling or passed on a room.
  // Few servers drain at once, so this soon finds one that doesn't.
  if @ledgers.all((id, _) => @leavers.get(id) == :draining) {
    fail Violation.server(server, :last_to_serve)
  }
}

// Checks a server that has just left. `is_quiet` says that no message is on its way to or from it.
pub fn Audit.check_switched_off(edit self, server: Server, is_quiet: Bool) {
  id = server.id
  if @leavers.get(id) != :draining or @ledgers[id].load() > 0 or not server.is_empty() {
    fail Violation.server(id, :not_drained)
  }

  if not is_quiet { fail Violation.server(id, :still_needed) }
  @leavers[id] = :gone
  _ = @ledgers.swap_remove(id)
  @ring.remove(id)
}

fn Audit.check_none_is_gone(self, out: Output) {
  // This is only for speed. Most runs have no leaves, and needn't look up every message's ends.
  if @leavers.is_empty() { return }

  @check_not_gone(out.node)
  for message in out.messages { @check_not_gone(message.recipient()) }
}

fn Audit.check_not_gone(self, node: Node) {
  if node is :server(id) and @leavers.get(id) == :gone { fail Violation.server(id, :still_needed) }
}

fn Audit.check_all_leavers_are_gone(self) {
  for id, progress in @leavers {
    if progress != :gone { fail Violation.server(id, :unfinished) }
  }
}

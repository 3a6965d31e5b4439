// Audits who gets each slot, as it happens. It reads no server's memory. Which rooms overflowed
// past a server is worked out from where on the circle each room was last seen.
part of audit

// How far clockwise a server is from a room's position.
type Distance = u64

fn distance(id: RoomId, server: ServerId) -> Distance { server.position -% id.position }

type Journey {
  last_seen: Distance = 0,
  was_passed_on: Bool = false,    // by the server where it was last seen
  recalled_to: Distance? = none,  // the server nearest its home that's still to get it back
}

fn Journey.is_beyond(self, server: Distance) -> Bool {
  server < @last_seen or (server == @last_seen and @was_passed_on)
}

fn Record.competes_at(self, server: Distance) -> Bool {
  @whereabouts != :closed
    and @journey.is_beyond(server)
    and not (@journey.recalled_to is some(nearer) and nearer < server)
}

// What the audit has seen of one server's slots.
type Ledger {
  ceiling: Size = 0,
  hosted: Set<RoomId> = Set(),
  kept: Set<RoomId> = Set(),
  rivals: SortedSet<RoomId> = SortedSet.new(),  // These compete here, and have no slot kept.
}

fn Ledger.load(self) -> Int { @hosted.size + @kept.size }

// A new server gets its ledger when it first deals with slots, which is after its welcome.
inline fn Audit.ensure_ledger(edit self, server: ServerId) {
  if @ledgers.has(server) { return }

  // A room that's beyond the new position has got at least as far as the next server.
  next = @ledgers[@ring.successor(server)]
  var ledger = Ledger {}
  for id in next.hosted.keys() + next.kept.keys() + next.rivals.keys() {
    if @rooms[id].competes_at(distance(id, server)) { _ = ledger.rivals.add(id) }
  }

  @ring.add(server)
  @ledgers[server] = ledger
}

// A server may be asked to leave before it's welcomed, which is too soon for it to have a ledger.
fn Audit.check_load(self, server: ServerId) {
  ledger = @ledgers.get(server) else return
  if ledger.load() > ledger.ceiling { fail Violation.server(server, :over_ceiling) }
  if ledger.ceiling > 0 and @leavers.get(server) == :draining {
    fail Violation.server(server, :not_drained)
  }

  if ledger.load() < ledger.ceiling and ledger.rivals.first() is some(id) {
    fail Violation.room(id, :not_pulled_home)
  }
}

fn Audit.check_slot_event(edit self, node: Node, event: Event) {
  :server(server) = node else panic("only a server has slots")
  @ensure_ledger(server)
  match event {
    :submitted(_) | :answered(_) | :appended(_, _) | :leaving(_) => {}
    :new_ceiling(ceiling) => @ledgers[server].ceiling = ceiling
    :passed(id) => {
      ledger = @ledgers[server]
      if ledger.load() < ledger.ceiling or ledger.kept.has(id) {
        fail Violation.room(id, :turned_away)
      }

      @see_at(id, server, was_passed_on: true)
    }
    :slot_kept(id) => @check_kept_slot(id, server)
    :slot_given_up(id) => {
      if @rooms[id].competes_at(distance(id, server)) { @check_eviction(id, server) }
      if not @ledgers[server].kept.swap_remove(id) { fail Violation.server(server, :stale_room) }
      @update_rivals(id, distance(id, server), distance(id, server))
    }
    :accepted(room) => {
      if not @ledgers[server].kept.swap_remove(room.id) { @check_vacancy(room.id, server) }
      @ledgers[server].hosted.add(room.id)
      @see_at(room.id, server, was_passed_on: false)
    }
    :departed(id, departure) => {
      match departure {
        :closed => @update_rivals(id, 0, distance(id, server))
        :evicted => {
          @check_eviction(id, server)
          @see_at(id, server, was_passed_on: true)
        }
        :recalled(_) => if @rooms[id].journey.recalled_to is none {
          fail Violation.room(id, :turned_away)
        }
      }

      _ = @ledgers[server].hosted.swap_remove(id)
    }
  }
}

// The chosen room may have closed or been recalled elsewhere, since such news takes time to arrive.
fn Audit.check_kept_slot(edit self, id: RoomId, server: ServerId) {
  here = distance(id, server)
  if not @rooms[id].journey.is_beyond(here) or @ledgers[server].kept.has(id) {
    fail Violation.server(server, :stale_room)
  }

  @check_vacancy(id, server)
  @ledgers[server].kept.add(id)
  edit journey = @rooms[id].journey

  // Beyond a server that had recalled it already, the room has stopped competing.
  competed_to = journey.recalled_to else journey.last_seen
  journey.recalled_to = min(journey.recalled_to else here, here)
  @update_rivals(id, here, max(here, competed_to))
}

fn Audit.check_vacancy(self, chosen: RoomId, server: ServerId) {
  ledger = @ledgers[server]
  if ledger.load() >= ledger.ceiling { fail Violation.server(server, :over_ceiling) }
  if ledger.rivals.first() is some(best) and best < chosen {
    fail Violation.room(best, :passed_over)
  }
}

fn Audit.check_eviction(self, id: RoomId, server: ServerId) {
  ledger = @ledgers[server]
  if ledger.load() <= ledger.ceiling { fail Violation.room(id, :turned_away) }
}

// Moves a room to this server, in the audit's records.
fn Audit.see_at(edit self, id: RoomId, server: ServerId, was_passed_on: Bool) {
  here = distance(id, server)
  edit journey = @rooms[id].journey
  before = journey.last_seen

  // Only the ledgers between the room's two places can change. A server that passed the room onward
  // counts it already, so starting just beyond that server saves an update on each hop.
  first_changed = if journey.was_passed_on and before < here {
    before + 1
  } else {
    min(before, here)
  }

  journey.last_seen = here
  journey.was_passed_on = was_passed_on
  if journey.recalled_to == here { journey.recalled_to = none }
  @update_rivals(id, first_changed, max(before, here))
}

// Brings the ledgers up to date on a room, for the servers from `near` through `far`.
fn Audit.update_rivals(edit self, id: RoomId, near: Distance, far: Distance) {
  record = @rooms[id]
  var from = near
  loop {
    server = @ring.home(id.position +% from)
    here = distance(id, server)
    if not from <= here <= far { return }

    edit ledger = @ledgers[server]
    if record.competes_at(here) and not ledger.kept.has(id) {
      _ = ledger.rivals.add(id)
    } else {
      _ = ledger.rivals.remove(id)
    }

    if here == far { return }
    from = here + 1
  }
}

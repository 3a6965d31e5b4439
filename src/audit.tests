// The other tests rely on the audit, so these show it some nodes that misbehave.
import ./bench { Bench, at, request_for, search_for }
import ./drawn_steps { insist_on }
import ./network { Faults }
import ./protocol { Action, Outcome, Search, ToServer }
import ./room { Room }
import ./simulation { Setup, Simulation, RunStep }

const lobby = RoomId { priority: 1, number: 1, position: 1 }
const annex = RoomId { priority: 1, number: 2, position: 1 }
const attic = RoomId { priority: 2, number: 0, position: 1 }

fn answered(request: Request, outcome: Outcome) -> Event {
  :answered(Answer { search: Search { request }, outcome })
}

fn Audit.sees(edit self, server: Size, events: [Event]) {
  @observe(Output { node: :server(at(server)), events })
}

fn Audit.sees_open(edit self, id: RoomId, host: Size) {
  @sees(host, [
    :submitted(request_for(id, :open)),
    :accepted(Room(id)),
    answered(request_for(id, :open), :opened),
  ])
}

// The servers are numbered from 1.
fn with_ceilings(ceilings: [Size]) -> Audit {
  var audit = Audit([at(1)])
  for index, ceiling in ceilings { audit.sees(index + 1, [:new_ceiling(ceiling)]) }
  audit
}

// Server 1 hosts the lobby, and has just stored message 7.
fn after_a_post() -> Audit {
  var audit = with_ceilings([2, 2])
  audit.sees_open(lobby, 1)
  audit.sees(1, [:submitted(request_for(lobby, :post(7))), :appended(lobby, 7)])
  audit
}

test "the audit notices a second host" {
  var audit = after_a_post()
  expect audit.sees(2, [:accepted(Room(lobby))]) fails Violation.room(_, :two_hosts)
  expect audit.sees(2, [:appended(lobby, 8)]) fails Violation.room(_, :wrong_host)
}

test "the audit notices a move that drops a message" {
  var audit = after_a_post()
  audit.sees(1, [:new_ceiling(0), :departed(lobby, :evicted)])
  expect audit.sees(2, [:accepted(Room(lobby))]) fails Violation.room(_, :history_changed)
}

fn lobby_with(posts: [PostId]) -> Room {
  var room = Room(lobby)
  for post in posts { _ = room.append(post) }
  room
}

// Server 1 pushes the lobby onward, and gets this room back.
fn Audit.sees_move(edit self, arrival: Room) {
  @sees(1, [:new_ceiling(0), :departed(lobby, :evicted)])
  @sees(1, [:new_ceiling(1), :slot_kept(lobby), :accepted(arrival)])
}

type Damage = dropped | added | replaced | swapped

test "the audit notices damage to any message as the room arrives, after several sound moves" (
  stays: [u8; 6],
  place: u16,
  damage: Damage,
) {
  var audit = with_ceilings([1]), room = Room(lobby), posts = List<PostId>()
  audit.sees_open(lobby, 1)
  for stay in stays {
    for post in posts.size..=(posts.size + stay) {
      posts.push(post)
      _ = room.append(post)
      audit.sees(1, [:appended(lobby, post)])
    }

    audit.sees_move(room)
  }

  // Only the messages count, and not how the room came by them.
  audit.sees_move(lobby_with(posts))

  index = Int(place) % (posts.size - 1)
  match damage {
    :dropped => _ = posts.remove(index)
    :added => posts.insert(index, posts[index])
    :replaced => posts[index] += 1
    :swapped => posts.swap(index, index + 1)
  }

  expect audit.sees_move(lobby_with(posts)) fails Violation.room(lobby, :history_changed)
}

test "the audit notices an answer that's missing, wrong or repeated" {
  var audit = after_a_post()
  expect audit.check_at_rest(Bench([1], 1).servers, 0) fails Violation.room(_, :no_answer)

  wrong = answered(request_for(lobby, :post(7)), each(Outcome.posted(1), Outcome.no_such_room))
  expect audit.sees(1, [wrong]) fails Violation.room(_, :wrong_answer)
  expect audit.sees(1, [wrong]) fails Violation.room(_, :extra_answer)
}

test "at rest, the audit notices a lost room, a stale one and an unfair load" {
  var audit = with_ceilings([2, 2]), bench = Bench([1, 2], 2)
  audit.sees_open(lobby, 1)
  expect audit.check_at_rest(bench.servers, 0) fails Violation.room(_, :lost)

  for id in [lobby, annex] { bench.ask(id, :open) }
  expect audit.check_at_rest(bench.servers, 500) fails Violation.server(_, :stale_room)

  audit.sees_open(annex, 1)
  audit.check_at_rest(bench.servers, 1)
  expect audit.check_at_rest(bench.servers, 0) fails Violation.server(_, :overloaded)
}

// An audit that has seen both rooms open, and servers that host them where it saw.
fn with_annex_displaced() -> (Audit, Bench) {
  var audit = with_ceilings([1, 1]), bench = Bench([1, 2], 1)
  audit.sees_open(lobby, 1)
  audit.sees_open(annex, 2)
  for id in [lobby, annex] { bench.ask(id, :open) }
  audit.check_at_rest(bench.servers, 0)
  (audit, bench)
}

// Has a server handle a message, and loses all that it sends.
fn Bench.handle_muted(edit self, server: Size, take message: ToServer) {
  var out = Output { node: :server(at(server)) }
  @servers[at(server)].handle(message, edit out)
}

test "at rest, the audit notices a room beyond a server with just one slot to spare" {
  (audit, bench) = with_annex_displaced()
  var roomy = copy bench.servers[at(1)].slots, placement = Placement()
  roomy.set_ceiling(2)
  placement[at(1)] = roomy
  placement[at(2)] = bench.servers[at(2)].slots
  expect audit.check_placement(placement, 0) fails Violation.room(annex, :not_pulled_home)
}

test "at rest, the audit notices a server that doesn't remember a room that passed it" {
  var (audit, bench) = with_annex_displaced()
  bench.handle_muted(1, :forget(annex))
  expect audit.check_at_rest(bench.servers, 0) fails Violation.room(annex, :broken_trail)
}

test "at rest, the audit notices a host whose room has other messages than it saw stored" {
  var (audit, bench) = with_annex_displaced()
  audit.sees(2, [:appended(annex, 7)])
  if each(true, false) { bench.ask(annex, :post(8)) }
  expect audit.check_at_rest(bench.servers, 0) fails Violation.room(annex, :history_changed)
}

test "at rest, the audit notices a room that left its host and never arrived" {
  var (audit, bench) = with_annex_displaced()
  audit.sees(1, [:new_ceiling(2), :slot_kept(annex)])
  audit.sees(2, [:departed(annex, :recalled(1))])
  expect audit.check_at_rest(bench.servers, 0) fails Violation.room(annex, :lost)
}

test "at rest, the audit notices a server that was never welcomed" {
  var (audit, bench) = with_annex_displaced()
  bench.join(3, ceiling: 1)
  expect audit.check_at_rest(bench.servers, 0) fails Violation.server(_, :unfinished)

  bench.settle()
  audit.check_at_rest(bench.servers, 0)
}

test "at rest, the audit notices a server that was left in the middle of a move" {
  stray = RoomId { priority: 1, number: 3, position: 2 }
  overflow = ToServer.overflow(Room(stray))
  messages: List<ToServer> = each(
    [:overflow(Room(RoomId { ..stray, position: 1 }))],  // It's parked.
    [overflow, :ceiling(2)],  // A slot is kept for it.
    [overflow, :ceiling(2), :ceiling(1)],  // It has been asked for, and has lost its slot.
    [overflow, :recall(stray, 1)],  // It's promised to the predecessor.
  )
  var (audit, bench) = with_annex_displaced()
  for message in messages { bench.handle_muted(2, message) }
  expect audit.check_at_rest(bench.servers, 0) fails Violation.server(_, :unfinished)
}

test "the audit notices an answer of the wrong kind, and a close that didn't happen" {
  (action, outcome) = each(
    (Action.post(8), Outcome.opened),
    (:post(8), :closed),
    (:post(8), :posted(0)),
    (:close, :closed),
    (:close, :no_such_room),
    (:open, :no_such_room),
  )
  var audit = after_a_post()
  request = request_for(if action is :open { annex } else { lobby }, action)
  expect audit.sees(1, [:submitted(request), answered(request, outcome)]) fails Violation.room(
    _, :wrong_answer,
  )
}

test "the audit notices a room that leaves the wrong server, or comes back once it has closed" {
  var audit = after_a_post()
  expect audit.sees(2, [:departed(lobby, :closed)]) fails Violation.room(lobby, :wrong_host)

  audit.sees(1, [:departed(lobby, :closed)])
  expect audit.sees(1, [:accepted(Room(lobby))]) fails Violation.room(lobby, :two_hosts)
}

expect "{Violation.room(lobby, :lost)}" == "room 1 (priority 1) is open, but no server hosts it"

// Servers 1, 3 and 5 are full, and host the lobby, the attic and the annex in that order.
fn with_two_overflowed() -> Audit {
  var audit = Audit([1, 3, 5].map(at))
  for id in [lobby, attic, annex] { audit.sees(1, [:submitted(request_for(id, :open))]) }
  audit.sees(1, [:new_ceiling(1), :accepted(Room(lobby)), :passed(attic), :passed(annex)])
  audit.sees(3, [:new_ceiling(1), :accepted(Room(attic)), :passed(annex)])
  audit.sees(5, [:new_ceiling(1), :accepted(Room(annex))])
  audit
}

// The same, once the lobby has closed and server 1 keeps its slot for the annex.
fn with_annex_recalled() -> Audit {
  var audit = with_two_overflowed()
  audit.sees(1, [:departed(lobby, :closed), :slot_kept(annex)])
  audit
}

test "the audit notices a vacancy that goes to a lower priority, or to no room" {
  var audit = with_two_overflowed()
  choice: List<Event> = each([:slot_kept(attic)], [])
  problem: RoomProblem = if choice.is_empty() { :not_pulled_home } else { :passed_over }
  expect audit.sees(1, [Event.departed(lobby, :closed)] + choice) fails Violation.room(
    annex, problem,
  )
}

test "the audit notices a new room that takes a vacancy ahead of a better one" {
  var audit = with_two_overflowed()
  late = RoomId { ..annex, number: 3 }
  expect audit.sees(1, [
    :submitted(request_for(late, :open)),
    :new_ceiling(2),
    :accepted(Room(late)),
  ]) fails Violation.room(annex, :passed_over)
}

test "the audit knows which rooms passed a new server's position before it joined" {
  var audit = with_two_overflowed()
  expect audit.sees(2, [:new_ceiling(1), :slot_kept(attic)]) fails Violation.room(
    annex, :passed_over,
  )
  expect audit.sees(4, [:new_ceiling(1), :slot_kept(attic)]) fails Violation.server(_, :stale_room)
}

test "the audit knows that a room overflowed past a server that never said so, or lies past zero" {
  var audit = with_ceilings([0, 0, 1, 0])
  id = RoomId { ..lobby, position: 4 }
  audit.sees_open(id, 3)
  expect audit.sees(each(4, 1, 2), [:new_ceiling(1)]) fails Violation.room(_, :not_pulled_home)
}

test "the audit counts a room that was passed or pushed on, before it arrives anywhere" {
  var audit = with_ceilings([1])
  audit.sees(1, [:submitted(request_for(lobby, :open))])
  events: List<Event> = each(
    [:new_ceiling(0), :passed(lobby)],
    [:accepted(Room(lobby)), :new_ceiling(0), :departed(lobby, :evicted)],
  )
  audit.sees(1, events)
  expect audit.sees(1, [:new_ceiling(1)]) fails Violation.room(lobby, :not_pulled_home)
}

test "the audit lets a server choose a room that has just closed, or skip it" {
  var audit = with_two_overflowed()
  audit.sees(5, [:departed(annex, :closed)])
  expect audit.sees(1, [:new_ceiling(2), :slot_kept(each(annex, attic))]) succeeds
}

test "the audit lets a recalled room be skipped only until it overflows again" {
  var audit = with_annex_recalled()
  audit.sees(2, [:new_ceiling(1), :slot_kept(attic)])
  audit.sees(5, [:departed(annex, :recalled(1))])
  audit.sees(1, [:new_ceiling(0), :slot_given_up(annex), :passed(annex)])
  audit.sees(2, [:passed(annex)])
  expect audit.sees(2, [:new_ceiling(2)]) fails Violation.room(annex, :not_pulled_home)
}

test "the audit counts a room again once it has lost the slot that was kept for it" {
  var audit = with_annex_recalled()
  audit.sees(1, [:new_ceiling(0), :slot_given_up(annex)])
  expect audit.sees(1, [:new_ceiling(1), :slot_kept(attic)]) fails Violation.room(
    annex, :passed_over,
  )
}

test "the audit notices a load beyond the ceiling, counting rooms on their way in" {
  var audit = with_annex_recalled()
  late = RoomId { ..annex, number: 3 }
  events: List<Event> = each(
    [:new_ceiling(0)],
    [:slot_kept(attic), :new_ceiling(2)],
    [:submitted(request_for(late, :open)), :accepted(Room(late)), :new_ceiling(2)],
  )
  expect audit.sees(1, events) fails Violation.server(_, :over_ceiling)
}

test "the audit notices a room that's refused a slot, or loses one, for no reason" {
  var audit = with_annex_recalled()
  late = RoomId { ..annex, number: 3, position: 5 }
  step: (Size, List<Event>) = each(
    (1, [:passed(annex)]),
    (1, [:slot_given_up(annex)]),
    (3, [:departed(attic, :evicted)]),
    (3, [:departed(attic, :recalled(1))]),
    (5, [:submitted(request_for(late, :open)), :new_ceiling(2), :passed(late)]),
  )
  expect audit.sees(step.0, step.1) fails Violation.room(_, :turned_away)
}

test "the audit notices a slot that's kept twice, or given up and never kept" {
  var audit = with_annex_recalled()
  expect audit.sees(
    1,
    each([Event.new_ceiling(2), :slot_kept(annex)], [:new_ceiling(0), :slot_given_up(attic)]),
  ) fails Violation.server(_, :stale_room)
}

test "at rest, the audit notices a server that still remembers a closed room" {
  var (audit, bench) = with_annex_displaced()
  audit.sees(2, [:departed(annex, :closed)])
  bench.handle_muted(2, search_for(annex, :close))
  expect audit.check_at_rest(bench.servers, 0) fails Violation.server(_, :stale_room)
}

// The audit updates only the ledgers that a step can affect. This works them all out afresh.
fn Audit.expect_ledgers_up_to_date(self) {
  for server, ledger in @ledgers {
    rivals = @rooms.keys().filter(id => {
      @rooms[id].competes_at(distance(id, server)) and not ledger.kept.has(id)
    })

    expect ledger.rivals.keys() == rivals.sorted()
  }
}

test "each ledger lists just the rooms that compete there" (seed: u64, steps: [RunStep; 30]) {
  faults = Faults { loss: 20, duplicates: 0, partitions: 20, max_delay: 10ms }
  var world = Simulation(Setup { seed, servers: 2, slack: 0, faults })
  for step in steps {
    // The extra room keeps the servers full, and means that there's always one to close.
    world.start(:open)
    insist_on(step, edit world)
    for _ in 0..4 {
      world.run_for(5ms)
      world.audit.expect_ledgers_up_to_date()
    }
  }
}

const asked = Event.leaving(:asked)
const drain: List<Event> = [:leaving(:draining(0)), :new_ceiling(0)]

fn with_first_draining() -> Audit {
  var audit = with_ceilings([1, 1])
  audit.sees(1, [asked])
  audit.sees(1, drain)
  audit
}

test "the audit notices a server that drains unasked, or while no other is ready to serve" {
  var audit = with_first_draining()
  expect audit.sees(2, drain) fails Violation.server(at(2), :unasked)

  // Server 3 hasn't been welcomed.
  for number in [2, 3] { audit.sees(number, [asked]) }
  expect audit.sees(2, drain) fails Violation.server(at(2), :last_to_serve)
}

test "the audit notices a server that starts to drain twice, even if it's asked again" {
  var audit = with_first_draining()
  if each(true, false) { audit.sees(1, [asked]) }
  expect audit.sees(1, drain) fails Violation.server(at(1), :unasked)
}

test "the audit notices a draining server whose ceiling doesn't fall to 0, or doesn't stay there" {
  var audit = with_ceilings([1, 1])
  audit.sees(1, [asked])
  if each(true, false) {
    expect audit.sees(1, [:leaving(:draining(0))]) fails Violation.server(_, :not_drained)
  } else {
    audit.sees(1, drain)
    expect audit.sees(1, [:new_ceiling(1)]) fails Violation.server(_, :not_drained)
  }
}

test "the audit notices a server that leaves with a room or a request, or without draining" {
  (is_draining, messages): (Bool, List<ToServer>) = each(
    (false, []),
    (true, [:ceiling(1), :overflow(Room(lobby))]),               // It's hosted.
    (true, [:overflow(Room(RoomId { ..lobby, position: 2 }))]),  // It's parked.
    (true, [:bypass(at(3)), :overflow(Room(lobby))]),            // It's held for a new neighbor.
  )
  var audit = if is_draining { with_first_draining() } else { with_ceilings([1, 1]) }
  var bench = Bench([1, 2], 0)
  for message in messages { bench.handle_muted(1, message) }
  expect audit.check_switched_off(bench.servers[at(1)], is_quiet: true) fails Violation.server(
    _, :not_drained,
  )
}

test "the audit notices a message that's on its way as a server leaves, or is sent later" {
  server = Bench([1, 2], 0).servers[at(1)]
  var early = with_first_draining(), audit = with_first_draining()
  expect early.check_switched_off(server, is_quiet: false) fails Violation.server(_, :still_needed)

  audit.check_switched_off(server, is_quiet: true)
  late = each(
    Output { node: :gateway(0), messages: [:to_server(at(1), search_for(lobby, :close))] },
    Output { node: :server(at(1)), messages: [:to_registry(:closed)] },
  )
  expect audit.observe(late) fails Violation.server(at(1), :still_needed)
}

test "at rest, the audit notices a server that was asked to leave and hasn't" {
  var (audit, bench) = with_annex_displaced()
  audit.sees(1, [asked])
  expect audit.check_at_rest(bench.servers, 0) fails Violation.server(at(1), :unfinished)
}

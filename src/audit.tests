// The other tests rely on the audit, so these show it some nodes that misbehave.
import ./bench { Bench, at }
import ./protocol { Action, Outcome, Search }
import ./room { Room }

const lobby = RoomId { priority: 1, number: 1, position: 1 }
const annex = RoomId { priority: 1, number: 2, position: 1 }

fn asking(action: Action, id: RoomId = lobby) -> Request {
  Request { gateway: 0, room: id, action }
}

fn answered(request: Request, outcome: Outcome) -> Event {
  :answered(Answer { search: Search { request }, outcome })
}

fn Audit.sees(edit self, server: Size, events: [Event]) {
  @observe(Output { node: :server(at(server)), events })
}

fn Audit.sees_open(edit self, id: RoomId, host: Size) {
  @sees(host, [
    :submitted(asking(:open, id)),
    :accepted(Room(id)),
    answered(asking(:open, id), :opened),
  ])
}

// Server 1 hosts the lobby, and has just stored message 7.
fn after_a_post() -> Audit {
  var audit = Audit()
  audit.sees_open(lobby, 1)
  audit.sees(1, [:submitted(asking(:post(7))), :appended(lobby, 7)])
  audit
}

test "the audit notices a second host" {
  var audit = after_a_post()
  expect audit.sees(2, [:accepted(Room(lobby))]) fails Violation.room(_, :two_hosts)
  expect audit.sees(2, [:appended(lobby, 8)]) fails Violation.room(_, :wrong_host)
}

test "the audit notices a move that drops a message" {
  var audit = after_a_post()
  audit.sees(1, [:left(lobby, :evicted)])
  expect audit.sees(2, [:accepted(Room(lobby))]) fails Violation.room(_, :history_changed)
}

test "the audit notices an answer that's missing, wrong or repeated" {
  var audit = after_a_post()
  expect audit.check_at_rest(Bench([1], 1).servers, 0) fails Violation.room(_, :no_answer)

  wrong = answered(asking(:post(7)), each(Outcome.posted(1), Outcome.no_such_room))
  expect audit.sees(1, [wrong]) fails Violation.room(_, :wrong_answer)
  expect audit.sees(1, [wrong]) fails Violation.room(_, :extra_answer)
}

test "at rest, the audit notices a lost room, a stale one and an unfair load" {
  var audit = Audit(), bench = Bench([1, 2], 2)
  audit.sees_open(lobby, 1)
  expect audit.check_at_rest(bench.servers, 0) fails Violation.room(_, :lost)

  for id in [lobby, annex] { bench.ask(id, :open) }
  expect audit.check_at_rest(bench.servers, 500) fails Violation.server(_, :stale_room)

  audit.sees_open(annex, 1)
  audit.check_at_rest(bench.servers, 1)
  expect audit.check_at_rest(bench.servers, 0) fails Violation.server(_, :overloaded)
}

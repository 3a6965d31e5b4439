import ./bench { at, request_for }
import ./protocol { Action, Node, Outcome }

// Server 1 is the home of both.
const lobby = RoomId { priority: 1, number: 1, position: 1 }
const kitchen = RoomId { priority: 1, number: 2, position: 1 }

fn among_three_servers(takes_shortcuts: Bool = true) -> Gateway {
  Gateway([1, 2, 3].map(at), takes_shortcuts)
}

fn Gateway.hears(edit self, message: ToGateway) {
  var out = Output { node: :gateway(0) }
  @handle(message, edit out)
}

fn answer_from(server: Size, room: RoomId, action: Action, outcome: Outcome) -> ToGateway {
  search = Search { request: request_for(room, action) }
  :answer(Answer { search, outcome }, at(server))
}

fn acknowledgment_from(server: Size, room: RoomId) -> ToGateway {
  answer_from(server, room, :post(1), :posted(0))
}

fn Gateway.first_stop(self, room: RoomId, action: Action = :post(2)) -> Node {
  var out = Output { node: :gateway(0) }
  @submit(request_for(room, action), edit out)
  expect out.messages.size == 1
  out.messages[0].recipient()
}

test "a room's messages and its close go to the server whose acknowledgment came last" {
  action = each(Action.post(2), :close)
  var gateway = among_three_servers()
  for server in [3, 2] {
    gateway.hears(acknowledgment_from(server, lobby))
    expect gateway.first_stop(lobby, action) == :server(at(server))
    expect gateway.first_stop(kitchen, action) == :server(at(1))
  }
}

test "without shortcuts, an acknowledgment teaches a gateway nothing" {
  var gateway = among_three_servers(takes_shortcuts: false)
  gateway.hears(acknowledgment_from(3, lobby))
  expect gateway.first_stop(lobby) == :server(at(1))
}

test "the answer to an open teaches a gateway nothing" {
  var gateway = among_three_servers()
  gateway.hears(answer_from(2, lobby, :open, :opened))
  expect gateway.first_stop(lobby) == :server(at(1))
}

test "an answer that a room has closed makes a gateway forget that room" {
  (action, outcome) = each((Action.close, Outcome.closed), (:post(2), :no_such_room))
  var gateway = among_three_servers()
  for room in [lobby, kitchen] { gateway.hears(acknowledgment_from(3, room)) }
  gateway.hears(answer_from(2, lobby, action, outcome))
  expect gateway.first_stop(lobby) == :server(at(1))
  expect gateway.first_stop(kitchen) == :server(at(3))
}

test "a gateway remembers a new server before the registry has told it of the join" {
  var gateway = among_three_servers()
  gateway.hears(acknowledgment_from(4, lobby))
  expect gateway.first_stop(lobby) == :server(at(4))
}

test "a gateway forgets a server that leaves, until another acknowledges the room's message" {
  var gateway = among_three_servers()
  gateway.hears(acknowledgment_from(3, lobby))
  gateway.hears(acknowledgment_from(2, kitchen))
  gateway.hears(:left(at(3)))
  expect gateway.first_stop(lobby) == :server(at(1))
  expect gateway.first_stop(kitchen) == :server(at(2))

  gateway.hears(acknowledgment_from(2, lobby))
  expect gateway.first_stop(lobby) == :server(at(2))
}

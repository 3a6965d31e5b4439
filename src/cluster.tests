import ./bench { at }
import ./protocol { Action, ToRegistry }
import ./room { RoomId }

fn request(number: Size, position: u64, action: Action) -> Request {
  Request { gateway: 0, room: RoomId { priority: 1, number, position }, action }
}

fn Cluster.settle(edit self, start: Output) {
  var in_flight = start.messages
  while not in_flight.is_empty() {
    next = in_flight.remove(0)
    out = @deliver(next)
    in_flight += out.messages
    if out.server_that_left() is some(id) { _ = @switch_off(id) }
  }
}

fn Cluster.ceilings(self) -> List<Size> { @servers.map((_, server) => server.slots.ceiling) }

test "the ceilings follow the number of rooms and of servers" {
  var cluster = Cluster([at(1), at(2)], gateways: 1, slack: 25)
  for number in 1..=7 { cluster.settle(cluster.submit(request(number, 1, :open))) }
  expect cluster.ceilings() == [5, 4]

  cluster.settle(cluster.start_server(at(3)))
  expect cluster.ceilings() == [3, 3, 3]

  // A room that's closed twice is counted once.
  for _ in 0..2 { cluster.settle(cluster.submit(request(1, 1, :close))) }
  expect cluster.ceilings() == [3, 3, 2]
}

type FewRooms = Int where 0 <= it <= 12

test "the registry tells just the servers whose ceilings change, in the order of their seats" (
  slack: u8,
  steps: [(Bool, FewRooms); 12],
) {
  var registry = Registry([at(1), at(2)], gateways: 0, slack: slack)
  var told: List<Int> = [0, 0], rooms = 0
  for (is_join, target) in steps {
    var messages = List<ToRegistry>()
    if is_join { messages.push(:join(at(told.size + 1))) }
    messages.grow_by(max(0, target - rooms), :open(request(1, 1, :open)))
    messages.grow_by(max(0, rooms - target), :closed)
    for message in messages {
      match message {
        :open(_) => rooms += 1
        :closed => rooms -= 1
        :join(_) => told.push(0)
        :leave(_) | :present | :gone(_) => {}
      }

      // Deals the slots one at a time.
      var hands = List.filled(told.size, 0), expected = List<Message>()
      for slot in 0..(rooms * (100 + Int(slack))).ceil_div(100) { hands[slot % told.size] += 1 }
      for seat, hand in hands {
        if told[seat] != max(1, hand) {
          expected.push(:to_server(at(seat + 1), :ceiling(max(1, hand))))
        }

        told[seat] = max(1, hand)
      }

      var out = Output { node: :registry }
      registry.handle(message, edit out)
      expect out.messages.filter(sent => sent is :to_server(_, :ceiling(_))) == expected
    }
  }
}

test "a gateway learns of a new server" {
  var cluster = Cluster([at(1)], gateways: 1, slack: 0)
  cluster.settle(cluster.start_server(at(2)))
  expect cluster.submit(request(1, 2, :close)).messages[0].recipient() == :server(at(2))
}

test "an answer goes to the gateway that asked" {
  gateway: Size = each(0, 1)
  var cluster = Cluster([at(1)], gateways: 2, slack: 0)
  search = cluster.submit(Request { ..request(1, 1, :close), gateway }).messages[0]
  expect cluster.deliver(search).messages.map(reply => reply.recipient()) == [:gateway(gateway)]
}

test "an acknowledgment names the room's host, to the one gateway that asked" {
  var cluster = Cluster([at(1), at(2)], gateways: 2, slack: 0, takes_shortcuts: true)
  for number in [1, 2] { cluster.settle(cluster.submit(request(number, 1, :open))) }
  cluster.settle(cluster.submit(request(2, 1, :post(1))))

  (gateway, server) = each((0, 2), (1, 1))
  search = cluster.submit(Request { ..request(2, 1, :post(2)), gateway }).messages[0]
  expect search.recipient() == :server(at(server))
}

// Returns what the registry sent.
fn Registry.hears(edit self, message: ToRegistry) -> List<Message> {
  var out = Output { node: :registry }
  @handle(message, edit out)
  out.messages
}

test "when a server drains, just those whose ceilings change are told, and the older get odd slots" (
  rooms: u8,
  leavers: [u8; 7],
) {
  var staying = List.filled_by(8, seat => at(seat + 1)), told = Map<ServerId, Size>()
  var registry = Registry(staying, gateways: 0, slack: 0)
  for _ in 0..rooms {
    for sent in registry.hears(:open(request(1, 1, :open))) {
      if sent is :to_server(id, :ceiling(ceiling)) { told[id] = ceiling }
    }
  }

  for which in leavers {
    leaver = staying.remove(Int(which) % staying.size)
    var hands = List.filled(staying.size, 0), expected = List<Message>()
    for slot in 0..Int(rooms) { hands[slot % staying.size] += 1 }
    for seat, id in staying {
      ceiling = max(1, hands[seat])
      if told.put(id, ceiling) != ceiling { expected.push(:to_server(id, :ceiling(ceiling))) }
    }

    expect registry.hears(:leave(leaver)) == expected + [:to_server(leaver, :drain(0))]
    expect registry.hears(:gone(leaver)) == [:to_server(leaver, :done)]
  }
}

test "a leave waits until another server has been welcomed, and a later join waits for the leave" {
  var registry = Registry([at(1)], gateways: 1, slack: 0)
  expect registry.hears(:leave(at(1))) == []
  expect registry.hears(:join(at(2))).last_items(2)
    == [:to_server(at(2), :roll_call), :to_gateway(0, :roll_call)]
  expect registry.hears(:join(at(3))) == [] and registry.hears(:present) == []
  expect registry.hears(:present) == [:to_server(at(1), :drain(1))]
  expect registry.hears(:gone(at(1))).has(:to_server(at(2), :make_way(at(3))))
}

test "of the servers that are waiting to leave, the lowest-numbered goes first" {
  var registry = Registry([1, 2, 3, 4].map(at), gateways: 0, slack: 0)
  for number in [3, 2, 1] { _ = registry.hears(:leave(at(number))) }
  expect registry.hears(:gone(at(3))).has(:to_server(at(1), :drain(0)))
}

test "a gateway and the registry learn that a server has left" {
  var cluster = Cluster([at(1), at(2)], gateways: 1, slack: 0)
  cluster.settle(cluster.ask_to_leave(at(1)))
  expect cluster.servers.keys() == [at(2)]
  expect cluster.submit(request(1, 1, :close)).messages[0].recipient() == :server(at(2))

  cluster.settle(cluster.submit(request(1, 1, :open)))
  expect cluster.servers[at(2)].slots.hosted.size == 1
}

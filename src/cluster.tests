import ./bench { at }
import ./protocol { Action }
import ./room { RoomId }

fn request(number: Size, position: u64, action: Action) -> Request {
  Request { gateway: 0, room: RoomId { priority: 1, number, position }, action }
}

fn Cluster.settle(edit self, start: Output) {
  var in_flight = start.messages
  while not in_flight.is_empty() {
    next = in_flight.remove(0)
    in_flight += @deliver(next).messages
  }
}

fn Cluster.ceilings(self) -> List<Size> { @servers.map((_, server) => server.slots.ceiling) }

test "the ceilings follow the number of rooms and of servers" {
  var cluster = Cluster([at(1), at(2)], gateways: 1, slack: 25)
  for number in 1..=7 { cluster.settle(cluster.submit(request(number, 1, :open))) }
  expect cluster.ceilings() == [5, 4]

  cluster.settle(cluster.start_server(at(3)))
  expect cluster.ceilings() == [3, 3, 3]

  // A room that's closed twice is counted once.
  for _ in 0..2 { cluster.settle(cluster.submit(request(1, 1, :close))) }
  expect cluster.ceilings() == [3, 3, 2]
}

test "a gateway learns of a new server" {
  var cluster = Cluster([at(1)], gateways: 1, slack: 0)
  cluster.settle(cluster.start_server(at(2)))
  expect cluster.submit(request(1, 2, :close)).messages[0].recipient() == :server(at(2))
}

test "an answer goes to the gateway that asked" {
  gateway: Size = each(0, 1)
  var cluster = Cluster([at(1)], gateways: 2, slack: 0)
  search = cluster.submit(Request { ..request(1, 1, :close), gateway }).messages[0]
  expect cluster.deliver(search).messages.map(reply => reply.recipient()) == [:gateway(gateway)]
}

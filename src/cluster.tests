import ./bench { at, request_for, room_at }

fn Cluster.settle(edit self, start: Output) {
  var in_flight = start.messages
  while not in_flight.is_empty() {
    next = in_flight.remove(0)
    out = @deliver(next)
    in_flight += out.messages
    if out.server_that_left() is some(id) { _ = @switch_off(id) }
  }
}

fn Cluster.ceilings(self) -> List<Size> { @servers.map((_, server) => server.slots.ceiling) }

test "the ceilings follow the number of rooms and of servers" {
  var cluster = Cluster([at(1), at(2)], gateways: 1, slack: 25)
  for number in 1..=7 {
    cluster.settle(cluster.submit(request_for(room_at(1, number), :open)))
  }

  expect cluster.ceilings() == [5, 4]

  cluster.settle(cluster.start_server(at(3)))
  expect cluster.ceilings() == [3, 3, 3]

  // A room that's closed twice is counted once.
  for _ in 0..2 {
    cluster.settle(cluster.submit(request_for(room_at(1, 1), :close)))
  }

  expect cluster.ceilings() == [3, 3, 2]
}

test "a gateway learns of a new server" {
  var cluster = Cluster([at(1)], gateways: 1, slack: 0)
  cluster.settle(cluster.start_server(at(2)))
  expect cluster.submit(request_for(room_at(2, 1), :close)).messages[0].recipient()
    == :server(at(2))
}

test "an answer goes to the gateway that asked" {
  gateway: Size = each(0, 1)
  var cluster = Cluster([at(1)], gateways: 2, slack: 0)
  search = cluster.submit(Request { ..request_for(room_at(1, 1), :close), gateway }).messages[0]
  expect cluster.deliver(search).messages.map(reply => reply.recipient()) == [:gateway(gateway)]
}

test "an acknowledgment names the room's host, to the one gateway that asked" {
  var cluster = Cluster([at(1), at(2)], gateways: 2, slack: 0, takes_shortcuts: true)
  for number in [1, 2] {
    cluster.settle(cluster.submit(request_for(room_at(1, number), :open)))
  }

  cluster.settle(cluster.submit(request_for(room_at(1, 2), :post(1))))

  (gateway, server) = each((0, 2), (1, 1))
  search = cluster.submit(Request { ..request_for(room_at(1, 2), :post(2)), gateway }).messages[0]
  expect search.recipient() == :server(at(server))
}

test "a gateway and the registry learn that a server has left" {
  var cluster = Cluster([at(1), at(2)], gateways: 1, slack: 0)
  cluster.settle(cluster.ask_to_leave(at(1)))
  expect cluster.servers.keys() == [at(2)]
  expect cluster.submit(request_for(room_at(1, 1), :close)).messages[0].recipient()
    == :server(at(2))

  cluster.settle(cluster.submit(request_for(room_at(1, 1), :open)))
  expect cluster.servers[at(2)].slots.hosted.size == 1
}

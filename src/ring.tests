const west = ServerId { position: 100, number: 1 }
const east = ServerId { position: 200, number: 2 }

test "a room's home is the first server at or after it" {
  ring = Ring([east, west])
  expect ring.home(each(0, 100, 201, u64.max_value())) == west
  expect ring.home(each(101, 200)) == east
}

test "a lone server is its own neighbor" {
  ring = Ring([west])
  expect ring.successor(west) == west and ring.predecessor(west) == west
}

test "a position is in its home's arc, and in no other" (
  first: Position,
  others: List<Position>,
  position: Position,
) {
  servers = Set.of(others + [first]).map(at => ServerId { position: at, number: 1 })
  ring = Ring(servers)
  for server in servers {
    arc = Arc { after: ring.predecessor(server).position, through: server.position }
    expect arc.has(position) == (ring.home(position) == server)
    expect ring.predecessor(ring.successor(server)) == server
  }
}

// The circle that rooms and servers are hashed onto. Positions grow clockwise and wrap around. A
// room's home is the first server at or after its position.
import sorted

pub type Position = u64

// No two servers share a position. `number` is how a server is named to people.
pub data ServerId { position: Position, number: Size }

pub ServerId is Shown {
  fn text(self) -> Text { "server {@number}" }
}

// The positions clockwise from `after`, which is left out, up to `through`. If the two are the
// same, that's the whole circle, which is what a lone server is home to.
pub data Arc { after: Position, through: Position }

pub fn Arc.has(self, position: Position) -> Bool {
  // Going clockwise from the position, one meets `through` no later than `after`.
  claim result == (clockwise_gap(position, @through) <= clockwise_gap(position, @after))

  if @after < @through {
    @after < position <= @through
  } else {
    @after < position or position <= @through
  }
}

spec fn clockwise_gap(from: Int, to: Int) -> Int { (to - from).floor_mod(1 << 64) }

// The servers that one node knows of. There's always at least one.
pub type Ring { by_position: sorted.SortedMap<Position, ServerId> }

pub fn Ring.new(servers: [ServerId]) -> Ring {
  require not servers.is_empty()

  var ring = Ring { by_position: sorted.SortedMap.new() }
  for server in servers { ring.add(server) }
  ring
}

pub fn Ring.add(edit self, server: ServerId) {
  if @by_position.put(server.position, server) is not none { panic("two servers share a position") }
}

pub fn Ring.remove(edit self, server: ServerId) {
  require @by_position.size > 1

  if @by_position.remove(server.position) is none { panic("only a server in the ring leaves it") }
}

// Lists the servers clockwise from position 0.
pub fn Ring.servers(self) -> List<ServerId> { @by_position.values() }

pub fn Ring.home(self, position: Position) -> ServerId {
  var onward = @by_position.iter().at_least(position)
  (onward.next() else @by_position.first() else panic("a ring has a server")).value
}

pub fn Ring.successor(self, server: ServerId) -> ServerId { @home(server.position +% 1) }

pub fn Ring.predecessor(self, server: ServerId) -> ServerId {
  var backward = @by_position.iter().less_than(server.position).descending()
  (backward.next() else @by_position.last() else panic("a ring has a server")).value
}

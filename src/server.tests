import ./bench { Bench, at, search_for }

fn room_at(position: u64, number: Size, priority: Size = 1) -> RoomId {
  RoomId { priority, number, position }
}

fn with_rooms(servers: [Size], ceiling: Size, rooms: [RoomId]) -> Bench {
  var ring = Bench(servers, ceiling)
  for id in rooms { ring.ask(id, :open) }
  ring.answers.clear()
  ring
}

// Each answer's outcome, with the length of its search.
fn outcomes(ring: Bench) -> List<(Outcome, Size)> {
  ring.answers.map(reply => (reply.outcome, reply.search.visits))
}

test "a full server passes a new room clockwise, around the end of the circle, and remembers it" {
  ring = with_rooms([1, 2, 3], 1, [room_at(3, 1), room_at(3, 2), room_at(3, 3)])
  expect ring.layout() == [[2], [3], [1]]
  expect ring.servers[at(3)].slots.waiting.keys() == [room_at(3, 2), room_at(3, 3)]
  expect ring.servers[at(1)].slots.waiting.keys() == [room_at(3, 3)]
}

test "a message follows the trail to its room, from whichever server it's sent to" {
  displaced = room_at(1, 2)
  var ring = with_rooms([1, 2, 3, 4], 1, [room_at(1, 1), displaced])
  ring.ask(displaced, :post(7))
  ring.send(4, search_for(displaced, :post(8)))
  ring.settle()
  expect outcomes(ring) == [(:posted(0), 2), (:posted(1), 3)]
}

test "a closed room is forgotten all along its trail" {
  displaced = room_at(1, 3)
  var ring = with_rooms([1, 2, 3], 1, [room_at(1, 1), room_at(2, 2), displaced])
  ring.ask(displaced, :close)
  ring.ask(displaced, :post(7))
  expect outcomes(ring) == [(:closed, 3), (:no_such_room, 1)]
  expect ring.servers.all((_, server) => server.slots.waiting.is_empty())
}

test "a room that every server refuses stops after one lap, and isn't served" {
  extra = room_at(1, 3)
  var ring = with_rooms([1, 2], 1, [room_at(1, 1), room_at(2, 2), extra])
  ring.ask(extra, :post(7))
  expect ring.layout() == [[1], [2]] and ring.answers.is_empty()
  expect ring.servers[at(2)].parked.keys() == [extra]
}

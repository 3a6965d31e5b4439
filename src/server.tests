import ./bench { Bench, at, room_at, search_for }
import ./protocol { Action }

fn with_rooms(servers: [Size], ceiling: Size, rooms: [RoomId]) -> Bench {
  var ring = Bench(servers, ceiling)
  for id in rooms { ring.ask(id, :open) }
  ring.answers.clear()
  ring
}

// Each answer's outcome, with the length of its search.
fn outcomes(ring: Bench) -> List<(Outcome, Size)> {
  ring.answers.map(reply => (reply.outcome, reply.search.visits))
}

test "a full server passes a new room clockwise, around the end of the circle, and remembers it" {
  ring = with_rooms([1, 2, 3], 1, [room_at(3, 1), room_at(3, 2), room_at(3, 3)])
  expect ring.layout() == [[2], [3], [1]]
  expect ring.servers[at(3)].slots.waiting.keys() == [room_at(3, 2), room_at(3, 3)]
  expect ring.servers[at(1)].slots.waiting.keys() == [room_at(3, 3)]
}

test "a message follows the trail to its room, from whichever server it's sent to" {
  displaced = room_at(1, 2)
  var ring = with_rooms([1, 2, 3, 4], 1, [room_at(1, 1), displaced])
  ring.ask(displaced, :post(7))
  ring.send(4, search_for(displaced, :post(8)))
  ring.settle()
  expect outcomes(ring) == [(:posted(0), 2), (:posted(1), 3)]
}

test "a closed room is forgotten all along its trail" {
  displaced = room_at(1, 3)
  var ring = with_rooms([1, 2, 3], 1, [room_at(1, 1), room_at(2, 2), displaced])
  ring.ask(displaced, :close)
  ring.ask(displaced, :post(7))
  expect outcomes(ring) == [(:closed, 3), (:no_such_room, 1)]
  expect ring.servers.all((_, server) => server.slots.waiting.is_empty())
}

test "a room that every server refuses stops after one lap, and isn't served" {
  extra = room_at(1, 3)
  var ring = with_rooms([1, 2], 1, [room_at(1, 1), room_at(2, 2), extra])
  ring.ask(extra, :post(7))
  expect ring.layout() == [[1], [2]] and ring.answers.is_empty()
  expect ring.servers[at(2)].parked.keys() == [extra]
}

// The number of each room that was recalled, with its step in the chain.
fn pulls(ring: Bench) -> List<(Size, Size)> {
  ring.events.filter_map(event => if event is :departed(id, :recalled(step)) {
    (id.number, step)
  } else {
    none
  })
}

test "one vacancy sets off a chain of moves" {
  var ring =
    with_rooms([1, 2, 3, 4], 1, [room_at(1, 1), room_at(1, 2), room_at(2, 3), room_at(3, 4)])
  ring.ask(room_at(1, 1), :close)
  expect ring.layout() == [[2], [3], [4], []]
  expect pulls(ring) == [(2, 1), (3, 2), (4, 3)]
}

test "a vacancy goes to the highest priority, though an older room is nearer" {
  var ring = with_rooms([1, 2, 3], 1, [room_at(1, 1), room_at(1, 2, priority: 2), room_at(1, 3)])
  ring.ask(room_at(1, 1), :close)
  expect ring.layout() == [[3], [2], []]
}

test "a message that crosses its moving room follows it back, and comes after the earlier ones" {
  moving = room_at(1, 2)
  var ring = with_rooms([1, 2], 1, [room_at(1, 1), moving])
  ring.ask(moving, :post(7))
  ring.send(1, search_for(room_at(1, 1), :close))
  ring.ask(moving, :post(8))
  expect outcomes(ring) == [(:posted(0), 2), (:closed, 1), (:posted(1), 3)]
  expect ring.servers[at(1)].slots.hosted.get(moving) is some(moved)
    and moved.history.matches([7, 8])
}

test "a slot that was kept for a room that closes goes to the next room" {
  var ring = with_rooms([1, 2, 3], 1, [room_at(1, 1), room_at(1, 2), room_at(1, 3)])
  ring.send(1, search_for(room_at(1, 1), :close))
  ring.send(2, search_for(room_at(1, 2), :close))
  ring.settle()
  expect ring.layout() == [[3], [], []]
}

test "a lower ceiling pushes the lowest-priority room onward" {
  var ring = with_rooms([1, 2], 2, [room_at(1, 1, priority: 2), room_at(1, 2)])
  ring.send(1, :ceiling(1))
  ring.settle()
  expect ring.layout() == [[2], [1]]
}

test "a room isn't accepted if the ceiling fell while it was on its way" {
  var ring = with_rooms([1, 2], 1, [room_at(1, 1), room_at(1, 2)])
  ring.send(1, :ceiling(2))
  ring.send(1, :ceiling(1))
  ring.settle()
  expect pulls(ring) == [(2, 1)] and ring.layout() == [[1], [2]]
}

test "a parked room takes the first vacancy on its lap, and its messages are then served" {
  extra = room_at(1, 3)
  raised: Size = each(1, 2)
  var ring = with_rooms([1, 2], 1, [room_at(1, 1), room_at(2, 2), extra])
  ring.ask(extra, :post(7))
  ring.send(raised, :ceiling(2))
  ring.settle()
  expect ring.servers[at(raised)].slots.hosted.get(extra) is some(placed)
    and placed.history.matches([7])
}

test "a new server takes the best rooms that passed its position, and none from beyond it" {
  var ring = with_rooms([1, 5, 9], 2, [
    room_at(1, 1),
    room_at(1, 2),
    room_at(4, 3),
    room_at(2, 4, priority: 3),
    room_at(1, 5, priority: 2),
  ])
  expect ring.layout() == [[1, 2], [3, 4], [5]]
  ring.join(3, ceiling: 1)
  ring.settle()
  expect ring.layout() == [[1, 2], [5], [3, 4], []]
  expect ring.servers[at(3)].slots.waiting.keys() == [room_at(2, 4, priority: 3)]
}

test "several servers can join a lone server at once" {
  var ring = with_rooms([4], 4, [room_at(1, 1), room_at(2, 2), room_at(3, 3), room_at(4, 4)])
  for number in [2, 1, 3] { ring.join(number, ceiling: 1) }
  ring.settle()
  expect ring.layout() == [[1], [2], [3], [4]]
}

test "the best parked room moves to a new server at either end of its lap" {
  var ring = with_rooms([1], 1, [room_at(1, 1), room_at(5, 3, priority: 2), room_at(5, 2)])
  ring.ask(room_at(5, 2), :post(7))
  ring.join(each(3, 7), ceiling: 1)
  ring.settle()
  expect ring.layout() == [[1], [2]] and ring.answers.map(reply => reply.outcome) == [:posted(0)]
}

test "a new server starts with the last ceiling in its backlog, be it higher or lower" {
  (first, last) = each((1, 2), (2, 1))
  var ring = with_rooms([4], 3, [room_at(1, 1), room_at(1, 2), room_at(1, 3)])
  ring.join(2, ceiling: first)
  ring.send(2, :ceiling(last))
  ring.settle()
  expect ring.servers[at(2)].slots.ceiling == last and ring.layout()[0].size == last
}

test "a room that two servers recall goes to the nearer, and the other starts a chain of its own" {
  var ring =
    with_rooms([1, 2, 3, 4], 1, [room_at(1, 1), room_at(2, 2), room_at(1, 3), room_at(2, 4)])
  for server in [2, 1] { ring.send(server, :ceiling(2)) }
  ring.send(3, :ceiling(0))
  ring.settle()
  expect ring.layout() == [[1, 3], [2, 4], [], []] and pulls(ring) == [(4, 1)]
}

test "a new server knows of a room that's on its way back to its successor" {
  var ring = with_rooms([1, 3, 5], 1, [room_at(1, 1), room_at(3, 2), room_at(1, 3)])
  ring.join(2, ceiling: 1)
  ring.send(3, :ceiling(2))
  ring.settle()
  expect ring.layout() == [[1], [3], [2], []]
}

test "a recalled room misses a vacancy on its way, even if it has lost the slot that it's bound for" {
  best = room_at(1, 3)
  var ring =
    with_rooms([1, 2, 3, 4], 1, [room_at(1, 1), room_at(2, 2), best, room_at(2, 4, priority: 2)])
  for ceiling in [2, 1] { ring.send(1, :ceiling(ceiling)) }

  // Going by way of server 3, the close reaches server 2 just after the recall does.
  ring.send(3, search_for(room_at(2, 2), :close))
  ring.settle()
  expect ring.layout() == [[1], [4], [3], []]
}

test "a new server passes on a room in its backlog though it will have space, and pulls it back" {
  var ring = Bench([1], 1)
  ring.join(2, ceiling: 1)
  ring.ask(room_at(2, 1), :open)
  expect ring.layout() == [[], [1]] and pulls(ring) == [(1, 1)]
}

// Server 3 asks for room 4 as step 1, and then server 2 does as step 2.
test "a room that two servers ask for has the step of the recall that reaches its host" {
  var ring =
    with_rooms([1, 2, 3, 4], 1, [room_at(1, 1), room_at(1, 2), room_at(2, 3), room_at(2, 4)])
  ring.send(1, search_for(room_at(1, 1), :close))
  ring.send(3, search_for(room_at(2, 3), :close))
  ring.settle()
  expect ring.layout() == [[2], [4], [], []] and pulls(ring) == [(2, 1), (4, 1)]
}

test "a chain goes on if the room that it chose closes" {
  chosen = room_at(2, 4)
  var ring =
    with_rooms([1, 2, 3, 4], 1, [room_at(1, 1), room_at(1, 2), room_at(2, 3, priority: 2), chosen])
  ring.send(1, search_for(room_at(1, 1), :close))
  ring.send(4, search_for(chosen, :close))
  ring.settle()
  expect ring.layout() == [[2], [3], [], []] and pulls(ring) == [(2, 1), (3, 2)]
}

// Server 2's slot belongs to step 2, but the room that gets it is parked there with a close
// waiting.
test "a parked room that closes as soon as it's accepted leaves a slot of step 1" {
  parked = room_at(3, 4)
  var ring =
    with_rooms([1, 2, 3], 1, [room_at(1, 1), room_at(1, 2), room_at(2, 3, priority: 2), parked])
  ring.ask(parked, :close)
  ring.ask(room_at(1, 1), :close)
  expect ring.layout() == [[2], [3], []] and pulls(ring) == [(2, 1), (3, 1)]
}

test "a draining server pushes its rooms onward, lowest-ranked first, and they displace none" {
  var ring = with_rooms([1, 2, 3], 2, [
    room_at(1, 1),
    room_at(1, 2, priority: 2),
    room_at(2, 3, priority: 3),
  ])
  ring.drain(1)
  ring.settle()
  expect ring.layout() == [[2, 3], [1]] and ring.stats.evictions == 2
}

test "the next server is home to the rooms of one that has left" {
  var ring = with_rooms([1, 2, 3], 2, [room_at(2, 1)])
  ring.ask(room_at(2, 1), :post(7))
  ring.drain(2)
  ring.settle()
  for action in [Action.post(8), :close, :post(9)] { ring.ask(room_at(2, 1), action) }
  expect outcomes(ring) == [(:posted(0), 1), (:posted(1), 1), (:closed, 1), (:no_such_room, 1)]
}

test "a room that had overflowed past a server that left still gets a vacancy before it" {
  var ring = with_rooms([1, 2, 3, 4], 1, [room_at(1, 1), room_at(2, 2), room_at(1, 3)])
  ring.drain(2)
  ring.settle()
  expect ring.layout() == [[1], [3], [2]]
  ring.ask(room_at(1, 1), :close)
  expect ring.layout() == [[3], [2], []]
}

test "a room that's parked on a server that leaves goes back one, with its requests" {
  extra = room_at(1, 3)
  var ring = with_rooms([1, 2], 1, [room_at(1, 1), room_at(2, 2), extra])
  ring.ask(extra, :post(7))
  ring.drain(2)
  ring.settle()
  expect ring.servers[at(1)].parked.size == 2 and ring.answers.is_empty()
  ring.send(1, :ceiling(3))
  ring.settle()
  expect ring.layout() == [[1, 2, 3]] and ring.answers.map(reply => reply.outcome) == [:posted(0)]
}

test "a draining server gives up a kept slot, and passes on its room before it leaves" {
  var ring = with_rooms([1, 2], 1, [room_at(1, 1), room_at(1, 2)])
  ring.send(1, :ceiling(2))
  ring.drain(1)
  ring.send(2, :ceiling(2))
  ring.settle()
  expect ring.events.has(:slot_given_up(room_at(1, 2))) and ring.layout() == [[1, 2]]
  expect ring.servers[at(2)].is_idle()
}

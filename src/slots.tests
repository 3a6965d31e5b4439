const urgent = RoomId { priority: 1, number: 4, position: 0 }
const older = RoomId { priority: 2, number: 2, position: 9 }
const newer = RoomId { priority: 2, number: 3, position: 0 }
const idle = RoomId { priority: 3, number: 1, position: 0 }

fn after_arrivals(ceiling: Size, arrivals: [RoomId]) -> Slots {
  var slots = Slots(ceiling)
  for id in arrivals { _ = slots.admit(Room(id)) }
  slots
}

test "a full server refuses a room of any priority, and remembers it" {
  slots = after_arrivals(1, [idle, urgent])
  expect slots.hosted.keys() == [idle] and slots.waiting.keys() == [urgent]
}

test "vacancies go by priority, and then by age" {
  var slots = after_arrivals(1, [idle, newer, older, urgent])
  expect slots.keep_vacancy(step: 1) is none
  for (leaver, next) in [(idle, urgent), (urgent, older), (older, newer)] {
    _ = slots.release(leaver)
    expect slots.keep_vacancy(step: 1) == next
    expect slots.keep_vacancy(step: 1) is none
  }
}

test "a slot that's kept for one room isn't given to another" {
  var slots = after_arrivals(1, [idle, older])
  _ = slots.release(idle)
  expect slots.keep_vacancy(step: 1) == older
  expect slots.admit(Room(urgent)) == Room(urgent)
  expect slots.admit(Room(older)) is none
}

test "a new room can't take a vacancy ahead of one that's waiting" {
  var slots = after_arrivals(1, [idle, older])
  _ = slots.release(idle)
  expect slots.admit(Room(newer)) == Room(newer)
}

test "rooms are evicted from the lowest rank up, whether they're hosted or on their way in" {
  var slots = after_arrivals(2, [urgent, idle, older])
  slots.set_ceiling(3)
  expect slots.keep_vacancy(step: 1) == older
  expect slots.evict() == Evicted { id: idle, room: Room(idle) }
  expect slots.evict() == Evicted { id: older, room: none }
  expect slots.evict() == Evicted { id: urgent, room: Room(urgent) }
  expect slots.waiting.keys() == [urgent, older, idle]
}

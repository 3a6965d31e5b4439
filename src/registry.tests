import ./bench { at, request_for, room_at }
import ./protocol { Message }

const opening = ToRegistry.open(request_for(room_at(1, 1), :open))

// Returns what the registry sent.
fn Registry.hears(edit self, message: ToRegistry) -> List<Message> {
  var out = Output { node: :registry }
  @handle(message, edit out)
  out.messages
}

type FewRooms = Int where 0 <= it <= 12

test "the registry tells just the servers whose ceilings change, in the order of their seats" (
  slack: u8,
  steps: [(Bool, FewRooms); 12],
) {
  var registry = Registry([at(1), at(2)], gateways: 0, slack: slack)
  var told: List<Int> = [0, 0], rooms = 0
  for (is_join, target) in steps {
    var messages = List<ToRegistry>()
    if is_join { messages.push(:join(at(told.size + 1))) }
    messages.grow_by(max(0, target - rooms), opening)
    messages.grow_by(max(0, rooms - target), :closed)
    for message in messages {
      match message {
        :open(_) => rooms += 1
        :closed => rooms -= 1
        :join(_) => told.push(0)
        :leave(_) | :present | :gone(_) => {}
      }

      // Deals the slots one at a time.
      var hands = List.filled(told.size, 0), expected = List<Message>()
      for slot in 0..(rooms * (100 + Int(slack))).ceil_div(100) { hands[slot % told.size] += 1 }
      for seat, hand in hands {
        if told[seat] != max(1, hand) {
          expected.push(:to_server(at(seat + 1), :ceiling(max(1, hand))))
        }

        told[seat] = max(1, hand)
      }

      expect registry.hears(message).filter(sent => sent is :to_server(_, :ceiling(_))) == expected
    }
  }
}

test "when a server drains, just those whose ceilings change are told, and the older get odd slots" (
  rooms: u8,
  leavers: [u8; 7],
) {
  var staying = List.filled_by(8, seat => at(seat + 1)), told = Map<ServerId, Size>()
  var registry = Registry(staying, gateways: 0, slack: 0)
  for _ in 0..rooms {
    for sent in registry.hears(opening) {
      if sent is :to_server(id, :ceiling(ceiling)) { told[id] = ceiling }
    }
  }

  for which in leavers {
    leaver = staying.remove(Int(which) % staying.size)
    var hands = List.filled(staying.size, 0), expected = List<Message>()
    for slot in 0..Int(rooms) { hands[slot % staying.size] += 1 }
    for seat, id in staying {
      ceiling = max(1, hands[seat])
      if told.put(id, ceiling) != ceiling { expected.push(:to_server(id, :ceiling(ceiling))) }
    }

    expect registry.hears(:leave(leaver)) == expected + [:to_server(leaver, :drain(0))]
    expect registry.hears(:gone(leaver)) == [:to_server(leaver, :done)]
  }
}

test "a leave waits until another server has been welcomed, and a later join waits for the leave" {
  var registry = Registry([at(1)], gateways: 1, slack: 0)
  expect registry.hears(:leave(at(1))) == []
  expect registry.hears(:join(at(2))).last_items(2)
    == [:to_server(at(2), :roll_call), :to_gateway(0, :roll_call)]
  expect registry.hears(:join(at(3))) == [] and registry.hears(:present) == []
  expect registry.hears(:present) == [:to_server(at(1), :drain(1))]
  expect registry.hears(:gone(at(1))).has(:to_server(at(2), :make_way(at(3))))
}

test "of the servers that are waiting to leave, the lowest-numbered goes first" {
  var registry = Registry([1, 2, 3, 4].map(at), gateways: 0, slack: 0)
  for number in [3, 2, 1] { _ = registry.hears(:leave(at(number))) }
  expect registry.hears(:gone(at(3))).has(:to_server(at(1), :drain(0)))
}

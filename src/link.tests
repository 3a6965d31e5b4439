const sent: List<Text> = ["a", "b", "c", "d", "e"]

type Number = Int where 0 <= it < 5

test "whatever packets arrive, the messages up to the first gap are delivered in order" (
  arrivals: List<Number>,
) {
  var receiver = Receiver.new<Text>(), delivered = List<Text>()
  for number in arrivals {
    receiver.receive(number, sent[number])
    while receiver.pop() is some(message) { delivered.push(message) }
  }

  first_gap = [0, 1, 2, 3, 4].find_where(number => not arrivals.has(number)) else 5
  expect delivered == sent[..first_gap]
  expect receiver.early.all((number, _) => number > first_gap)
}

test "a message is kept until its own number is confirmed" {
  var sender = Sender.new<Text>()
  expect sender.push("a") == 0
  expect sender.push("b") == 1
  sender.confirm(1)
  sender.confirm(1)
  expect sender.pending(0) == "a" and sender.pending(1) is none
}

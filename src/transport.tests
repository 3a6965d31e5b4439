const flawless = Faults { loss: 0, duplicates: 0, partitions: 0, max_delay: 1ms }
const stormy = Faults { loss: 40, duplicates: 40, partitions: 50, max_delay: 30ms }

test "every message is delivered once and in order, through every kind of fault" (seed: Int) {
  var transport = Transport.new<Char, Int>(stormy, random.new(seed)), delivered = List<Int>()
  for message in 0..500 {
    transport.send('a', 'b', message)
    deadline = transport.now + if message % 5 == 0 { 300ms } else { 0s }
    while transport.next_delivery(deadline) is some(next) { delivered.push(next) }
  }

  while transport.next_delivery(none) is some(next) { delivered.push(next) }
  expect delivered == List.filled_by(500, message => message)

  counts = transport.packet_counts()
  expect counts.lost > 0 and counts.cut_off > 0 and counts.duplicated > 0
}

test "a flawless network carries a message and its confirmation, and nothing else" {
  var transport = Transport.new<Char, Int>(flawless, random.new(1))
  transport.send('a', 'b', 7)
  expect transport.next_delivery(500us) is none
  expect transport.next_delivery(none) == 7
  expect transport.now == 1ms
  expect transport.next_delivery(none) is none
  expect transport.packet_counts() == PacketCounts { sent: 2 }
}

test "the last timer may end at exactly the limit, and no later" {
  lateness = each(0s, 1us)
  var transport = Transport.new<Char, Int>(flawless, random.new(1))
  expect transport.next_delivery(315_360_000h - 3ms + lateness) is none
  transport.send('a', 'b', 7)
  expect transport.next_delivery(none) == 7
  if lateness == 0s {
    expect transport.next_delivery(none) is none
    expect transport.now == 315_360_000h
  } else {
    expect transport.next_delivery(none) fails OutOfTime {}
  }
}

test "a node is quiet just when all its messages have been delivered, whatever packets remain" (
  seed: Int,
) {
  var transport = Transport.new<Char, (Char, Char)>(stormy, random.new(seed))
  var undelivered: List<(Char, Char)> = [('a', 'b'), ('a', 'b'), ('b', 'c'), ('c', 'a'), ('c', 'd')]
  for ends in undelivered { transport.send(ends.0, ends.1, ends) }
  while transport.next_delivery(none) is some(ends) {
    _ = undelivered.remove(undelivered.find(ends) else panic("it's delivered once"))
    node = ends.1
    expect transport.is_quiet_at(node)
      == undelivered.all(((from, to)) => from != node and to != node)
  }
}

import ./bench { Bench }
import ./protocol { Request }

fn room_at(position: u64, number: Size) -> RoomId { RoomId { priority: 1, number, position } }

test "searches and moves are counted as one would by hand" {
  var ring = Bench([1, 2, 3], 1), stats = Stats()
  for id in [room_at(1, 1), room_at(1, 2), room_at(1, 3)] {
    stats.observe(:submitted(Request { gateway: 0, room: id, action: :open }))
    ring.ask(id, :open)
  }

  ring.ask(room_at(1, 3), :post(1))
  ring.ask(room_at(1, 1), :close)
  ring.ask(room_at(1, 1), :post(2))
  ring.ask(room_at(1, 2), :post(3))
  ring.send(1, :ceiling(0))
  ring.settle()

  for event in ring.events { stats.observe(event) }
  for answer in ring.answers { stats.observe(:answered(answer)) }
  expect stats.placements.counts == [1, 1, 1] and stats.placements.mean() == 2.0
  expect stats.lookups.counts == [2, 0, 1] and stats.lookups.longest() == 3
  expect stats.pulls.counts == [1, 1] and stats.evictions == 1
  expect stats.acknowledged_posts == 2 and stats.refused_posts == 1
}

expect Histogram {}.mean() is none

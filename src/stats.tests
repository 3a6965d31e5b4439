import ./bench { Bench, room_at, search_for }

test "searches and moves are counted as one would by hand" {
  var ring = Bench([1, 2, 3], 1)
  for id in [room_at(1, 1), room_at(1, 2), room_at(1, 3)] { ring.ask(id, :open) }
  ring.ask(room_at(1, 3), :post(1))
  ring.ask(room_at(1, 1), :close)
  ring.ask(room_at(1, 1), :post(2))
  ring.ask(room_at(1, 2), :post(3))
  ring.send(1, :ceiling(0))
  ring.settle()

  stats = ring.stats
  expect stats.placements.counts == [1, 1, 1] and stats.placements.mean() == 2.0
  expect stats.lookups.counts == [2, 0, 1] and stats.lookups.longest() == 3
  expect stats.pulls.counts == [1, 1] and stats.evictions == 1
  expect stats.acknowledged_posts == 2 and stats.refused_posts == 1
}

test "a parked room's search ends where it's accepted, however far back that is" {
  (raised, visits) = each((3, 3), (2, 4), (1, 5))
  var ring = Bench([1, 2, 3], 0)
  ring.ask(room_at(1, 1), :open)
  ring.send(raised, :ceiling(1))
  ring.settle()
  expect ring.stats.placements.longest() == visits
}

test "a new room's search includes the servers that it visits on the way to its home" {
  var ring = Bench([1, 2, 3], 1)
  ring.send(3, search_for(room_at(1, 1), :open))
  ring.settle()
  expect ring.stats.placements.counts == [0, 0, 1]
}

expect Histogram {}.mean() is none

import ./bench { Bench }
import ./room { RoomId }

test "the loads show where rooms are, and where they would be with no ceiling" {
  var ring = Bench([1, 2], 3)
  for number in 1..=5 {
    ring.ask(RoomId { priority: 1, number, position: if number == 5 { 2 } else { 1 } }, :open)
  }

  expect loads(ring.servers) == """
    server  position  natural  rooms  ceiling  passed on
         1      0.0%        4      3        3          1  ###
         2      0.0%        1      2        3          0  #+.
    The average load is 2.5, and the highest is 3. With no ceiling it would be 4.

    """
}

test "long chains share rows, and each pull is in just one" {
  var stats = Stats()
  for step in 1..=9 {
    stats.observe(:left(RoomId { priority: 1, number: step, position: 0 }, :recalled(step)))
  }

  expect histogram_rows([stats.pulls]).map(cells => cells.join(": "))
    == ["1: 1", "2: 1", "3: 1", "4: 1", "5-8: 4", "9-16: 1"]
}

expect bar(100, 200, 300, 300) == "##########++++++++++.........."
expect percent_of_circle(1 << 62) == "25.0%"

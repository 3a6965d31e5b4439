import server/scenarios
import ./bench { Bench, at }
import ./main { has_line, output_of, saved_output, with_tool }
import ./room { RoomId }

test "the loads show where rooms are, and where they would be with no ceiling" {
  var ring = Bench([1, 2], 3)
  for number in 1..=5 {
    ring.ask(RoomId { priority: 1, number, position: if number == 5 { 2 } else { 1 } }, :open)
  }

  expect loads(ring.servers) == """
    server  position  natural  rooms  ceiling  passed on
         1      0.0%        4      3        3          1  ###
         2      0.0%        1      2        3          0  #+.
    The average load is 2.5, and the highest is 3. With no ceiling it would be 4.

    """
}

test "long chains share rows, and each pull is in just one" {
  var stats = Stats()
  for step in 1..=9 {
    room = RoomId { priority: 1, number: step, position: 0 }
    stats.observe(0s, :server(at(1)), :departed(room, :recalled(step)))
  }

  expect histogram_rows([stats.pulls]).map(cells => cells.join(": "))
    == ["1: 1", "2: 1", "3: 1", "4: 1", "5-8: 4", "9-16: 1"]
}

expect bar(100, 200, 300, 300) == "##########++++++++++.........."
expect percent_of_circle(1 << 62) == "25.0%"

test "a lone server on a flawless network hosts every room and moves none" with scenarios {
  with_tool(() => {
    output = output_of(
      "--servers 1 --joins 0 --rooms 8 --messages 20 --pace 1s --loss 0 --duplicates 0 --partitions 0"
    )
    for line in [
      "Loads once 4 more opened, 4 closed and 0 servers joined",
      "The average load is 8.0, and the highest is 8. With no ceiling it would be 8.",
      "1 12 20",
      "longest 1 1",
      "pushed onward by a lower ceiling 0",
      "pulled toward home 0",
      "messages acknowledged 20",
      "packets lost 0",
      "packets cut off by a partition 0",
      "packets duplicated 0",
    ] {
      expect has_line(output, line)
    }
  })
}

test "an ordinary run's report counts whole chains" with scenarios {
  with_tool(() => {
    expect output_of("--seed 4") == saved_output("report-of-an-ordinary-run")
  })
}

// Room 2 visits server 2 and then server 1, which parks it until its ceiling arrives.
test "a new room that's parked and then accepted there has visited that server once"
    with scenarios {
  with_tool(() => {
    output = output_of(
      "--servers 2 --rooms 2 --opens 0 --closes 0 --joins 0 --messages 0 --slack 0 --seed 17"
    )
    expect has_line(output, "mean 1.50 -") and has_line(output, "longest 2 0")
  })
}

test "a run with no steps announces no ceiling, and has nothing to count" with scenarios {
  with_tool(() => {
    output = output_of("--servers 2 --rooms 0 --messages 0 --joins 0")
    expect output == saved_output("report-of-a-run-with-no-steps")
  })
}

// What the command prints with --trace.
import server/scenarios { run_command }
import ./main { has_line, output_of, saved_output, with_tool }

test "a trace shows a chain of moves as it happens" with scenarios {
  with_tool(() => {
    output = output_of(
      "--servers 3 --rooms 3 --opens 0 --joins 0 --slack 0 --messages 9 --pace 1s --seed 4 --trace"
    )
    chain = """
        11.018s  server 2 closes room 1 (priority 2)
        11.018s  server 2 keeps a slot for room 2 (priority 2)
        11.030s  server 3 hands back room 2 (priority 2), as step 1 of a chain
        11.030s  server 3 keeps a slot for room 3 (priority 2)
        11.034s  server 2 accepts room 2 (priority 2) with 2 messages
        11.081s  server 1 hands back room 3 (priority 2), as step 2 of a chain
        11.084s  server 3 accepts room 3 (priority 2) with 2 messages
      """
    expect output.contains(chain)
  })
}

test "a chain goes on when the room that its slot was kept for has closed" with scenarios {
  with_tool(() => {
    output = output_of(
      "--servers 4 --rooms 4 --opens 0 --closes 2 --joins 0 --messages 0 --slack 0 --seed 946 --trace"
    )
    expect has_line(output, "0.644s server 1 hands back room 3 (priority 3), as step 2 of a chain")
    expect has_line(output, "longest chain of pulls 2")
  })
}

test "a trace shows each slot that's given up" with scenarios {
  (how, options) = each(
    ("as-its-room-closes", "--servers 4 --rooms 4 --closes 2 --joins 0 --seed 946"),
    ("as-its-room-is-recalled", "--servers 4 --rooms 6 --closes 0 --joins 0 --seed 2178"),
    ("as-the-ceiling-falls", "--servers 3 --rooms 5 --closes 0 --joins 1 --seed 1925"),
    ("and-left-free", "--servers 3 --rooms 4 --closes 2 --joins 0 --seed 55"),
  )
  with_tool(() => {
    output = output_of("{options} --opens 0 --messages 0 --slack 0 --trace")
    expect output == saved_output("slot-given-up-{how}")
  })
}

test "a trace shows no ceiling for a new server until it has heard one" with scenarios {
  (name, options) = each(
    ("newcomer-passes-on-a-pushed-room", "--servers 2 --rooms 3 --opens 0 --joins 1 --seed 27"),
    (
      "newcomer-passes-on-a-new-room",
      "--servers 2 --rooms 2 --opens 3 --joins 1 --slack 0 --loss 40 --seed 30",
    ),
    (
      "newcomers-replace-servers-that-drain",
      "--servers 1 --rooms 2 --opens 0 --joins 2 --leaves 2 --seed 26",
    ),
  )
  with_tool(() => {
    result = run_command("{options} --closes 0 --messages 0 --trace --csv")
    expect result.exit_code == 0 and result.stdout == saved_output(name)
  })
}

// Each message takes 1ms. One reaches the registry, one starts the drain, and five round trips
// follow.
test "the trace and the report show a drain" with scenarios {
  with_tool(() => {
    output = output_of(
      "--servers 2 --rooms 4 --opens 0 --closes 0 --joins 0 --leaves 1 --messages 0 --pace 0s"
        + " --loss 0 --duplicates 0 --partitions 0 --delay 1ms --trace"
    )
    drain = """
         0.007s  server 1 starts to drain
         0.007s  server 1 has a ceiling of 0
         0.007s  server 1 pushes room 2 (priority 3) onward
         0.007s  server 1 pushes room 4 (priority 1) onward
         0.007s  server 1 pushes room 1 (priority 1) onward
         0.007s  server 2 has a ceiling of 5
         0.008s  server 2 accepts room 2 (priority 3) with 0 messages
         0.008s  server 2 accepts room 4 (priority 1) with 0 messages
         0.008s  server 2 accepts room 1 (priority 1) with 0 messages
         0.017s  server 1 leaves
      Loads once 0 more opened, 0 closed, 0 servers joined and 1 left
      server  position  natural  rooms  ceiling  passed on
           2      0.6%        4      4        5          0  ####.
      The average load is 4.0, and the highest is 4. With no ceiling it would be 4.
      """
    cost = """
      pushed onward by a lower ceiling  3
      pulled toward home                0
      longest chain of pulls            0

      Drains
      server  rooms  seconds
           1      3    0.012

      Traffic in
      """
    expect output.contains(drain) and output.contains(cost)
  })
}

test "a trace shows each of two drains, and the pulls that follow" with scenarios {
  with_tool(() => {
    output = output_of(
      "--servers 3 --rooms 5 --opens 0 --closes 0 --joins 0 --leaves 2 --messages 0 --pace 1s"
        + " --loss 0 --duplicates 0 --partitions 0 --delay 1ms --seed 2 --trace"
    )
    expect output == saved_output("two-drains-in-turn")
  })
}

test "a server may start to drain while the last waits for its final reply" with scenarios {
  with_tool(() => {
    output = output_of("--leaves 4 --seed 6 --trace")
    expect has_line(output, "7.810s server 4 starts to drain")
    expect has_line(output, "7.811s server 3 leaves")
  })
}

test "a trace says that a parked room was passed on" with scenarios {
  with_tool(() => {
    output = output_of(
      "--servers 2 --rooms 2 --opens 0 --closes 0 --joins 0 --messages 0 --slack 0 --seed 17 --trace"
    )
    expect output == saved_output("new-room-parked-until-a-ceiling-arrives")
  })
}

test "a trace counts a long room's messages each time that it moves" with scenarios {
  with_tool(() => {
    result = run_command(
      "--servers 1 --rooms 1 --opens 0 --closes 0 --joins 3 --leaves 3 --messages 3000 --pace 1s"
        + " --loss 0 --duplicates 0 --partitions 0 --delay 1ms --trace --csv"
    )
    expect result.exit_code == 0
    expect result.stdout == saved_output("long-room-outlives-three-servers")
  })
}

// These run the real main on a simulated machine.
import server/scenarios { CommandResult, run_command }
import ./bench { at }
import ./cluster { Cluster }
import ./network { Percent }

pub fn with_tool(scene: fn()) { scenarios.run(main, autostart: false, scene) }

// Returns what a run printed, and expects it to have passed its audit.
pub fn output_of(arguments: Str) -> Text {
  result = run_command(arguments)
  expect result.exit_code == 0 and result.stderr == ""
  expect result.stdout.ends_with("The audit found no broken rule.\n")
  result.stdout
}

pub fn has_line(output: Str, words: Str) -> Bool {
  output.lines().any(line => line.words().list().join(" ") == words)
}

test "a run depends on its seed alone" with scenarios {
  with_tool(() => {
    expect output_of("--seed 5") == output_of("--seed 5")
    expect output_of("--seed 5") != output_of("--seed 6")
  })
}

test "a lone server on a flawless network hosts every room and moves none" with scenarios {
  with_tool(() => {
    output = output_of(
      "--servers 1 --joins 0 --rooms 8 --messages 20 --pace 1s --loss 0 --duplicates 0 --partitions 0"
    )
    for line in [
      "Loads once 4 more opened, 4 closed and 0 servers joined",
      "The average load is 8.0, and the highest is 8. With no ceiling it would be 8.",
      "1 12 20",
      "longest 1 1",
      "pushed onward by a lower ceiling 0",
      "pulled toward home 0",
      "messages acknowledged 20",
      "packets lost 0",
      "packets cut off by a partition 0",
      "packets duplicated 0",
    ] {
      expect has_line(output, line)
    }
  })
}

test "a trace shows a chain of moves as it happens" with scenarios {
  with_tool(() => {
    output = output_of(
      "--servers 3 --rooms 3 --opens 0 --joins 0 --slack 0 --messages 9 --pace 1s --seed 4 --trace"
    )
    chain = """
        11.018s  server 2 closes room 1 (priority 2)
        11.018s  server 2 keeps a slot for room 2 (priority 2)
        11.030s  server 3 hands back room 2 (priority 2), as step 1 of a chain
        11.030s  server 3 keeps a slot for room 3 (priority 2)
        11.034s  server 2 accepts room 2 (priority 2) with 2 messages
        11.081s  server 1 hands back room 3 (priority 2), as step 2 of a chain
        11.084s  server 3 accepts room 3 (priority 2) with 2 messages
      """
    expect output.contains(chain)
  })
}

test "a chain goes on when the room that its slot was kept for has closed" with scenarios {
  with_tool(() => {
    output = output_of(
      "--servers 4 --rooms 4 --opens 0 --closes 2 --joins 0 --messages 0 --slack 0 --seed 946 --trace"
    )
    expect has_line(output, "0.644s server 1 hands back room 3 (priority 3), as step 2 of a chain")
    expect has_line(output, "longest chain of pulls 2")
  })
}

const outputs = embed "../test/outputs/"

// All that a run should print, from test/outputs/.
fn saved_output(name: Str) -> Text? {
  (_, contents) =
    outputs.first_where(((file, _)) => file == "{name}.txt") else panic("the output has been saved")
  contents.utf8()
}

test "an ordinary run's report counts whole chains" with scenarios {
  with_tool(() => {
    expect output_of("--seed 4") == saved_output("report-of-an-ordinary-run")
  })
}

test "a trace shows each slot that's given up" with scenarios {
  (how, options) = each(
    ("as-its-room-closes", "--servers 4 --rooms 4 --closes 2 --joins 0 --seed 946"),
    ("as-its-room-is-recalled", "--servers 4 --rooms 6 --closes 0 --joins 0 --seed 2178"),
    ("as-the-ceiling-falls", "--servers 3 --rooms 5 --closes 0 --joins 1 --seed 1925"),
    ("and-left-free", "--servers 3 --rooms 4 --closes 2 --joins 0 --seed 55"),
  )
  with_tool(() => {
    output = output_of("{options} --opens 0 --messages 0 --slack 0 --trace")
    expect output == saved_output("slot-given-up-{how}")
  })
}

test "a trace shows no ceiling for a new server until it has heard one" with scenarios {
  (name, options) = each(
    ("newcomer-passes-on-a-pushed-room", "--servers 2 --rooms 3 --opens 0 --joins 1 --seed 27"),
    (
      "newcomer-passes-on-a-new-room",
      "--servers 2 --rooms 2 --opens 3 --joins 1 --slack 0 --loss 40 --seed 30",
    ),
    (
      "newcomers-replace-servers-that-drain",
      "--servers 1 --rooms 2 --opens 0 --joins 2 --leaves 2 --seed 26",
    ),
  )
  with_tool(() => {
    result = run_command("{options} --closes 0 --messages 0 --trace --csv")
    expect result.exit_code == 0 and result.stdout == saved_output(name)
  })
}

// Room 2 visits server 2 and then server 1, which parks it until its ceiling arrives.
test "a new room that's parked and then accepted there has visited that server once"
    with scenarios {
  with_tool(() => {
    output = output_of(
      "--servers 2 --rooms 2 --opens 0 --closes 0 --joins 0 --messages 0 --slack 0 --seed 17"
    )
    expect has_line(output, "mean 1.50 -") and has_line(output, "longest 2 0")
  })
}

fn expect_csv(arguments: Str, rows: Str) {
  stdout = "server,natural,rooms,ceiling,passed_on\n{rows.replace(" ", "\n")}\n"
  expect run_command("{arguments} --csv") == CommandResult { exit_code: 0, stdout }
}

test "--csv prints the last table alone, in plain digits" with scenarios {
  (arguments, rows) = each(
    (
      "--leaves 0",
      "2,9,10,13,0 5,0,0,13,0 7,14,12,12,2 6,13,12,12,3 4,22,13,13,12 9,4,12,12,4 3,0,4,13,0"
        + " 10,32,12,12,20 8,2,12,12,10 1,4,13,13,1",
    ),
    ("--servers 1 --joins 0 --rooms 1000 --opens 0 --closes 0 --messages 0", "1,1000,1000,1250,0"),
  )
  with_tool(() => expect_csv(arguments, rows))
}

test "the last table has just the servers that stay, with the slots dealt among them"
    with scenarios {
  (arguments, rows) = each(
    (
      "--servers 4 --rooms 13 --opens 0 --joins 0 --leaves 1 --messages 50 --seed 3",
      "4,7,5,5,2 3,1,3,6,0 2,5,5,6,0",
    ),
    (
      "--servers 8 --rooms 96 --opens 0 --joins 8 --leaves 8",
      "14,4,4,15,0 11,26,15,15,11 15,6,15,15,2 9,20,15,15,7 16,26,15,15,18 13,1,15,15,4"
        + " 10,0,4,15,0 12,13,13,15,0",
    ),
    (
      "--servers 6 --rooms 1200 --opens 30 --joins 0 --leaves 5 --pace 0s --loss 40"
        + " --partitions 40 --seed 7",
      "6,1230,1230,1538,0",
    ),
    (
      "--servers 1 --rooms 8 --opens 0 --joins 4 --leaves 3 --messages 40 --pace 0s --seed 5",
      "5,5,5,5,0 4,3,3,5,0",
    ),
    (
      "--servers 20 --rooms 600 --opens 200 --joins 4 --leaves 12 --messages 2000 --slack 5"
        + " --pace 1ms --duplicates 30 --seed 11",
      "23,46,70,70,82 13,12,70,70,24 22,122,70,70,76 15,14,70,70,20 19,76,70,70,26"
        + " 17,86,70,70,42 14,35,70,70,7 24,111,70,70,48 16,2,50,70,0 18,50,50,70,0"
        + " 20,183,70,70,113 21,63,70,70,106",
    ),
  )
  with_tool(() => expect_csv("{arguments} --closes 0", rows))
}

// Each message takes 1ms. One reaches the registry, one starts the drain, and five round trips
// follow.
test "the trace and the report show a drain" with scenarios {
  with_tool(() => {
    output = output_of(
      "--servers 2 --rooms 4 --opens 0 --closes 0 --joins 0 --leaves 1 --messages 0 --pace 0s"
        + " --loss 0 --duplicates 0 --partitions 0 --delay 1ms --trace"
    )
    drain = """
         0.007s  server 1 starts to drain
         0.007s  server 1 has a ceiling of 0
         0.007s  server 1 pushes room 2 (priority 3) onward
         0.007s  server 1 pushes room 4 (priority 1) onward
         0.007s  server 1 pushes room 1 (priority 1) onward
         0.007s  server 2 has a ceiling of 5
         0.008s  server 2 accepts room 2 (priority 3) with 0 messages
         0.008s  server 2 accepts room 4 (priority 1) with 0 messages
         0.008s  server 2 accepts room 1 (priority 1) with 0 messages
         0.017s  server 1 leaves
      Loads once 0 more opened, 0 closed, 0 servers joined and 1 left
      server  position  natural  rooms  ceiling  passed on
           2      0.6%        4      4        5          0  ####.
      The average load is 4.0, and the highest is 4. With no ceiling it would be 4.
      """
    cost = """
      pushed onward by a lower ceiling  3
      pulled toward home                0
      longest chain of pulls            0

      Drains
      server  rooms  seconds
           1      3    0.012

      Traffic in
      """
    expect output.contains(drain) and output.contains(cost)
  })
}

fn trace_in(output: Str) -> List<Str> { output.lines().filter(line => line.contains("s  server ")) }

test "with --csv, the trace is the same, and comes first" with scenarios {
  with_tool(() => {
    arguments = "--servers 3 --rooms 6 --messages 5"
    trace = trace_in(output_of("{arguments} --trace")).join("\n")
    expect run_command("{arguments} --csv --trace").stdout
      == "{trace}\n{run_command("{arguments} --csv").stdout}"
  })
}

test "shortcuts show in the search lengths and the packets" with scenarios {
  flawless = "--pace 1s --loss 0 --duplicates 0 --partitions 0 --delay 1ms"
  (name, options) = each(
    (
      "shortcuts-to-rooms-that-stay",
      "--servers 3 --rooms 3 --opens 0 --closes 0 --joins 0 --messages 90 --seed 4 {flawless}",
    ),
    (
      "shortcuts-as-servers-join",
      "--servers 3 --rooms 6 --opens 0 --closes 0 --joins 2 --messages 120 --seed 2 {flawless}",
    ),
    (
      "shortcuts-as-rooms-close",
      "--servers 4 --rooms 12 --opens 4 --closes 8 --joins 1 --messages 300 --seed 6 {flawless}",
    ),
    ("shortcuts-without-messages", "--servers 3 --rooms 10 --joins 1 --messages 0 --seed 9"),
  )
  with_tool(() => {
    expect output_of("{options} --slack 0 --shortcuts") == saved_output(name)
  })
}

test "with shortcuts, rooms are placed and closed on a busy, faulty network" with scenarios {
  (arguments, rows) = each(
    (
      "--servers 12 --rooms 200 --opens 100 --closes 0 --joins 3 --messages 20000 --slack 5"
        + " --loss 40 --duplicates 30 --partitions 40 --seed 11",
      "11,15,21,21,34 13,4,21,21,17 5,30,21,21,26 8,0,21,21,5 2,7,12,21,0"
        + " 15,15,15,21,0 3,29,21,21,8 4,36,21,21,23 14,10,21,21,12 9,23,21,21,14"
        + " 6,43,21,21,36 10,13,21,21,28 1,9,21,21,16 7,35,21,21,30 12,31,21,21,40",
    ),
    (
      "--servers 5 --rooms 40 --opens 10 --closes 50 --joins 2 --messages 5000 --slack 0 --seed 3",
      "7,0,0,1,0 5,0,0,1,0 1,0,0,1,0 4,0,0,1,0 3,0,0,1,0 6,0,0,1,0 2,0,0,1,0",
    ),
  )
  with_tool(() => expect_csv("{arguments} --pace 1ms --shortcuts", rows))
}

// The audit allows no slack, but this registry deals out plenty. Server 1 is every room's home.
fn run_with_lax_registry(rooms: Size, opens: Size, csv: Bool) -> u8 {
  options = Options { servers: 2, rooms, opens, closes: 0, slack: 0, trace: false, csv }
  cluster = Cluster([at(1), at(2)], simulation.gateways, slack: 100)
  run_to_exit_code(options, Mix { opens }, Simulation.of(options.setup(), cluster))
}

test "a rule that's broken in either phase ends the command with 1, and is named" with scenarios {
  (rooms, opens, csv, tables) = each((2, 0, false, 0), (1, 1, false, 1), (1, 1, true, 0))
  scenarios.run(() => run_with_lax_registry(rooms, opens, csv), autostart: false, () => {
    result = run_command("")
    expect result.exit_code == 1
    expect result.stderr
      == "rooms: a rule was broken: server 1 has more than its share of the rooms\n"
    expect result.stdout.count("Loads once") == tables
    expect not result.stdout.contains("no broken rule")
    if csv { expect result.stdout == "" }
  })
}

const time_limit = 315_360_000h

const out_of_time =
  "rooms: ran out of simulated time after 315,360,000 hours (try a shorter --delay)\n"

// Using up the clock takes minutes, so these runs find that most of it has gone already.
fn run_with_time_left(options: Options, time_left: Duration) -> u8 {
  var world = Simulation(options.setup())
  world.run_for(time_limit - time_left)
  run_to_exit_code(options, options.churn(), world)
}

test "a run whose leaves use up the clock ends with 3, and keeps its first table" with scenarios {
  options = Options {
    servers: 101,
    leaves: 100,
    joins: 0,
    rooms: 0,
    opens: 0,
    closes: 0,
    messages: 0,
    pace: 1h,
    delay: 1h,
    loss: 90,
    partitions: 99,
    trace: false,
  }

  scenarios.run(() => run_with_time_left(options, 1000h), autostart: false, () => {
    result = run_command("")
    expect result.exit_code == 3 and result.stderr == out_of_time
    expect result.stdout.count("Loads once") == 1
    expect result.stdout.ends_with("With no ceiling it would be 0.\n\n")
  })
}

// Each packet takes 1ms. The first phase ends at 10ms, and the second at 20ms.
test "a run may end at exactly the limit, and otherwise stops there, in either phase"
    with scenarios {
  options = Options {
    servers: 1,
    rooms: 1,
    opens: 0,
    closes: 1,
    messages: 0,
    joins: 0,
    loss: 0,
    duplicates: 0,
    partitions: 0,
    delay: 1ms,
    trace: true,
    csv: each(false, true),
  }

  time_left = each(2ms, 10ms, 11ms, 20ms) - each(0s, 1us)
  scenarios.run(() => run_with_time_left(options, time_left), autostart: false, () => {
    CommandResult { exit_code, stdout, stderr } = run_command("")
    has_ended = time_left == 20ms
    expect (exit_code, stderr) == if has_ended { (0, "") } else { (3, out_of_time) }
    expect stdout.contains("accepts room 1") == (time_left >= 2ms)
    expect stdout.contains("Loads once 1 room") == (time_left >= 10ms and not options.csv)
    expect stdout.contains("closes room 1") == (time_left >= 11ms)
    expect stdout.contains("Loads once 0 more") == (has_ended and not options.csv)
    expect stdout.contains("in 1135296000000.0 simulated") == (has_ended and not options.csv)
    expect stdout.contains("server,natural") == (has_ended and options.csv)
  })
}

// Returns the time that both phases took.
fn time_taken(options: Options, start: Duration) -> Duration {
  var world = Simulation(options.setup()), users = Workload(options.seed, options.pace)
  world.run_for(start)
  users.play(Mix { opens: options.rooms }, edit world)
  users.play(Mix { opens: 2, posts: 3, closes: 1, joins: 1, leaves: 1 }, edit world)
  world.transport.now - start
}

// With no rooms at the start, a message or a close also has to wait for one to open.
test "whatever a run waits for, it takes its true time, or fails if that passes the limit" (
  seed: u64,
  share: Percent,
) {
  for (rooms, pace) in [(0, 0s), (3, 0s), (3, 1h)] {
    options = Options { seed, rooms, pace, delay: 1h, loss: 40, opens: 2, closes: 1, trace: false }
    needed = time_taken(options, start: 0s)

    // A run meets the same faults if it starts a whole number of the network's periods later.
    period = 10h
    periods = needed.ms().ceil_div(period.ms())
    expect time_taken(options, time_limit - period * periods) == needed
    expect time_taken(options, time_limit - period * (periods - 1)) fails _
    expect time_taken(options, time_limit - period * (periods * share / 100)) fails _
  }
}

test "a run that waits decades for the network still ends" with scenarios {
  with_tool(
    () => expect_csv(
      "--servers 1001 --leaves 1000 --joins 0 --rooms 0 --messages 0 --pace 1h --delay 1h --loss 90"
        + " --partitions 99",
      "1001,0,0,1,0",
    )
  )
}

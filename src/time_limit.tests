// Runs that use up the simulated clock, or nearly do.
import server/scenarios { CommandResult, run_command }
import ./main { expect_csv, run_to_exit_code, with_tool }
import ./network { Percent }
import ./options { Options }
import ./simulation { Simulation }
import ./workload { Mix, Workload }

const time_limit = 315_360_000h

const out_of_time =
  "rooms: ran out of simulated time after 315,360,000 hours (try a shorter --delay)\n"

// Using up the clock takes minutes, so these runs find that most of it has gone already.
fn run_with_time_left(options: Options, time_left: Duration) -> u8 {
  var world = Simulation(options.setup())
  world.run_for(time_limit - time_left)
  run_to_exit_code(options, options.churn(), world)
}

test "a run whose leaves use up the clock ends with 3, and keeps its first table" with scenarios {
  options = Options {
    servers: 101,
    leaves: 100,
    joins: 0,
    rooms: 0,
    opens: 0,
    closes: 0,
    messages: 0,
    pace: 1h,
    delay: 1h,
    loss: 90,
    partitions: 99,
    trace: false,
  }

  scenarios.run(() => run_with_time_left(options, 1000h), autostart: false, () => {
    result = run_command("")
    expect result.exit_code == 3 and result.stderr == out_of_time
    expect result.stdout.count("Loads once") == 1
    expect result.stdout.ends_with("With no ceiling it would be 0.\n\n")
  })
}

// Each packet takes 1ms. The first phase ends at 10ms, and the second at 20ms.
test "a run may end at exactly the limit, and otherwise stops there, in either phase"
    with scenarios {
  options = Options {
    servers: 1,
    rooms: 1,
    opens: 0,
    closes: 1,
    messages: 0,
    joins: 0,
    loss: 0,
    duplicates: 0,
    partitions: 0,
    delay: 1ms,
    trace: true,
    csv: each(false, true),
  }

  time_left = each(2ms, 10ms, 11ms, 20ms) - each(0s, 1us)
  scenarios.run(() => run_with_time_left(options, time_left), autostart: false, () => {
    CommandResult { exit_code, stdout, stderr } = run_command("")
    has_ended = time_left == 20ms
    expect (exit_code, stderr) == if has_ended { (0, "") } else { (3, out_of_time) }
    expect stdout.contains("accepts room 1") == (time_left >= 2ms)
    expect stdout.contains("Loads once 1 room") == (time_left >= 10ms and not options.csv)
    expect stdout.contains("closes room 1") == (time_left >= 11ms)
    expect stdout.contains("Loads once 0 more") == (has_ended and not options.csv)
    expect stdout.contains("in 1135296000000.0 simulated") == (has_ended and not options.csv)
    expect stdout.contains("server,natural") == (has_ended and options.csv)
  })
}

// Returns the time that both phases took.
fn time_taken(options: Options, start: Duration) -> Duration {
  var world = Simulation(options.setup()), users = Workload(options.seed, options.pace)
  world.run_for(start)
  users.play(Mix { opens: options.rooms }, edit world)
  users.play(Mix { opens: 2, posts: 3, closes: 1, joins: 1, leaves: 1 }, edit world)
  world.transport.now - start
}

// With no rooms at the start, a message or a close also has to wait for one to open.
test "whatever a run waits for, it takes its true time, or fails if that passes the limit" (
  seed: u64,
  share: Percent,
) {
  for (rooms, pace) in [(0, 0s), (3, 0s), (3, 1h)] {
    options = Options { seed, rooms, pace, delay: 1h, loss: 40, opens: 2, closes: 1, trace: false }
    needed = time_taken(options, start: 0s)

    // A run meets the same faults if it starts a whole number of the network's periods later.
    period = 10h
    periods = needed.ms().ceil_div(period.ms())
    expect time_taken(options, time_limit - period * periods) == needed
    expect time_taken(options, time_limit - period * (periods - 1)) fails _
    expect time_taken(options, time_limit - period * (periods * share / 100)) fails _
  }
}

test "a run that waits decades for the network still ends" with scenarios {
  with_tool(
    () => expect_csv(
      "--servers 1001 --leaves 1000 --joins 0 --rooms 0 --messages 0 --pace 1h --delay 1h --loss 90"
        + " --partitions 99",
      "1001,0,0,1,0",
    )
  )
}

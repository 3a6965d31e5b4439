import server/scenarios { CommandResult, run_command }
import ./main { output_of, saved_output, with_tool }

test "runs at the edges of the options" with scenarios {
  arguments = each(
    "--rooms 0 --messages 0",
    "--rooms 0 --opens 1 --closes 1",
    "--rooms 1 --opens 200 --closes 201",
    "--servers 50 --rooms 3",
    "--servers 1 --joins 40 --slack 0 --pace 0s",
    "--slack 65535 --delay 1h --pace 1h --seed 18446744073709551615",
    "--delay 1ms",
    "--rooms 0 --messages 0 --leaves 9",
    "--servers 1 --joins 20 --leaves 20 --rooms 20 --messages 50 --slack 0 --pace 0s",
  )
  shortcuts = each("", " --shortcuts")
  with_tool(() => { _ = output_of(arguments + shortcuts) })
}

test "impossible options are refused" with scenarios {
  (arguments, message) = each(
    ("--servers 0", "--servers must be at least 1"),
    ("--loss 100", "--loss must be 0 to 99"),
    ("--delay 0s", "--delay: must be from 1ms to 1h"),
    ("--rooms 2 --opens 1 --closes 4", "--closes is more than --rooms and --opens together"),
    ("--rooms 0", "--messages must be 0 if no room opens"),
    (
      "--servers 3 --joins 2 --leaves 5",
      "--leaves must be less than --servers and --joins together",
    ),
  )
  with_tool(() => {
    expect run_command(arguments)
      == CommandResult { exit_code: 2, stderr: "rooms: {message} (see --help)\n" }
  })
}

test "a run whose steps would take over 10,000 years is refused" with scenarios {
  most = Size.largest()
  arguments = each(
    "--messages 400000000 --pace 1h",
    "--messages 87599799 --pace 1h",
    "--messages 87599798 --leaves 1 --pace 1h",
    "--rooms 43799500 --pace 1h --trace",
    "--rooms {most} --opens {most} --closes {most} --messages {most} --joins {most} --pace 1h",
  )
  message = "--pace times the number of steps is more than 87,600,000 hours"
  with_tool(() => {
    expect run_command(arguments)
      == CommandResult { exit_code: 2, stderr: "rooms: {message} (see --help)\n" }
  })
}

// Runs this long take minutes, so this stops once the options have been checked.
test "steps that take exactly 10,000 years are allowed, and one more of any kind is refused" {
  (pace, messages) = each((1h, 87_599_798), (1ms, 315_359_999_999_798))
  longest = Options { pace, messages, opens: none, closes: none, trace: false }
  expect longest.churn() == Mix { opens: 50, posts: messages, closes: 50, joins: 2 }
  for longer in [
    Options { ..longest, rooms: 101 },
    Options { ..longest, opens: 51 },
    Options { ..longest, closes: 51 },
    Options { ..longest, messages: messages + 1 },
    Options { ..longest, joins: 3 },
    Options { ..longest, leaves: 1 },
  ] {
    expect longer.churn() fails _
  }
}

test "any number of steps is allowed at a pace of 0s" {
  most = Size.largest()
  expect Options {
    pace: 0s,
    messages: most,
    joins: most,
    opens: none,
    closes: none,
    trace: false,
  }.churn() == Mix { opens: 50, posts: most, closes: 50, joins: most }
}

test "--help lists every option" with scenarios {
  with_tool(() => {
    result = run_command("--help")
    expect result.exit_code == 0 and result.stdout == saved_output("help")
  })
}

// These run the real main on a simulated machine. The tests of each option share the helpers here.
import server/scenarios { CommandResult, run_command }
import ./bench { at }
import ./cluster { Cluster }

pub fn with_tool(scene: fn()) { scenarios.run(main, autostart: false, scene) }

// Returns what a run printed, and expects it to have passed its audit.
pub fn output_of(arguments: Str) -> Text {
  result = run_command(arguments)
  expect result.exit_code == 0 and result.stderr == ""
  expect result.stdout.ends_with("The audit found no broken rule.\n")
  result.stdout
}

pub fn has_line(output: Str, words: Str) -> Bool {
  output.lines().any(line => line.words().list().join(" ") == words)
}

const outputs = embed "../test/outputs/"

// All that a run should print, from test/outputs/.
pub fn saved_output(name: Str) -> Text? {
  (_, contents) =
    outputs.first_where(((file, _)) => file == "{name}.txt") else panic("the output has been saved")
  contents.utf8()
}

pub fn expect_csv(arguments: Str, rows: Str) {
  stdout = "server,natural,rooms,ceiling,passed_on\n{rows.replace(" ", "\n")}\n"
  expect run_command("{arguments} --csv") == CommandResult { exit_code: 0, stdout }
}

test "a run depends on its seed alone" with scenarios {
  with_tool(() => {
    expect output_of("--seed 5") == output_of("--seed 5")
    expect output_of("--seed 5") != output_of("--seed 6")
  })
}

// The audit allows no slack, but this registry deals out plenty. Server 1 is every room's home.
fn run_with_lax_registry(rooms: Size, opens: Size, csv: Bool) -> u8 {
  options = Options { servers: 2, rooms, opens, closes: 0, slack: 0, trace: false, csv }
  cluster = Cluster([at(1), at(2)], simulation.gateways, slack: 100)
  run_to_exit_code(options, Mix { opens }, Simulation.of(options.setup(), cluster))
}

test "a rule that's broken in either phase ends the command with 1, and is named" with scenarios {
  (rooms, opens, csv, tables) = each((2, 0, false, 0), (1, 1, false, 1), (1, 1, true, 0))
  scenarios.run(() => run_with_lax_registry(rooms, opens, csv), autostart: false, () => {
    result = run_command("")
    expect result.exit_code == 1
    expect result.stderr
      == "rooms: a rule was broken: server 1 has more than its share of the rooms\n"
    expect result.stdout.count("Loads once") == tables
    expect not result.stdout.contains("no broken rule")
    if csv { expect result.stdout == "" }
  })
}

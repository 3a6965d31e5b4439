import cli
import io
import system
import ./audit { Audit, Violation }
import ./options { Options }
import ./report
import ./simulation { Simulation }
import ./transport { OutOfTime, Transport }
import ./workload { Mix, Workload }

spec fn step_count(options: Options, churn: Mix) -> Int {
  options.rooms + churn.opens + churn.posts + churn.closes + churn.joins + churn.leaves
}

fn print_section(title: Str, body: Str) { Console.print("{title}\n{body}") }

fn run(options: Options, churn: Mix, edit world: Simulation) {
  // Each of the two phases ends with the audit at rest.
  claim if succeeds { Audit.check_at_rest.calls.size == 2 }

  var users = Workload(options.seed, options.pace)
  users.play(Mix { opens: options.rooms }, edit world)
  if not options.csv {
    print_section(
      "Loads once {options.rooms.with_noun("room", "rooms")} opened (# at home, + from elsewhere, . free)",
      report.loads(world.cluster.servers),
    )
  }

  users.play(churn, edit world)
  if options.csv {
    Console.print(report.loads_as_csv(world.cluster.servers))
  } else {
    print_results(churn, world)
  }
}

fn print_results(churn: Mix, world: Simulation) {
  rooms = "{churn.opens.with_commas()} more opened, {churn.closes.with_commas()} closed"
  joins = "{churn.joins.with_noun("server", "servers")} joined"
  title = if churn.leaves == 0 {
    "Loads once {rooms} and {joins}"
  } else {
    "Loads once {rooms}, {joins} and {churn.leaves.with_commas()} left"
  }

  print_section(title, report.loads(world.cluster.servers))
  print_section("Search lengths", report.searches(world.stats))
  print_section("Moves", report.moves(world.stats))
  if churn.leaves > 0 { print_section("Drains", report.drains(world.stats)) }
  print_section(
    "Traffic in {world.transport.now.float_seconds().to_fixed(1)} simulated seconds",
    report.traffic(world.stats, world.transport.packet_counts()),
  )
  Console.print("The audit found no broken rule.")
}

pub fn run_to_exit_code(options: Options, churn: Mix, take world: Simulation) -> u8 {
  run(options, churn, edit world) catch e {
    return match e {
      Violation(violation) =>
        io.report(1, "rooms: a rule was broken: {system.unquoted_line("{violation}")}")
      OutOfTime(_) => {
        hours = system.unquoted_line((transport.max_time / 1h).with_commas())
        io.report(3, "rooms: ran out of simulated time after {hours} hours (try a shorter --delay)")
      }
    }
  }

  0
}

fn main() -> u8 {
  // Nothing swallows a broken rule.
  claim if Audit.observe failed _ or Audit.check_at_rest failed _ { result == 1 }
  claim if Audit.check_switched_off failed _ { result == 1 }

  // A run that's out of time ends with 3, and prints nothing more on standard output.
  claim if Transport.next_delivery failed _ { result == 3 }
  claim before Console.print(_) { Transport.next_delivery never failed }

  // Apart from --help, the command succeeds only once both phases have been audited at rest.
  claim if result == 0 { cli.report called or Audit.check_at_rest.calls.size == 2 }

  // No run starts whose steps would take over 10,000 years.
  claim before run(started, mix, _) { started.pace * step_count(started, mix) <= 87_600_000h }

  // No run starts that would ask every server to leave.
  claim before run(started, mix, _) { mix.leaves < started.servers + mix.joins }

  options = cli.read<Options>("rooms") catch e { return cli.report(e) }
  churn = options.churn() catch e { return cli.report(e) }
  run_to_exit_code(options, churn, Simulation(options.setup()))
}

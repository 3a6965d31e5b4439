// The command line, and the runs that it refuses.
import cli
import system
import ./ceiling { Slack }
import ./network { Delay, Faults, Percent }
import ./simulation { ServerCount, Setup }
import ./workload { Mix }

type Pace = Duration where 0s <= it <= 1h, "must be from 0s to 1h"

// This is 10,000 years. A run may last 36,000, which leaves time for the network's waits.
const max_paced_time = 87_600_000h

// Simulates chat servers that place rooms by consistent hashing with a load ceiling. First the
// rooms open. Then users chat while rooms close and open and servers join and leave.
pub data Options {
  servers: ServerCount = 8,  // servers at the start
  rooms: Size = 100,         // rooms that open at the start
  messages: Size = 1000,     // chat messages that are sent later
  joins: Size = 2,           // servers that join later
  leaves: Size = 0,          // servers that drain and leave later, oldest first
  opens: Size?,              // rooms that open later (default: half of --rooms)
  closes: Size?,             // rooms that close later (default: half of --rooms)
  slack: Slack = 25,         // spare slots, as a percentage of the open rooms
  pace: Pace = 10ms,         // time from each of those steps to the next
  loss: Percent = 10,        // percentage of packets that are lost
  duplicates: Percent = 5,   // percentage of the others that arrive twice
  partitions: Percent = 10,  // percentage of the time that the network is split in two
  delay: Delay = 20ms,       // longest time that a packet takes
  seed: u64 = 1,             // the same seed gives the same run
  shortcuts: Bool = false,   // gateways remember where they last found each room
  trace: Bool,               // also print each placement and move as it happens
  csv: Bool = false,         // print just the last table of loads, as CSV
}

pub Options is cli.Cli

pub fn Options.setup(self) -> Setup {
  faults = Faults {
    loss: @loss,
    duplicates: @duplicates,
    partitions: @partitions,
    max_delay: @delay,
  }

  Setup {
    seed: @seed,
    servers: @servers,
    slack: @slack,
    faults,
    takes_shortcuts: @shortcuts,
    is_traced: @trace,
  }
}

// What happens once the first rooms are open.
pub fn Options.churn(self) -> Mix {
  opens = @opens else (@rooms / 2)
  closes = @closes else (@rooms / 2)
  if closes > @rooms + opens {
    fail cli.invalid("rooms", "--closes is more than --rooms and --opens together")
  }

  if @messages > 0 and @rooms + opens == 0 {
    fail cli.invalid("rooms", "--messages must be 0 if no room opens")
  }

  if @leaves - @joins >= @servers {
    fail cli.invalid("rooms", "--leaves must be less than --servers and --joins together")
  }

  if @pace * (@rooms + opens + closes + @messages + @joins + @leaves) > max_paced_time {
    hours = system.unquoted_line((max_paced_time / 1h).with_commas())
    fail cli.invalid("rooms", "--pace times the number of steps is more than {hours} hours")
  }

  Mix { opens, posts: @messages, closes, joins: @joins, leaves: @leaves }
}

// The faulty network, which decides the fate of each packet.
import random

// It's below 100, or a packet might never get through.
pub type Percent = Int where 0 <= it <= 99

pub type Delay = Duration where 1ms <= it <= 1h, "must be from 1ms to 1h"

pub data Faults {
  loss: Percent,
  duplicates: Percent,
  partitions: Percent,  // the share of the time for which the nodes are split in two
  max_delay: Delay,
}

pub data PacketCounts { sent: Size = 0, lost: Size = 0, cut_off: Size = 0, duplicated: Size = 0 }

// Time is divided into periods of this many longest delays. In each, the network is whole or split.
const delays_per_period = 10

type Period<Node: Key> { number: Int, is_split: Bool, sides: Map<Node, Bool> = Map() }

pub type Network<Node: Key + Plain> {
  pub readonly faults: Faults,
  pub readonly counts: PacketCounts = PacketCounts {},
  rng: random.Rng,
  period: Period<Node>,
}

pub fn Network.new<Node: Key + Plain>(faults: Faults, rng: random.Rng) -> Network<Node> {
  Network { faults, rng, period: Period { number: -1, is_split: false } }
}

// Returns the delay of each copy of a packet that will arrive: none, one or two.
pub fn Network.carry(edit self, from: Node, to: Node, now: Duration) -> List<Duration> {
  claim every delay in result { delay <= @faults.max_delay }

  @counts.sent += 1
  if @separates(from, to, now) {
    @counts.cut_off += 1
    []
  } else if @happens(@faults.loss) {
    @counts.lost += 1
    []
  } else if @happens(@faults.duplicates) {
    @counts.duplicated += 1
    [@draw_delay(), @draw_delay()]
  } else {
    [@draw_delay()]
  }
}

fn Network.separates(edit self, from: Node, to: Node, now: Duration) -> Bool {
  number = now.ms() / (delays_per_period * @faults.max_delay.ms())
  if number != @period.number {
    @period = Period { number, is_split: @happens(@faults.partitions) }
  }

  @period.is_split and @side(from) != @side(to)
}

fn Network.side(edit self, node: Node) -> Bool {
  @period.sides.get_or_insert(node, @rng.chance(0.5))
}

fn Network.happens(edit self, chance: Percent) -> Bool { @rng.below(100) < chance }

fn Network.draw_delay(edit self) -> Duration {
  Duration.from_ms(@rng.between(1, @faults.max_delay.ms()))
}

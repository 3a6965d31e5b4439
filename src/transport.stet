// Runs a link from each node to each other over the faulty network, in simulated time.
import random
import ./link { Link }
import ./network { Faults, Network, PacketCounts }

// This is 36,000 years. A Duration ends at about 36,500, so a wait that starts by then still fits.
pub const max_time = 315_360_000h

pub type OutOfTime {}

// Message `number` of the link between `from` and `to`.
type Label<Node> { from: Node, to: Node, number: Size }

// Something that will happen to a message.
type Scheduled<Node, Message: Equal> { at: Duration, label: Label<Node>, event: LinkEvent<Message> }

// The box keeps the agenda's items small, since moving them is much of a run's time.
type LinkEvent<Message> = arrive(Box<Message>) | confirm | time_out

type Wires<Node: Key + Plain, Message: Equal + Copy + Owned> {
  network: Network<Node>,
  agenda: Heap<Scheduled<Node, Message>> = Heap(),
}

pub type Transport<Node: Key + Plain, Message: Equal + Copy + Owned> {
  pub readonly now: Duration = 0s,
  wires: Wires<Node, Message>,
  links: Map<(Node, Node), Link<Message>> = Map(),
  ready: Deque<Message> = Deque(),
}
  // A packet holds what was sent under its number, and only what has arrived is confirmed.
  claim every item in @wires.agenda.items() {
    @links.get((item.label.from, item.label.to)) is some(link) and item.is_true_of(link)
  }
  // Each message that's unconfirmed is due to be sent again.
  claim every label: Label<Node> {
    if @links.get((label.from, label.to)) is some(link) and link.is_pending(label.number) {
      @wires.timers(label) > 0
    }
  }
  // The clock never passes 36,000 years.
  claim @now <= 315_360_000h
  // No wait is cut short by the end of a Duration's range, where sums clamp and time stands still.
  claim @wires.has_exact_times()

pub fn Transport.new<Node: Key + Plain, Message: Equal + Copy + Owned>(
  faults: Faults,
  rng: random.Rng,
) -> Transport<Node, Message> {
  Transport { wires: Wires { network: Network(faults, rng) } }
}

pub fn Transport.packet_counts(self) -> PacketCounts { @wires.network.counts }

pub fn Transport.send(edit self, from: Node, to: Node, take message: Message) {
  claim @sent((from, to)) == old (@sent((from, to)) + [message])
  claim every ends: (Node, Node) { ends == (from, to) or @sent(ends) == old @sent(ends) }

  edit link = @links.get_or_insert((from, to), Link())
  number = link.push(message)
  @wires.transmit(@now, Label { from, to, number }, link)
}

// Lets time pass until a message is delivered, and returns it. Returns none at the deadline, or if
// there's no deadline, once every message has been delivered and confirmed. Fails with OutOfTime if
// that would take the clock past its limit.
pub fn Transport.next_delivery(edit self, deadline: Duration?) -> Message? {
  claim every ends: (Node, Node) { @sent(ends) == old @sent(ends) }
  claim if succeeds and deadline is none and result is none {
    @ready.is_empty() and every _, link in @links { link.delivered() == link.sent() }
  }

  // It gives up only on a wait that ends beyond the limit.
  claim if fails {
    (deadline else @wires.agenda.peek()?.at) is some(due) and due > 315_360_000h
  }

  while @ready.is_empty() {
    if deadline is some(end) and not (@wires.agenda.peek() is some(next) and next.at <= end) {
      @advance_to(end)
      return none
    }

    if @wires.agenda.is_empty() {
      // A link's first undelivered message would be unconfirmed, and so would have a timer.
      prove every ends, link in @links { link.delivered() == link.sent() } by {
        prove @wires.timers(Label { from: ends.0, to: ends.1, number: link.next_due() }) == 0
      }

      return none
    }

    @perform_next()
  }

  @ready.pop_front()
}

// Returns true if every message to or from the node that got the last delivery has been delivered.
// It looks through all that's scheduled, which is about the packets of one round trip.
pub fn Transport.is_quiet_at(self, node: Node) -> Bool {
  claim if result {
    @ready.is_empty() and every ends, link in @links {
      if ends.0 == node or ends.1 == node { link.delivered() == link.sent() }
    }
  }

  // A link's first undelivered message would be unconfirmed, and so would have a timer.
  prove every ends, link in @links {
    link.is_quiet()
      or @wires.timers(Label { from: ends.0, to: ends.1, number: link.next_due() }) > 0
  }

  @ready.is_empty() and @wires.agenda.unordered().all(item => {
    Label { from, to, .. } = item.label
    (from != node and to != node) or @links[(from, to)].is_quiet()
  })
}

fn Transport.advance_to(edit self, time: Duration) {
  if time > max_time { fail OutOfTime {} }
  @now = time
}

fn Transport.perform_next(edit self) {
  claim every ends: (Node, Node) { @sent(ends) == old @sent(ends) }

  @advance_to(@wires.agenda.peek()?.at else panic("something is scheduled"))
  scheduled = @wires.agenda.pop((a, b) => a.at < b.at) else panic("something is scheduled")
  Scheduled { label, event, .. } = take scheduled
  edit link = @links[(label.from, label.to)]
  match take event {
    :arrive(message) => {
      link.receive(label.number, take message.value, edit @ready)

      // A repeat is confirmed too, since the first confirmation may have been lost.
      @wires.confirm(@now, label)
    }
    :confirm => link.confirm(label.number)
    :time_out => @wires.transmit(@now, label, link)
  }
}

// Sends a message unless it has been confirmed, and tries again after the longest round trip.
fn Wires.transmit(edit self, now: Duration, label: Label<Node>, link: Link<Message>) {
  claim every item in @agenda.items() {
    (old self).holds(item) or (item.label == label and item.is_true_of(link))
  }

  claim every other: Label<Node> { @timers(other) >= old @timers(other) }
  claim if link.is_pending(label.number) { @timers(label) > 0 }
  claim if now <= max_time and old @has_exact_times() { @has_exact_times() }

  message = link.pending(label.number) else return
  for delay in @network.carry(label.from, label.to, now) {
    invariant every other: Label<Node> { @timers(other) >= old @timers(other) }

    @schedule(Scheduled { at: now + delay, label, event: :arrive(Box.of(message)) })
  }

  timeout = @network.faults.max_delay * 2 + 1ms
  @schedule(Scheduled { at: now + timeout, label, event: :time_out })
}

fn Wires.confirm(edit self, now: Duration, label: Label<Node>) {
  claim every item in @agenda.items() {
    (old self).holds(item) or (item.label == label and item.event is :confirm)
  }

  claim every other: Label<Node> { @timers(other) >= old @timers(other) }
  claim if now <= max_time and old @has_exact_times() { @has_exact_times() }

  for delay in @network.carry(label.to, label.from, now) {
    invariant every item in @agenda.items() {
      (old self).holds(item) or (item.label == label and item.event is :confirm)
    }

    @schedule(Scheduled { at: now + delay, label, event: :confirm })
  }
}

fn Wires.schedule(edit self, take scheduled: Scheduled<Node, Message>) {
  @agenda.push(scheduled, (a, b) => a.at < b.at)
}

spec fn Transport.sent(self, ends: (Node, Node)) -> [Message] {
  if @links.get(ends) is some(link) { link.sent() } else { [] }
}

spec fn Scheduled.is_true_of(self, link: Link<Message>) -> Bool {
  match @event {
    :arrive(message) => link.sent().get(@label.number) == message.value
    :confirm => link.has_received(@label.number)
    :time_out => true
  }
}

spec fn Wires.holds(self, item: Scheduled<Node, Message>) -> Bool {
  any held in @agenda.items() { identical(held, item) }
}

spec fn Wires.has_exact_times(self) -> Bool {
  every item in @agenda.items() { item.at + 1us > item.at }
}

spec fn Wires.timers(self, label: Label<Node>) -> Int {
  @agenda.items().count(item => item.label == label and item.event is :time_out)
}

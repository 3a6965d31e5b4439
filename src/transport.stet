// Runs a link from each node to each other over the faulty network, in simulated time.
import random
import ./link { Receiver, Sender }
import ./network { Faults, Network, PacketCounts }

type Link<Message: Equal> { sender: Sender<Message>, receiver: Receiver<Message> }

// Something that will happen to message `number` of the link between `from` and `to`.
type Scheduled<Node, Message> {
  at: Duration,
  from: Node,
  to: Node,
  number: Size,
  step: Step<Message>,
}

// The box keeps the agenda's items small, since moving them is much of a run's time.
type Step<Message> = arrive(Box<Message>) | confirm | time_out

pub type Transport<Node: Key + Plain, Message: Equal + Copy + Owned> {
  pub readonly now: Duration = 0s,
  network: Network<Node>,
  links: Map<(Node, Node), Link<Message>> = Map(),
  agenda: Heap<Scheduled<Node, Message>> = Heap(),
  ready: Deque<Message> = Deque(),
}

pub fn Transport.new<Node: Key + Plain, Message: Equal + Copy + Owned>(
  faults: Faults,
  rng: random.Rng,
) -> Transport<Node, Message> {
  Transport { network: Network(faults, rng) }
}

pub fn Transport.packet_counts(self) -> PacketCounts { @network.counts }

pub fn Transport.send(edit self, from: Node, to: Node, take message: Message) {
  number = @links.get_or_insert((from, to), Link { sender: Sender(), receiver: Receiver() }).sender
    .push(message)
  @transmit(from, to, number)
}

// Lets time pass until a message is delivered, and returns it. Returns none at the deadline, or if
// there's no deadline, once every message has been delivered and confirmed.
pub fn Transport.next_delivery(edit self, deadline: Duration?) -> Message? {
  while @ready.is_empty() {
    if deadline is some(end) and not (@agenda.peek() is some(next) and next.at <= end) {
      @now = end
      return none
    }

    @perform(try @agenda.pop((a, b) => a.at < b.at))
  }

  @ready.pop_front()
}

fn Transport.perform(edit self, take scheduled: Scheduled<Node, Message>) {
  Scheduled { at, from, to, number, step } = take scheduled
  @now = at
  match take step {
    :arrive(message) => {
      edit receiver = @links[(from, to)].receiver
      receiver.receive(number, take message.value)
      while receiver.pop() is some(next) { @ready.push_back(next) }

      // A repeat is confirmed too, since the first confirmation may have been lost.
      for delay in @network.carry(to, from, @now) {
        @schedule(Scheduled { at: @now + delay, from, to, number, step: :confirm })
      }
    }
    :confirm => @links[(from, to)].sender.confirm(number)
    :time_out => @transmit(from, to, number)
  }
}

// Sends a message unless it has been confirmed, and tries again after the longest round trip.
fn Transport.transmit(edit self, from: Node, to: Node, number: Size) {
  message = copy (@links[(from, to)].sender.pending(number) else return)
  for delay in @network.carry(from, to, @now) {
    @schedule(Scheduled { at: @now + delay, from, to, number, step: :arrive(Box.of(message)) })
  }

  timeout = @network.faults.max_delay * 2 + 1ms
  @schedule(Scheduled { at: @now + timeout, from, to, number, step: :time_out })
}

fn Transport.schedule(edit self, take scheduled: Scheduled<Node, Message>) {
  @agenda.push(scheduled, (a, b) => a.at < b.at)
}

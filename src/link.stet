// The two ends of a one-way link, which delivers each message once and in order, over a network
// that loses, repeats and reorders packets. The sender numbers each message and keeps it, to send
// again, until the receiver confirms that number.

pub type Sender<T: Equal> {
  next: Size = 0,
  unconfirmed: Map<Size, T> = Map(),
  sent: ProofOnly<List<T>> = proof_only([]),
}
  // Whatever is transmitted under a number is the message that was given that number.
  claim @sent.size == @next
  claim every number, message in @unconfirmed { @sent.get(number) == message }

pub fn Sender.new<T: Equal>() -> Sender<T> { Sender {} }

// Returns the message's number.
pub fn Sender.push(edit self, take message: T) -> Size {
  claim @sent == old (@sent + [message]) and result == old @sent.size
  claim every number: Size {
    @unconfirmed.has(number) == (number == result or old @unconfirmed.has(number))
  }

  number = @next
  @sent = proof_only(@sent + [message])
  @unconfirmed[number] = message
  @next += 1
  number
}

// Returns the message to transmit, or none once it has been confirmed.
pub fn Sender.pending(self, number: Size) -> read T? {
  claim (result is none) == not @unconfirmed.has(number)
  claim if result is some(message) { @sent.get(number) == message }

  @unconfirmed.get(number)
}

pub fn Sender.confirm(edit self, number: Size) {
  claim @sent == old @sent
  claim every other: Size {
    @unconfirmed.has(other) == (other != number and old @unconfirmed.has(other))
  }

  _ = @unconfirmed.swap_remove(number)
}

pub type Receiver<T: Equal> { next: Size = 0, early: Map<Size, T> = Map() }

pub fn Receiver.new<T: Equal>() -> Receiver<T> { Receiver {} }

// Keeps a message until its turn, unless it has been delivered already.
pub fn Receiver.receive(edit self, number: Size, take message: T) {
  claim @next == old @next
  claim number < @next or @early.has(number)
  claim every sent: List<T> {
    if (old self).holds_only(sent) and sent.get(number) == old message { @holds_only(sent) }
  }

  if number >= @next { @early[number] = message }
}

// Returns the next message in the sender's order, if it has arrived.
pub fn Receiver.pop(edit self) -> T? {
  claim (result is none) == not (old @early).has(old @next)
  claim @next == old @next + if result is none { 0 } else { 1 }
  claim every sent: List<T> {
    if (old self).holds_only(sent) {
      @holds_only(sent) and (result is none or sent.get(old @next) == result)
    }
  }

  message = try @early.swap_remove(@next)
  @next += 1
  message
}

// Each message that's kept is the one that was sent with its number.
spec fn Receiver.holds_only(self, sent: [T]) -> Bool {
  every number, message in @early { sent.get(number) == message }
}

// Both ends together, which lets claims compare them. Each call acts on just one end.
pub type Link<T: Equal> { sender: Sender<T> = Sender(), receiver: Receiver<T> = Receiver() }
  claim @receiver.holds_only(@sender.sent) and @receiver.next <= @sender.next
  // No message is lost: the sender keeps it until the receiver has it.
  claim every number in @receiver.next..@sender.next {
    @sender.unconfirmed.has(number) or @receiver.early.has(number)
  }
  // No message is held back once its turn has come.
  claim not @receiver.early.has(@receiver.next)

pub spec fn Link.sent(self) -> [T] { @sender.sent }
pub spec fn Link.next_due(self) -> Size { @receiver.next }

pub spec fn Link.delivered(self) -> [T] {
  claim result == @sent() or @is_pending(@next_due())

  @sender.sent[..@receiver.next]
}

pub spec fn Link.is_pending(self, number: Size) -> Bool { @sender.unconfirmed.has(number) }

pub spec fn Link.has_received(self, number: Size) -> Bool {
  number < @receiver.next or @receiver.early.has(number)
}

pub fn Link.new<T: Equal>() -> Link<T> { Link {} }

pub fn Link.push(edit self, take message: T) -> Size { @sender.push(message) }

pub fn Link.pending(self, number: Size) -> read T? { @sender.pending(number) }

pub fn Link.is_quiet(self) -> Bool {
  claim result == (@next_due() == @sent().size)

  @receiver.next == @sender.next
}

// Adds the messages whose turn has now come to `ready`.
pub fn Link.receive(edit self, number: Size, take message: T, edit ready: Deque<T>) {
  proved require @sent().get(number) == message
  claim identical(@sender, old @sender) and @receiver.next >= old @receiver.next
  claim ready.items() == old ready.items() + @sent()[old @receiver.next..@receiver.next]
  claim every other: Size {
    @has_received(other) == (other == number or old @has_received(other))
  }

  @receiver.receive(number, message)
  while @receiver.pop() is some(next) {
    invariant @receiver.holds_only(@sender.sent)
      and old @receiver.next <= @receiver.next <= @sender.next
    invariant ready.items() == old ready.items() + @sender.sent[old @receiver.next..@receiver.next]
    invariant every other: Size {
      (other < @receiver.next or @receiver.early.has(other))
        == (other == number or old @has_received(other))
    }

    ready.push_back(next)
  }
}

pub fn Link.confirm(edit self, number: Size) {
  proved require @has_received(number)

  @sender.confirm(number)
}

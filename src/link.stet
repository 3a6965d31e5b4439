// The two ends of a one-way link, which delivers each message once and in order, over a network
// that loses, repeats and reorders packets. The sender numbers each message and keeps it, to send
// again, until the receiver confirms that number.

pub type Sender<T: Equal> {
  next: Size = 0,
  unconfirmed: Map<Size, T> = Map(),
  sent: ProofOnly<List<T>> = proof_only([]),
}
  // Whatever is transmitted under a number is the message that was given that number.
  claim @sent.size == @next
  claim every number, message in @unconfirmed { @sent.get(number) == message }

pub fn Sender.new<T: Equal>() -> Sender<T> { Sender {} }

// Returns the message's number.
pub fn Sender.push(edit self, take message: T) -> Size {
  claim @sent == old (@sent + [message]) and result == old @sent.size
  claim every number: Size {
    @unconfirmed.has(number) == (number == result or old @unconfirmed.has(number))
  }

  number = @next
  @sent = proof_only(@sent + [message])
  @unconfirmed[number] = message
  @next += 1
  number
}

// Returns the message to transmit, or none once it has been confirmed.
pub fn Sender.pending(self, number: Size) -> read T? {
  claim (result is none) == not @unconfirmed.has(number)
  claim if result is some(message) { @sent.get(number) == message }

  @unconfirmed.get(number)
}

pub fn Sender.confirm(edit self, number: Size) {
  claim @sent == old @sent
  claim every other: Size {
    @unconfirmed.has(other) == (other != number and old @unconfirmed.has(other))
  }

  _ = @unconfirmed.swap_remove(number)
}

pub type Receiver<T: Equal> { next: Size = 0, early: Map<Size, T> = Map() }

pub fn Receiver.new<T: Equal>() -> Receiver<T> { Receiver {} }

// Keeps a message until its turn, unless it has been delivered already.
pub fn Receiver.receive(edit self, number: Size, take message: T) {
  claim @next == old @next
  claim number < @next or @early.has(number)
  claim every sent: List<T> {
    if (old self).holds_only(sent) and sent.get(number) == old message { @holds_only(sent) }
  }

  if number >= @next { @early[number] = message }
}

// Returns the next message in the sender's order, if it has arrived.
pub fn Receiver.pop(edit self) -> T? {
  claim (result is none) == not (old @early).has(old @next)
  claim @next == old @next + if result is none { 0 } else { 1 }
  claim every sent: List<T> {
    if (old self).holds_only(sent) {
      @holds_only(sent) and (result is none or sent.get(old @next) == result)
    }
  }

  message = try @early.swap_remove(@next)
  @next += 1
  message
}

// Each message that's kept is the one that was sent with its number.
spec fn Receiver.holds_only(self, sent: [T]) -> Bool {
  every number, message in @early { sent.get(number) == message }
}

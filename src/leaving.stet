// How a server drains and goes from between its neighbors, without disturbing the order of their
// messages. The registry sees to it that no join or other leave is under way.
//
// The server takes each step only once the last has been answered with `done`. Links keep their
// order, so a node's last `done` shows that nothing is on its way between it and the server.
//
// 1. The ceiling falls to 0. Rooms that the server had asked for come back, and are passed on.
// 2. The predecessor is told to `bypass` the server. It holds what it has for its new successor.
// 3. The successor, which now gets all that the predecessor sent this way, is told to `unsplice`.
//    It takes over the server's arc, and holds what it has for its new predecessor.
// 4. The predecessor, which now gets all that the successor sent this way, is told to `resume`.
//    The gateways are told to send no more requests.
// 5. The successor, which now gets the last of those requests, is told to `resume`.
// 6. The registry is told that the server is `gone`.
part of server

// The steps above, and then the end.
type Stage = draining | bypassing | unsplicing | telling_gateways | resuming | signing_off | gone

type Leave { gateways: Size, stage: Stage = :draining, replies_due: Size = 0 }

// Messages for a new neighbor, which mustn't overtake those that went by way of the old one.
type Hold { neighbor: ServerId, messages: List<ToServer> = [] }

// Returns true if the server has no slot in use, and holds no room or request.
pub fn Server.is_empty(self) -> Bool {
  @slots.load() == 0 and @parked.is_empty() and @backlog is none and @hold is none
}

fn Server.is_out_of_circle(self) -> Bool {
  @leave is some(leave) and leave.stage is not :draining | :bypassing
}

fn Server.drain(edit self, gateways: Size, edit out: Output) {
  claim every item: Item { balances(old @account(out, item), 0, @account(out, item)) }
  claim @slots.ceiling == 0 and @slots.load() == 0

  @leave = Leave { gateways }
  out.events.push(:leaving(:draining(@slots.hosted.size)))
  @adopt_ceiling(0, edit out)
}

fn Server.count_reply(edit self) {
  edit leave = @leave else panic("only a server that's leaving gets replies")
  leave.replies_due -= 1
}

// Takes the next step, unless the server is still waiting.
fn Server.go_on_leaving(edit self, edit out: Output) {
  claim every item: Item { balances(old @account(out, item), 0, @account(out, item)) }
  claim identical(@backlog, old @backlog) and @slots.ceiling == old @slots.ceiling
  claim if old @parked.is_empty() { @parked.is_empty() and identical(@slots, old @slots) }
  claim keeps_answers(old out, out)

  leave = @leave else return
  if leave.replies_due > 0 { return }

  match leave.stage {
    // Any room that's recalled and isn't promised is one that the server asked for itself.
    :draining => if @recalled.size == @promised.size {
      out.tell(@predecessor, :bypass(@successor))
      @enter(:bypassing)
    }
    :bypassing => {
      // The laps that ended here now end at the predecessor, which expects these rooms unasked.
      // Any step would do: a parked room has no host, so no pull is counted and no recall is sent.
      for id in @parked.keys() { @answer_recall(id, 1, edit out) }
      out.tell(@successor, :unsplice(@predecessor))
      @enter(:unsplicing)
    }
    :unsplicing => {
      out.tell(@predecessor, :resume(@id))
      for gateway in 0..leave.gateways { out.messages.push(:to_gateway(gateway, :left(@id))) }
      @enter(:telling_gateways, replies_due: 1 + leave.gateways)
    }
    :telling_gateways => {
      out.tell(@successor, :resume(@id))
      @enter(:resuming)
    }
    :resuming => {
      out.messages.push(:to_registry(:gone(@id)))
      @enter(:signing_off)
    }
    :signing_off => {
      out.events.push(:leaving(:gone))
      @enter(:gone, replies_due: 0)
    }
    :gone => panic("a server that has left gets no message")
  }
}

fn Server.enter(edit self, stage: Stage, replies_due: Size = 1) {
  edit leave = @leave else panic("the server is leaving")
  leave.stage = stage
  leave.replies_due = replies_due
}

// The rest is what the two neighbors do. They're the same server if only one stays.

fn Server.bypass(edit self, successor: ServerId, edit out: Output) {
  out.tell(replace(edit @successor, successor), :done)
  if @hold is none { @hold = Hold { neighbor: successor } }
}

fn Server.unsplice(edit self, predecessor: ServerId, edit out: Output) {
  out.tell(replace(edit @predecessor, predecessor), :done)
  if @hold is none { @hold = Hold { neighbor: predecessor } }
}

fn Server.resume(edit self, leaver: ServerId, edit out: Output) {
  claim every item: Item { balances(old @account(out, item), 0, @account(out, item)) }

  out.tell(leaver, :done)
  Hold { neighbor, messages } = @hold.take() else return
  spec held = messages
  for index, message in take messages {
    invariant every item: Item {
      balances(old @account(out, item), -copies_queued(held[index..], item), @account(out, item))
    }

    out.tell(neighbor, message)
  }
}

// Takes the messages for the new neighbor out of those that are about to be sent.
fn Server.withhold(edit self, edit out: Output) {
  claim every item: Item { balances(old @account(out, item), 0, @account(out, item)) }
  claim identical(self, Server { ..old self, hold: @hold })
  claim keeps_answers(old out, out)

  if @hold is none { return }
  spec sent = out.messages
  for index, message in replace(edit out.messages, []) {
    invariant identical(self, Server { ..old self, hold: @hold })
    invariant keeps_answers(Output { ..out, messages: sent[..index] }, out)
    invariant every item: Item {
      @account(out, item) == (old self).account(Output { ..out, messages: sent[..index] }, item)
    }

    if edit @hold is some(hold) and message is :to_server(id, body) and id == hold.neighbor {
      hold.messages.push(body)
    } else {
      out.messages.push(message)
    }
  }
}

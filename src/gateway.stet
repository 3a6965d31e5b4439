// The node that users talk to. It sends each request to the room's home, as far as it knows. If it
// hasn't yet heard of a join or a leave, the servers put the request right.
//
// A gateway that takes shortcuts prefers the server that last acknowledged a message for the room.
// It isn't told when the room moves, so the servers put that right too.
import ./protocol { Answer, Output, Request, Search, ToGateway }
import ./ring { Ring, ServerId }
import ./room { RoomId }

pub type Gateway { ring: Ring, shortcuts: Shortcuts? }

// A server that has left stays in `last_hosts`, so that a leave needn't look through every room.
type Shortcuts { last_hosts: Map<RoomId, ServerId> = Map(), gone: Set<ServerId> = Set() }

pub fn Gateway.new(servers: [ServerId], takes_shortcuts: Bool) -> Gateway {
  claim (result.shortcuts is not none) == takes_shortcuts
  claim every room: RoomId { result.remembered(room) is none }

  Gateway { ring: Ring(servers), shortcuts: if takes_shortcuts { Shortcuts {} } else { none } }
}

pub fn Gateway.submit(self, request: Request, edit out: Output) {
  // A message or a close is sent once, to the remembered server if any, which is its first visit.
  claim if request.action is not :open {
    server = @remembered(request.room) else @ring.home(request.room.position)
    out.messages == old out.messages + [:to_server(server, :search(Search { request, visits: 1 }))]
  }

  out.events.push(:submitted(request))
  if request.action is :open {
    out.messages.push(:to_registry(:open(request)))
  } else {
    server = @remembered(request.room) else @ring.home(request.room.position)
    out.tell(server, :search(Search { request }))
  }
}

pub fn Gateway.handle(edit self, message: ToGateway, edit out: Output) {
  // Only these three things change what's remembered for a room.
  claim every room: RoomId {
    @remembered(room) == match message {
      :answer(answer, sender)
        if is_about(answer, room) and answer.outcome is :posted(_) => if @shortcuts is none
            or @knows_has_left(sender) {
              none
            } else {
              some(sender)
            }
      :answer(answer, _) if is_about(answer, room) and answer.outcome is not :opened => none
      :left(server) if (old self).remembered(room) == server => none
      else => (old self).remembered(room)
    }
  }

  claim (@shortcuts is none) == old (@shortcuts is none)

  // A server counts as having left from when it says so, and for good.
  claim every server: ServerId {
    @knows_has_left(server)
      == ((old self).knows_has_left(server)
        or (@shortcuts is not none and message == :left(server)))
  }

  match message {
    :answer(answer, sender) => {
      out.events.push(:answered(answer))
      if edit @shortcuts is some(shortcuts) { shortcuts.learn(answer, sender) }
    }
    :joined(server) => @ring.add(server)
    :left(server) => {
      @ring.remove(server)
      if edit @shortcuts is some(shortcuts) { shortcuts.gone.add(server) }
      out.tell(server, :done)
    }
    :roll_call => out.messages.push(:to_registry(:present))
  }
}

fn Gateway.remembered(self, room: RoomId) -> ServerId? {
  // No shortcut leads to a server that has left, and a gateway that takes none has none.
  claim if result is some(server) { @shortcuts is not none and not @knows_has_left(server) }

  shortcuts = try @shortcuts
  server = try shortcuts.last_hosts.get(room)
  if shortcuts.gone.has(server) { none } else { server }
}

fn Shortcuts.learn(edit self, answer: Answer, sender: ServerId) {
  room = answer.search.request.room
  match answer.outcome {
    :opened => {}
    :posted(_) => @last_hosts[room] = sender
    :closed | :no_such_room => _ = @last_hosts.swap_remove(room)
  }
}

spec fn Gateway.knows_has_left(self, server: ServerId) -> Bool {
  @shortcuts is some(shortcuts) and shortcuts.gone.has(server)
}

spec fn is_about(answer: Answer, room: RoomId) -> Bool { answer.search.request.room == room }

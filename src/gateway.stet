// The node that users talk to. It sends each request to the room's home, as far as it knows. If it
// hasn't yet heard of a join or a leave, the servers put the request right.
//
// A gateway that takes shortcuts prefers the server that last acknowledged a message for the room.
// It isn't told when the room moves, so the servers put that right too.
import ./protocol { Answer, Output, Request, Search, ToGateway }
import ./ring { Ring, ServerId }
import ./room { RoomId }

pub type Gateway { ring: Ring, shortcuts: Shortcuts? }

// A server that has left stays in `last_hosts`, so that a leave needn't look through every room.
type Shortcuts { last_hosts: Map<RoomId, ServerId> = Map(), gone: Set<ServerId> = Set() }

pub fn Gateway.new(servers: [ServerId], takes_shortcuts: Bool) -> Gateway {
  Gateway { ring: Ring(servers), shortcuts: if takes_shortcuts { Shortcuts {} } else { none } }
}

pub fn Gateway.submit(self, request: Request, edit out: Output) {
  out.events.push(:submitted(request))
  if request.action is :open {
    out.messages.push(:to_registry(:open(request)))
  } else {
    server = @remembered(request.room) else @ring.home(request.room.position)
    out.tell(server, :search(Search { request }))
  }
}

pub fn Gateway.handle(edit self, message: ToGateway, edit out: Output) {
  match message {
    :answer(answer, sender) => {
      out.events.push(:answered(answer))
      if edit @shortcuts is some(shortcuts) { shortcuts.learn(answer, sender) }
    }
    :joined(server) => @ring.add(server)
    :left(server) => {
      @ring.remove(server)
      if edit @shortcuts is some(shortcuts) { shortcuts.gone.add(server) }
      out.tell(server, :done)
    }
    :roll_call => out.messages.push(:to_registry(:present))
  }
}

fn Gateway.remembered(self, room: RoomId) -> ServerId? {
  shortcuts = try @shortcuts
  server = try shortcuts.last_hosts.get(room)
  if shortcuts.gone.has(server) { none } else { server }
}

fn Shortcuts.learn(edit self, answer: Answer, sender: ServerId) {
  room = answer.search.request.room
  match answer.outcome {
    :opened => {}
    :posted(_) => @last_hosts[room] = sender
    :closed | :no_such_room => _ = @last_hosts.swap_remove(room)
  }
}

// The node that users talk to. It sends each request to the room's home, as far as it knows. If it
// hasn't yet heard of a join or a leave, the servers put the request right.
import ./protocol { Output, Request, Search, ToGateway }
import ./ring { Ring, ServerId }

pub type Gateway { ring: Ring }

pub fn Gateway.new(servers: [ServerId]) -> Gateway { Gateway { ring: Ring(servers) } }

pub fn Gateway.submit(self, request: Request, edit out: Output) {
  out.events.push(:submitted(request))
  if request.action is :open {
    out.messages.push(:to_registry(:open(request)))
  } else {
    out.tell(@ring.home(request.room.position), :search(Search { request }))
  }
}

pub fn Gateway.handle(edit self, message: ToGateway, edit out: Output) {
  match message {
    :answer(answer) => out.events.push(:answered(answer))
    :joined(server) => @ring.add(server)
    :left(server) => {
      @ring.remove(server)
      out.tell(server, :done)
    }
    :roll_call => out.messages.push(:to_registry(:present))
  }
}

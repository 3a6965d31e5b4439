// A ring of servers with no other nodes, whose messages arrive in the order that they were sent.
import ./protocol { Action, Answer, Event, Message, Output, Request, Search, ToServer }
import ./ring { Ring, ServerId }
import ./room { RoomId }
import ./server { Server }
import ./stats { Stats }

// Server n is at position n, which makes it the home of the rooms at that position.
pub fn at(number: Size) -> ServerId { ServerId { position: u64(number), number } }

pub data Bench {
  servers: Map<ServerId, Server>,
  in_flight: Deque<Message> = Deque(),
  events: List<Event> = [],
  answers: List<Answer> = [],
  stats: Stats = Stats(),
}

pub fn Bench.new(numbers: [Size], ceiling: Size) -> Bench {
  ids = numbers.map(at)
  ring = Ring(ids)
  Bench {
    servers: Map.of(ids, id => (id, Server(id, ring.predecessor(id), ring.successor(id), ceiling))),
  }
}

pub fn Bench.send(edit self, server: Size, take message: ToServer) {
  @in_flight.push_back(:to_server(at(server), message))
}

pub fn Bench.settle(edit self) {
  while @in_flight.pop_front() is some(message) {
    @stats.observe_delivery(message)
    if message is :to_gateway(_, :answer(answer)) {
      @answers.push(answer)
      @stats.observe(:answered(answer))
    }

    if message is :to_server(id, body) {
      var out = Output { node: :server(id) }
      @servers[id].handle(body, edit out)
      for next in out.messages { @in_flight.push_back(next) }
      for event in out.events { @stats.observe(event) }
      @events.extend(out.events)
    }
  }
}

pub fn search_for(room: RoomId, action: Action) -> ToServer {
  :search(Search { request: Request { gateway: 0, room, action } })
}

// Sends a request to the room's home, and lets all that follows from it happen.
pub fn Bench.ask(edit self, room: RoomId, action: Action) {
  @send(Ring(@servers.keys()).home(room.position).number, search_for(room, action))
  @settle()
}

// Starts a server's join, and leaves it to `settle`.
pub fn Bench.join(edit self, number: Size, ceiling: Size) {
  @servers[at(number)] = Server.newcomer(at(number))
  @send(Ring(@servers.keys()).predecessor(at(number)).number, :make_way(at(number)))
  @send(number, :ceiling(ceiling))
}

// The numbers of the rooms that each server hosts, going clockwise.
pub fn Bench.layout(self) -> List<List<Size>> {
  Ring(@servers.keys())
    .servers()
    .map(id => @servers[id].slots.hosted.keys().map(room => room.number).sorted())
}

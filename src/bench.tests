// A ring of servers with no other nodes, whose messages arrive in the order that they were sent.
import ./protocol { Action, Answer, Event, Message, Output, Request, Search, ToServer }
import ./ring { Ring, ServerId }
import ./room { RoomId }
import ./server { Server }
import ./stats { Stats }

// Server n is at position n, which makes it the home of the rooms at that position.
pub fn at(number: Size) -> ServerId { ServerId { position: u64(number), number } }

pub fn room_at(position: u64, number: Size, priority: Size = 1) -> RoomId {
  RoomId { priority, number, position }
}

pub fn request_for(room: RoomId, action: Action) -> Request { Request { gateway: 0, room, action } }

pub fn search_for(room: RoomId, action: Action) -> ToServer {
  :search(Search { request: request_for(room, action) })
}

pub data Bench {
  servers: Map<ServerId, Server>,
  in_flight: Deque<Message> = Deque(),
  events: List<Event> = [],
  answers: List<Answer> = [],
  stats: Stats = Stats(),
  leaver: ServerId? = none,
}

pub fn Bench.new(numbers: [Size], ceiling: Size) -> Bench {
  ids = numbers.map(at)
  ring = Ring(ids)
  Bench {
    servers: Map.of(ids, id => (id, Server(id, ring.predecessor(id), ring.successor(id), ceiling))),
  }
}

pub fn Bench.send(edit self, server: Size, take message: ToServer) {
  @in_flight.push_back(:to_server(at(server), message))
}

pub fn Bench.settle(edit self) {
  while @in_flight.pop_front() is some(message) { @switch_off_if_left(@deliver(message)) }
}

fn Bench.switch_off_if_left(edit self, out: Output) {
  if out.server_that_left() is some(id) {
    _ = @servers.swap_remove(id)
    @leaver = none
  }
}

// The bench stands in for the gateways and the registry.
fn Bench.deliver(edit self, message: Message) -> Output {
  var out = Output { node: message.recipient() }
  if message is :to_gateway(_, :answer(answer, _)) {
    @answers.push(answer)
    out.events.push(:answered(answer))
  }

  if message is :to_registry(:gone(id)) { out.tell(id, :done) }
  if message is :to_server(id, body) { @servers[id].handle(body, edit out) }
  for next in out.messages { @in_flight.push_back(next) }
  @stats.observe_delivery(message)
  for event in out.events { @stats.observe(0s, out.node, event) }
  @events.extend(out.events)
  out
}

fn Bench.submit(edit self, room: RoomId, action: Action) {
  @send(
    Ring(@servers.keys().filter(id => id != @leaver)).home(room.position).number,
    search_for(room, action),
  )
}

// Sends a request to the room's home, and lets all that follows from it happen.
pub fn Bench.ask(edit self, room: RoomId, action: Action) {
  @submit(room, action)
  @settle()
}

// Starts a server's join, and leaves it to `settle`.
pub fn Bench.join(edit self, number: Size, ceiling: Size) {
  @servers[at(number)] = Server.newcomer(at(number))
  @send(Ring(@servers.keys()).predecessor(at(number)).number, :make_way(at(number)))
  @send(number, :ceiling(ceiling))
}

// Starts a server's leave, and leaves it to `settle`.
pub fn Bench.drain(edit self, number: Size) {
  @leaver = at(number)
  @stats.observe(0s, :server(at(number)), :leaving(:asked))
  @send(number, :drain(0))
}

// The numbers of the rooms that each server hosts, going clockwise.
pub fn Bench.layout(self) -> List<List<Size>> {
  Ring(@servers.keys())
    .servers()
    .map(id => @servers[id].slots.hosted.keys().map(room => room.number).sorted())
}

pub type Spot = Int where 1 <= it <= 5
pub type Priority = Int where 1 <= it <= 3
pub type LowCeiling = Int where 0 <= it <= 3
pub type DeliveriesPerChange = Int where 0 <= it <= 6

// A ceiling for a spot that has no server makes one join there.
pub type Change = open(Spot, Priority) | close(which: u8) | ceiling(Spot, LowCeiling) | leave(Spot)

fn Bench.is_joining(self) -> Bool {
  @in_flight.any(
    sent => sent is :to_server(_, :make_way(_) | :splice(_) | :relay(_, _) | :welcome(_))
  )
}

// Makes each change while earlier ones are still under way, on a ring that's mostly too full. After
// each message that a server handles, `watch` gets the server, the message and what came of it.
// As with the registry, a leave overlaps no join or other leave.
pub fn churn(changes: [(Change, DeliveriesPerChange)], watch: fn(Server, ToServer, Output)) {
  var ring = Bench([1, 3, 5], 0), rooms = List<RoomId>()
  for number in [1, 3, 5] { ring.send(number, :ceiling(1)) }
  for number, (change, deliveries) in changes {
    match change {
      :open(spot, priority) => {
        id = RoomId { priority, number, position: u64(spot) }
        rooms.push(id)
        ring.submit(id, :open)
      }
      :close(which) => if not rooms.is_empty() {
        ring.submit(rooms.remove(Int(which) % rooms.size), :close)
      }
      :ceiling(spot, _) if ring.leaver == at(spot) => {}
      :ceiling(spot, ceiling) if ring.servers.has(at(spot)) => ring.send(spot, :ceiling(ceiling))
      :ceiling(spot, ceiling) => if ring.leaver is none { ring.join(spot, ceiling) }
      :leave(spot) => {
        // Most are skipped, or the ring would soon be too small for chains.
        can_spare = ring.servers.size > if number % 10 == 0 { 1 } else { 3 }
        if can_spare
            and ring.servers.has(at(spot))
            and ring.leaver is none
            and not ring.is_joining() {
          ring.drain(spot)
        }
      }
    }

    for _ in 0..deliveries {
      message = ring.in_flight.pop_front() else break
      out = ring.deliver(message)
      if message is :to_server(id, body) { watch(ring.servers[id], body, out) }
      ring.switch_off_if_left(out)
    }
  }
}

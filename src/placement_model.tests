// Compares the servers with the spec's words, as followed by someone who sees the whole circle.
import ./bench { Bench }
import ./room { RoomId }

const circle = 6

type Spot = Int where 0 <= it < circle
type Priority = Int where 1 <= it <= 3
type ModelChange = open(Spot, Priority) | close(which: u8) | raise(Spot) | lower(Spot) | leave(Spot)

// A room has no host if every server is full.
data ModelRoom { number: Size, spot: Spot, priority: Priority, host: Spot? = none }
data Model { ceilings: Map<Spot, Size>, rooms: List<ModelRoom> = [] }

fn distance(from: Spot, to: Spot) -> Int { (to - from).floor_mod(circle) }

fn ModelRoom.id(self) -> RoomId {
  RoomId { priority: @priority, number: @number, position: u64(@spot) }
}

fn ModelRoom.overflowed_past(self, server: Spot) -> Bool {
  host = @host else return true
  distance(@spot, server) < distance(@spot, host)
}

fn Model.rooms_on(self, server: Spot) -> List<ModelRoom> {
  @rooms.filter(room => room.host == server)
}

fn Model.move(edit self, moved: ModelRoom, to: Spot?) {
  for edit room in @rooms {
    if room.number == moved.number { room.host = to }
  }
}

fn Model.place(edit self, room: ModelRoom) {
  with_space = @ceilings.keys().filter(server => @rooms_on(server).size < @ceilings[server])
  @move(room, with_space.min_by(server => distance(room.spot, server)))
}

fn Model.fill_vacancy(edit self, server: Spot) {
  best = @rooms
      .filter(room => room.overflowed_past(server))
      .min_by(room => (room.priority, room.number))
    else return
  @move(best, server)
  if best.host is some(vacated) { @fill_vacancy(vacated) }
}

fn make_change(edit model: Model, edit ring: Bench, number: Size, change: ModelChange) {
  match change {
    :open(spot, priority) => {
      opened = ModelRoom { number, spot, priority }
      model.rooms.push(opened)
      model.place(opened)
      ring.ask(opened.id(), :open)
    }
    :close(which) => {
      if model.rooms.is_empty() { return }
      closed = model.rooms.remove(Int(which) % model.rooms.size)
      if closed.host is some(vacated) { model.fill_vacancy(vacated) }
      ring.ask(closed.id(), :close)
    }
    // Where there's no server yet, one joins with a single slot.
    :raise(server) => {
      if not model.ceilings.has(server) { ring.join(server, ceiling: 0) }
      model.ceilings.get_or_insert(server, 0) += 1
      model.fill_vacancy(server)
      ring.send(server, :ceiling(model.ceilings[server]))
    }
    :lower(server) => {
      if not (model.ceilings.get(server) is some(ceiling) and ceiling > 0) { return }
      model.ceilings[server] -= 1
      ranked = model.rooms_on(server).sorted_by(room => (room.priority, room.number))
      for extra in ranked[min(model.ceilings[server], ranked.size)..] { model.place(extra) }
      ring.send(server, :ceiling(model.ceilings[server]))
    }
    :leave(server) => {
      if model.ceilings.size == 1 or model.ceilings.swap_remove(server) is none { return }
      ranked = model.rooms_on(server).sorted_by(room => (room.priority, room.number))
      for pushed in ranked.reversed() { model.place(pushed) }
      ring.drain(server)
    }
  }
}

test "after each change, every room is where the model has it" (changes: [ModelChange; 75]) {
  var model = Model { ceilings: Map.of_pairs([(2, 2)]) }, ring = Bench([2], 2)
  for number, change in changes {
    make_change(edit model, edit ring, number, change)
    ring.settle()
    expect ring.layout() == model.ceilings.keys()
      .sorted()
      .map(server => model.rooms_on(server).map(room => room.number))
  }
}

// The rules that each chat server follows.
//
// A room travels only between neighbors, and so does all news of it. As links keep their order, a
// server always knows which rooms are beyond it: those that it passed on, and that haven't come
// back or been reported closed. These memories form a trail from each room's home to its host.
import ./protocol { Answer, Outcome, Output, Search, ToServer }
import ./ring { Arc, ServerId }
import ./room { Room, RoomId }
import ./slots { Slots }

pub type Server {
  pub readonly id: ServerId,
  pub readonly slots: Slots,
  predecessor: ServerId,
  successor: ServerId,
  parked: Map<RoomId, Parked> = Map(),
}

// A room that every server refused, as can happen while news of a higher ceiling is delayed. The
// last server of its lap holds it, without serving it, until there's a vacancy somewhere.
type Parked { room: Room, searches: List<Search> = [] }

pub fn Server.new(
  id: ServerId,
  predecessor: ServerId,
  successor: ServerId,
  ceiling: Size,
) -> Server {
  Server { id, slots: Slots(ceiling), predecessor, successor }
}

pub fn Server.handle(edit self, take message: ToServer, edit out: Output) {
  match take message {
    :search(search) => @route(search, edit out)
    :overflow(room) => @place(room, edit out)
    :forget(id) => @forget(id, edit out)
  }
}

fn Server.is_home_of(self, id: RoomId) -> Bool {
  Arc { after: @predecessor.position, through: @id.position }.has(id.position)
}

fn Server.ends_lap_of(self, id: RoomId) -> Bool {
  Arc { after: @id.position, through: @successor.position }.has(id.position)
}

fn Server.has_passed(self, id: RoomId) -> Bool { @slots.waiting.has(id) }

// Follows the room's trail. A search that's off the trail goes back toward the room's home, since
// only the home can tell that there's no such room.
fn Server.route(edit self, search: Search, edit out: Output) {
  id = search.request.room
  onward = Search { ..search, visits: search.visits + 1 }
  if @slots.hosted.has(id) {
    @serve(search, edit out)
  } else if edit @parked.get(id) is some(parked) {
    parked.searches.push(search)
  } else if @has_passed(id) {
    out.tell(@successor, :search(onward))
  } else if not @is_home_of(id) {
    out.tell(@predecessor, :search(onward))
  } else if search.request.action is :open {
    @place(Room(id), edit out)
    answer(search, :opened, edit out)
  } else {
    answer(search, :no_such_room, edit out)
  }
}

fn Server.serve(edit self, search: Search, edit out: Output) {
  id = search.request.room
  match search.request.action {
    :open => panic("a room is opened only once")
    :post(post) => {
      index = @slots.append(id, post)
      out.events.push(:appended(id, post))
      answer(search, :posted(index), edit out)
    }
    :close => {
      @forget(id, edit out)
      out.events.push(:left(id, :closed))
      answer(search, :closed, edit out)
    }
  }
}

fn answer(search: Search, outcome: Outcome, edit out: Output) {
  out.messages.push(:to_gateway(search.request.gateway, :answer(Answer { search, outcome })))
}

fn Server.place(edit self, take room: Room, edit out: Output) {
  id = room.id
  match @slots.admit(room) {
    none => out.events.push(:accepted(@slots.hosted.get(id) else panic("it was just admitted")))
    some(refused) => {
      out.events.push(:passed(id))
      @pass_on(refused, edit out)
    }
  }
}

fn Server.pass_on(edit self, take room: Room, edit out: Output) {
  id = room.id
  if @ends_lap_of(id) {
    @parked[id] = Parked { room }
  } else {
    out.tell(@successor, :overflow(room))
  }
}

// Erases a closed room here, and then along the rest of its trail.
fn Server.forget(edit self, id: RoomId, edit out: Output) {
  _ = @slots.release(id)
  if not @is_home_of(id) { out.tell(@predecessor, :forget(id)) }
}

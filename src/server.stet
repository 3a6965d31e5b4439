// The rules that each chat server follows.
//
// A room travels only between neighbors, and so does all news of it. As links keep their order, a
// server always knows which rooms are beyond it: those that it passed on, and that haven't come
// back or been reported closed. These memories form a trail from each room's home to its host.
part joining, leaving, server_terms

import ./history { PostId }
import ./protocol { Answer, ChainStep, Message, Outcome, Output, Search, ToServer, Welcome }
import ./ring { Arc, ServerId }
import ./room { Room, RoomId }
import ./slots { Evicted, Slots }

pub type Server {
  pub readonly id: ServerId,
  pub readonly slots: Slots,
  predecessor: ServerId,
  successor: ServerId,
  recalled: Set<RoomId> = Set(),  // The successor has been asked for these.
  promised: Set<RoomId> = Set(),  // The predecessor has asked for these, so they need no slot here.
  parked: Map<RoomId, Parked> = Map(),
  backlog: List<ToServer>? = none,  // Until a new server is welcomed, its messages wait here.
  leave: Leave? = none,
  hold: Hold? = none,  // while a neighbor is leaving
}
  claim every id, held in @parked { held.room.id == id }
  claim if @backlog is some(backlog) {
    every message in backlog { message is not :drain(_) }
  }

// A room that every server refused, as can happen while news of a higher ceiling is delayed. The
// last server of its lap holds it, without serving it, until there's a vacancy somewhere.
type Parked { room: Room, searches: List<Search> = [] }

pub fn Server.new(
  id: ServerId,
  predecessor: ServerId,
  successor: ServerId,
  ceiling: Size,
) -> Server {
  claim result.backlog is none and result.slots.ceiling == ceiling

  Server { id, slots: Slots(ceiling), predecessor, successor }
}

// The one way in to a server. Its claims are stated in the terms of server_terms.stet.
pub fn Server.handle(edit self, take message: ToServer, edit out: Output) {
  require @backlog is none or message is not :drain(_)

  // Each room and each acknowledged message is kept or sent on, exactly once and in its place.
  claim every item: Item {
    balances(old @account(out, item), copies_carried(old message, item), @account(out, item))
  }

  // A slot is never left free while a room that overflowed past it is waiting.
  claim @backlog is not none or @has_no_unused_vacancy()

  // A server goes by the last ceiling that it heard, from the moment that it's welcomed.
  claim @last_ceiling() == match old message {
    :ceiling(heard) => heard
    :drain(_) => 0
    else => old @last_ceiling()
  }

  // A new server leaves its slots alone until it's welcomed.
  claim (@backlog is none) == old (@backlog is none or message is :welcome(_))
  claim if @backlog is not none { identical(@slots, old @slots) }

  // A slot that changes hands keeps its step.
  claim if old @step_changing_hands(message) is some(step) {
    newly_kept_slots_have(step, old @slots, @slots)
  }

  // A message that finds its room is acknowledged at once, with no further visit.
  claim if old @acknowledgment_of(message) is some(reply) { out.messages.has(reply) }

  if edit @backlog is some(backlog) and message is not :welcome(_) {
    backlog.push(message)
    return
  }

  vacancy_step = @step_of_slot_freed_by(message)
  @act_on(message, edit out)
  @go_on_leaving(edit out)
  @fill_vacancies(vacancy_step, edit out)
  @withhold(edit out)
}

inline fn Server.act_on(edit self, take message: ToServer, edit out: Output) {
  match take message {
    :search(search) if @is_out_of_circle() => out.tell(@successor, :search(search.onward()))
    :search(search) => @route(search, edit out)
    :overflow(room) => @place(room, edit out)
    :forget(id) => {
      if @slots.hosted.has(id) { panic("a room that closed elsewhere isn't hosted here") }
      @forget(id, edit out)
    }
    :recall(id, step) => @answer_recall(id, step, edit out)
    :hand_back(room) => @take_back(room, edit out)
    :ceiling(ceiling) => @adopt_ceiling(ceiling, edit out)
    :make_way(newcomer) => @make_way(newcomer, edit out)
    :splice(newcomer) => @splice(newcomer, edit out)
    :relay(newcomer, welcome) => out.tell(newcomer, :welcome(welcome))
    :welcome(welcome) => @start_serving(welcome, edit out)
    :roll_call => out.messages.push(:to_registry(:present))
    :drain(gateways) => @drain(gateways, edit out)
    :bypass(successor) => @bypass(successor, edit out)
    :unsplice(predecessor) => @unsplice(predecessor, edit out)
    :resume(leaver) => @resume(leaver, edit out)
    :done => @count_reply()
  }
}

// Follows the room's trail. A search that's off the trail goes back toward the room's home, since
// only the home can tell that there's no such room.
fn Server.route(edit self, search: Search, edit out: Output) {
  claim every item: Item { balances(old @account(out, item), 0, @account(out, item)) }

  // A message that finds its room goes no further, and its acknowledgment names this server.
  claim if search.request.action is :post(_)
      and (old @slots.hosted).get(search.request.room) is some(room) {
    reply = Answer { search, outcome: :posted(room.history.size) }
    out.messages == old out.messages + [:to_gateway(search.request.gateway, :answer(reply, @id))]
  }

  id = search.request.room
  onward = search.onward()
  if @slots.hosted.has(id) {
    @serve(search, edit out)
  } else if edit @parked.get(id) is some(parked) {
    parked.searches.push(search)
  } else if @has_passed(id) {
    out.tell(@successor, :search(onward))
  } else if not @is_home_of(id) {
    out.tell(@predecessor, :search(onward))
  } else if search.request.action is :open {
    @place(Room(id), edit out)
    @answer(search, :opened, edit out)
  } else {
    @answer(search, :no_such_room, edit out)
  }
}

fn Server.route_all(edit self, searches: [Search], edit out: Output) {
  claim every item: Item { balances(old @account(out, item), 0, @account(out, item)) }

  for search in searches { @route(search, edit out) }
}

fn Server.serve(edit self, search: Search, edit out: Output) {
  claim every item: Item { balances(old @account(out, item), 0, @account(out, item)) }

  id = search.request.room
  match search.request.action {
    :open => panic("a room is opened only once")
    :post(post) => {
      index = @slots.append(id, post)
      out.events.push(:appended(id, post))
      @answer(search, :posted(index), edit out)
    }
    :close => {
      @forget(id, edit out)
      out.events.push(:departed(id, :closed))
      out.messages.push(:to_registry(:closed))
      @answer(search, :closed, edit out)
    }
  }
}

fn Server.answer(self, search: Search, outcome: Outcome, edit out: Output) {
  out.messages.push(:to_gateway(search.request.gateway, :answer(Answer { search, outcome }, @id)))
}

fn Server.place(edit self, take room: Room, edit out: Output) {
  claim every item: Item {
    balances(old @account(out, item), copies_in(old room, item), @account(out, item))
  }

  id = room.id

  // allow(slow-guard): the check that the room isn't here already is one lookup in a sorted map.
  match @slots.admit(room) {
    none => out.events.push(:accepted(@slots.hosted.get(id) else panic("it was just admitted")))
    some(refused) => {
      out.events.push(:passed(id))
      @pass_on(refused, edit out)
    }
  }
}

fn Server.pass_on(edit self, take room: Room, edit out: Output) {
  claim every item: Item {
    balances(old @account(out, item), copies_in(old room, item), @account(out, item))
  }

  claim if @ends_lap_of(old room.id) {
    @parked.get(old room.id)?.room == old room and out.messages == old out.messages
  } else {
    out.messages == old (out.messages + [:to_server(@successor, :overflow(room))])
  }

  id = room.id
  if @ends_lap_of(id) {
    if @parked.put(id, Parked { room }) is not none { panic("a room is in one place at a time") }
  } else {
    out.tell(@successor, :overflow(room))
  }
}

fn Server.release(edit self, id: RoomId, edit out: Output) -> Room? {
  if @slots.kept.has(id) { out.events.push(:slot_given_up(id)) }
  @slots.release(id)
}

// Erases a closed room here, and then along the rest of its trail.
fn Server.forget(edit self, id: RoomId, edit out: Output) {
  _ = @release(id, edit out)
  _ = @recalled.swap_remove(id)
  _ = @promised.swap_remove(id)
  if not @is_home_of(id) { out.tell(@predecessor, :forget(id)) }
}

// Keeps each free slot for the best room that's waiting, and asks for that room. The first slot
// belongs to `first_step` of a chain.
inline fn Server.fill_vacancies(edit self, first_step: ChainStep, edit out: Output) {
  claim every item: Item { balances(old @account(out, item), 0, @account(out, item)) }
  claim @has_no_unused_vacancy() and keeps_answers(old out, out)
  claim identical(@backlog, old @backlog) and @slots.ceiling == old @slots.ceiling

  spec has_one_vacancy = old (@parked.is_empty() and @slots.load() + 1 == @slots.ceiling)
  claim if has_one_vacancy { newly_kept_slots_have(first_step, old @slots, @slots) }
  claim if old @has_no_unused_vacancy() { identical(@slots.kept, old @slots.kept) }

  var step = first_step
  while @slots.keep_vacancy(step) is some(id) {
    invariant if has_one_vacancy {
      @parked.is_empty()
        and newly_kept_slots_have(first_step, old @slots, @slots)
        and (@has_no_unused_vacancy()
          or (step == first_step and @slots.load() + 1 == @slots.ceiling))
    }

    out.events.push(:slot_kept(id))
    @recall(id, step, edit out)

    // Any further vacancy is from a higher ceiling, or from a parked room that closed on arrival.
    step = 1
  }
}

// A pull frees a slot for the next step of its chain, and a slot that was only kept keeps its step.
// Any other slot starts a chain.
inline fn Server.step_of_slot_freed_by(self, message: ToServer) -> ChainStep {
  match message {
    :recall(id, step) if @slots.hosted.has(id) => step + 1
    :recall(id, _) | :forget(id) => @slots.kept.get(id) else 1
    else => 1
  }
}

// Asks for a room that's beyond this server. It's asked for only once, so it comes back only once.
// One that's beyond the end of its lap is with a server that's leaving, and comes back unasked.
fn Server.recall(edit self, id: RoomId, step: ChainStep, edit out: Output) {
  claim every item: Item { balances(old @account(out, item), 0, @account(out, item)) }
  claim if old @parked.is_empty() { @parked.is_empty() and identical(@slots, old @slots) }
  claim keeps_answers(old out, out)

  if @parked.swap_remove(id) is some(parked) {
    @take_back(parked.room, edit out)
    @route_all(parked.searches, edit out)
  } else if @recalled.add(id) and not @ends_lap_of(id) {
    out.tell(@successor, :recall(id, step))
  }
}

// Answers a recall. If the room is unknown, it has closed, and that news is already on its way.
fn Server.answer_recall(edit self, id: RoomId, step: ChainStep, edit out: Output) {
  claim every item: Item { balances(old @account(out, item), 0, @account(out, item)) }
  claim if (old @slots.hosted).get(id) is some(room) {
    out.messages == old out.messages + [:to_server(@predecessor, :hand_back(room))]
  }

  // A slot that was kept for the room becomes a vacancy, and the other slots stay as they were.
  claim if old (@parked.is_empty() and @slots.kept.has(id) and not @slots.hosted.has(id)) {
    @parked.is_empty()
      and slots.changes_only(old @slots, @slots, id)
      and not @slots.kept.has(id)
      and @slots.load() == old @slots.load() - 1
      and @slots.waiting.size <= old @slots.waiting.size
  }

  is_beyond = @has_passed(id)
  if @release(id, edit out) is some(room) {
    out.events.push(:departed(id, :recalled(step)))
    out.tell(@predecessor, :hand_back(room))
  } else if is_beyond {
    @promised.add(id)
    @recall(id, step, edit out)
  }
}

// If the ceiling fell while the room was on its way, its slot may be gone, and it overflows again.
fn Server.take_back(edit self, take room: Room, edit out: Output) {
  claim every item: Item {
    balances(old @account(out, item), copies_in(old room, item), @account(out, item))
  }

  claim if old @promised.has(room.id) {
    out.messages == old (out.messages + [:to_server(@predecessor, :hand_back(room))])
  }

  _ = @recalled.swap_remove(room.id)
  if @promised.swap_remove(room.id) {
    out.tell(@predecessor, :hand_back(room))
  } else {
    @place(room, edit out)
  }
}

fn Server.adopt_ceiling(edit self, ceiling: Size, edit out: Output) {
  claim every item: Item { balances(old @account(out, item), 0, @account(out, item)) }
  claim @slots.ceiling == ceiling

  out.events.push(:new_ceiling(ceiling))
  while @slots.load() > ceiling {
    Evicted { id, room: hosted } = @slots.evict()
    match take hosted {
      none => out.events.push(:slot_given_up(id))
      some(room) => {
        out.events.push(:departed(id, :evicted))
        @pass_on(room, edit out)
      }
    }
  }

  @slots.set_ceiling(ceiling)
}

// Returns true if the server has joined, and has no part in a move or a leave that's under way.
pub fn Server.is_idle(self) -> Bool {
  @backlog is none
    and @slots.kept.is_empty()
    and @recalled.is_empty()
    and @promised.is_empty()
    and @parked.is_empty()
    and @leave is none
    and @hold is none
}

fn Server.is_home_of(self, id: RoomId) -> Bool {
  Arc { after: @predecessor.position, through: @id.position }.has(id.position)
}

fn Server.ends_lap_of(self, id: RoomId) -> Bool {
  Arc { after: @id.position, through: @successor.position }.has(id.position)
}

fn Server.has_passed(self, id: RoomId) -> Bool {
  @slots.waiting.has(id) or @slots.kept.has(id) or @promised.has(id)
}

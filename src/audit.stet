// Checks the rules that no one node can see, by watching all of them.
part leave_audit, slot_audit

import sorted { SortedSet }
import ./ceiling { Slack }
import ./history { History, PostId }
import ./protocol { Answer, Event, Milestone, Node, Output, Request }
import ./ring { Ring, ServerId }
import ./room { RoomId }
import ./server { Server }
import ./slots { Slots }

pub type Violation = room(RoomId, RoomProblem) | server(ServerId, ServerProblem)

pub table RoomProblem | words: Str {
  two_hosts           | "was accepted while it had a host, or after it closed"
  wrong_host          | "was served by a server that wasn't its host"
  lost                | "is open, but no server hosts it"
  history_changed     | "had its messages changed"
  wrong_answer        | "had a request answered wrongly"
  extra_answer        | "had a request answered twice"
  no_answer           | "had a request that was never answered"
  broken_trail        | "isn't remembered by a server that it passed"
  not_pulled_home     | "is beyond a server that has space"
  passed_over         | "saw a vacancy that it overflowed past go to a lower-priority room"
  turned_away         | "was refused a slot, or lost one, for no reason"
}

pub table ServerProblem | words: Str {
  over_ceiling          | "went beyond its ceiling"
  overloaded            | "has more than its share of the rooms"
  unfinished            | "was left in the middle of a move, a join or a leave"
  stale_room            | "keeps or remembers a room that it shouldn't"
  unasked               | "started to drain without being asked"
  last_to_serve         | "started to drain while no other server was ready to serve"
  not_drained           | "had a slot while it drained, or left with a room or a request"
  still_needed          | "had a message on its way as it left, or later"
}

pub Violation is Shown {
  fn text(self) -> Text {
    match self {
      :room(id, problem) => "{id} {problem.words}"
      :server(id, problem) => "{id} {problem.words}"
    }
  }
}

type Whereabouts = traveling | hosted(Node) | closed

type Record {
  whereabouts: Whereabouts = :traveling,
  transcript: List<PostId> = [],
  checked: Box<History>? = none,  // a long room's history, as it last arrived
  journey: Journey = Journey {},
}
  claim if @checked is some(checked) {
    checked.size <= @transcript.size and checked.posts() == @transcript[..checked.size]
  }

// Returns true if a room has arrived with just the transcript's messages.
fn Record.check_arrival(edit self, history: History) -> Bool {
  claim if result { history.posts() == @transcript }
  claim @transcript == old @transcript

  // A short room is quick to compare, and keeping a copy of each would only cost memory.
  if not history.has_frozen_blocks() { return history.matches(@transcript) }

  // Reading all of a long room at every move would make busy rooms slow. So the record keeps the
  // room's blocks from its last arrival, and `!=` skips those that are still the very same ones.
  var expected = copy (@checked?.value else History())
  for post in @transcript[expected.size..] { expected.push(post) }
  prove expected.posts() == @transcript
  if history != expected { return false }
  @checked = Box.of(history)
  true
}

// It takes it that users write to a room, or close it, only once they've been told that it's open.
pub type Audit {
  ring: Ring,
  ledgers: Map<ServerId, Ledger>,
  rooms: Map<RoomId, Record> = Map(),
  unanswered: Set<Request> = Set(),
  leavers: Map<ServerId, Progress> = Map(),  // every server that has been asked to leave
}

pub fn Audit.new(servers: [ServerId]) -> Audit {
  Audit { ring: Ring(servers), ledgers: Map.of(servers, id => (id, Ledger {})) }
}

pub inline fn Audit.observe(edit self, out: Output) {
  @check_none_is_gone(out)
  if out.events.is_empty() { return }
  for event in out.events { @check_event(out.node, event) }

  // A server has to fit a new ceiling only once it has done all that it does on one message.
  if out.node is :server(server) { @check_load(server) }
}

fn Audit.check_event(edit self, node: Node, event: Event) {
  match event {
    :submitted(request) => {
      @unanswered.add(request)
      if request.action is :open { @rooms[request.room] = Record {} }
    }
    :answered(answer) => @check_answer(answer)
    :new_ceiling(_) | :passed(_) | :slot_kept(_) | :slot_given_up(_) =>
      @check_slot_event(node, event)
    :accepted(room) => {
      edit record = @rooms[room.id]
      if record.whereabouts != :traveling { fail Violation.room(room.id, :two_hosts) }
      if not record.check_arrival(room.history) { fail Violation.room(room.id, :history_changed) }
      record.whereabouts = :hosted(node)
      @check_slot_event(node, event)
    }
    :appended(id, post) => {
      @check_host(id, node)
      @rooms[id].transcript.push(post)
    }
    :departed(id, departure) => {
      @check_host(id, node)
      @rooms[id].whereabouts = if departure is :closed { :closed } else { :traveling }
      @check_slot_event(node, event)
    }
    :leaving(milestone) => @check_milestone(node, milestone)
  }
}

fn Audit.check_host(self, id: RoomId, node: Node) {
  if @rooms[id].whereabouts != :hosted(node) { fail Violation.room(id, :wrong_host) }
}

fn Audit.check_answer(edit self, answer: Answer) {
  request = answer.search.request
  if not @unanswered.swap_remove(request) { fail Violation.room(request.room, :extra_answer) }

  record = @rooms[request.room]
  is_right = match (request.action, answer.outcome) {
    (:open, outcome) => outcome == :opened
    (:post(post), :posted(index)) => record.transcript.get(index) == post
    (:close, :closed) | (_, :no_such_room) => record.whereabouts == :closed
    else => false
  }

  if not is_right { fail Violation.room(request.room, :wrong_answer) }
}

// Checks the servers' own state, once no message is on its way.
pub fn Audit.check_at_rest(self, servers: Map<ServerId, Server>, slack: Slack) {
  if @unanswered.keys().first() is some(request) { fail Violation.room(request.room, :no_answer) }
  @check_all_leavers_are_gone()
  for id, server in servers {
    if not server.is_idle() { fail Violation.server(id, :unfinished) }
  }

  var placement = Placement()
  for id, server in servers { placement[id] = server.slots }
  @check_placement(placement, slack)
}

// Only the servers' slots, so that a test can make up ones that no real server would have.
type Placement = Map<ServerId, read Slots>

fn Audit.check_placement(self, servers: Placement, slack: Slack) {
  ring = Ring(servers.keys())
  var rooms_known = Map.of(servers.keys(), id => (id, 0)), open_rooms = 0
  for id, record in @rooms {
    if record.whereabouts == :closed { continue }
    open_rooms += 1
    for server in checked_trail(id, record, ring, servers) { rooms_known[server] += 1 }
  }

  fair_share = (open_rooms * (100 + Int(slack))).ceil_div(100 * servers.size)
  for id, slots in servers {
    if slots.hosted.size > fair_share { fail Violation.server(id, :overloaded) }
    if slots.hosted.size + slots.waiting.size != rooms_known[id] {
      fail Violation.server(id, :stale_room)
    }
  }
}

// Returns the servers from an open room's home to its host.
fn checked_trail(id: RoomId, record: Record, ring: Ring, servers: Placement) -> List<ServerId> {
  :hosted(:server(host)) = record.whereabouts else fail Violation.room(id, :lost)
  room = servers[host].hosted.get(id) else fail Violation.room(id, :lost)
  if not room.history.matches(record.transcript) { fail Violation.room(id, :history_changed) }

  var trail = List<ServerId>(), next = ring.home(id.position)
  while next != host {
    slots = servers[next]
    if not slots.waiting.has(id) { fail Violation.room(id, :broken_trail) }
    if slots.hosted.size < slots.ceiling { fail Violation.room(id, :not_pulled_home) }
    trail.push(next)
    next = ring.successor(next)
  }

  trail + [host]
}

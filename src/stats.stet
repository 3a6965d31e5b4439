// Counts searches, moves and drains, for the report.
import ./protocol { Answer, Event, Message, Milestone, Node }
import ./ring { ServerId }
import ./room { RoomId }

// How often each length occurred. `counts[0]` is for length 1, and the last count isn't zero.
pub type Histogram { pub readonly counts: List<Size> = [] }

fn Histogram.add(edit self, length: Size) {
  require length >= 1

  @counts.grow_to(length, 0)
  @counts[length - 1] += 1
}

pub fn Histogram.total(self) -> Size { @counts.sum() }

// Counts the lengths from `low` to `high`, including both.
pub fn Histogram.between(self, low: Size, high: Size) -> Size {
  @counts.first_items(high).sum() - @counts.first_items(low - 1).sum()
}

pub fn Histogram.longest(self) -> Size { @counts.size }

pub fn Histogram.mean(self) -> F64? {
  if @counts.is_empty() { return none }
  var sum = 0
  for index, count in @counts { sum += (index + 1) * count }
  F64(sum) / F64(@total())
}

// `rooms` is how many the server hosted as it started to drain.
pub data Drain { asked_at: Duration, rooms: Size = 0, left_at: Duration? = none }

// A search's length is the number of its visits to servers. A move is counted as a room leaves.
pub type Stats {
  pub readonly placements: Histogram = Histogram {},
  pub readonly lookups: Histogram = Histogram {},
  pub readonly pulls: Histogram = Histogram {},  // by their step in a chain
  pub readonly evictions: Size = 0,
  pub readonly acknowledged_posts: Size = 0,
  pub readonly refused_posts: Size = 0,
  pub readonly drains: Map<ServerId, Drain> = Map(),  // in the order that the servers were asked
  unplaced: Map<RoomId, Size> = Map(),                // new rooms, and their visits so far
}

pub fn Stats.new() -> Stats { Stats {} }

// A new room travels first as a request, and then as a room, which may be handed back if it's
// parked.
pub fn Stats.observe_delivery(edit self, message: Message) {
  :to_server(_, body) = message else return
  if body is :search(search) and search.request.action is :open {
    @unplaced.get_or_insert(search.request.room, 0) += 1
  } else if body is :overflow(room) | :hand_back(room) {
    if edit @unplaced.get(room.id) is some(visits) { visits += 1 }
  }
}

pub inline fn Stats.observe(edit self, now: Duration, node: Node, event: Event) {
  match event {
    :accepted(room) => if @unplaced.swap_remove(room.id) is some(visits) { @placements.add(visits) }
    :answered(answer) => if answer.search.request.action is :post(_) { @count_post(answer) }
    :departed(_, :recalled(step)) => @pulls.add(step)
    :departed(_, :evicted) => @evictions += 1
    :leaving(milestone) => if node is :server(id) { @time_drain(now, id, milestone) }
    :submitted(_) | :departed(_, :closed) | :appended(_, _) => {}
    :new_ceiling(_) | :passed(_) | :slot_kept(_) | :slot_given_up(_) => {}
  }
}

fn Stats.time_drain(edit self, now: Duration, server: ServerId, milestone: Milestone) {
  match milestone {
    :asked => @drains[server] = Drain { asked_at: now }
    :draining(rooms) => @drains[server].rooms = rooms
    :gone => @drains[server].left_at = now
  }
}

fn Stats.count_post(edit self, answer: Answer) {
  @lookups.add(answer.search.visits)
  if answer.outcome is :posted(_) { @acknowledged_posts += 1 } else { @refused_posts += 1 }
}

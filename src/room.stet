// A chat room and its messages.
import ./history { History, PostId }
import ./ring { Position }

// Ids sort by rank, so the least id has the best right to a vacancy. Priority 1 is the highest, and
// rooms are numbered as they open, so the older room wins a tie.
pub data RoomId { priority: Size, number: Size, position: Position }

pub RoomId is Ordered

pub RoomId is Shown {
  fn text(self) -> Text { "room {@number} (priority {@priority})" }
}

pub type Room { pub readonly id: RoomId, pub readonly history: History }

pub fn Room.new(id: RoomId) -> Room { Room { id, history: History() } }

// Returns the message's index in the history.
pub fn Room.append(edit self, post: PostId) -> Size {
  claim @history.posts() == old @history.posts() + [post] and @history.posts()[result] == post
  claim @id == old @id

  @history.push(post)
  @history.size - 1
}

pub proof fn ids_sort_by_priority_and_then_age(a: RoomId, b: RoomId) {
  claim if a.priority < b.priority { a < b }
  claim if a.priority == b.priority and a.number < b.number { a < b }
}

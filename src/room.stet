// A chat room and its messages.
import ./ring { Position }

// Ids sort by rank, so the least id has the best right to a vacancy. Priority 1 is the highest, and
// rooms are numbered as they open, so the older room wins a tie.
pub data RoomId { priority: Size, number: Size, position: Position }

pub RoomId is Ordered

pub RoomId is Shown {
  fn text(self) -> Text { "room {@number} (priority {@priority})" }
}

// A chat message. The simulation needs to tell messages apart, but has no use for their words.
pub type PostId = Size

// `append` is the only way to change a history, so nothing can drop or reorder its messages.
pub type Room { pub readonly id: RoomId, pub readonly history: List<PostId> }

pub fn Room.new(id: RoomId) -> Room { Room { id, history: [] } }

// Returns the message's index in the history.
pub fn Room.append(edit self, post: PostId) -> Size {
  claim @history == old @history + [post] and @history[result] == post
  claim @id == old @id

  @history.push(post)
  @history.size - 1
}

pub proof fn ids_sort_by_priority_and_then_age(a: RoomId, b: RoomId) {
  claim if a.priority < b.priority { a < b }
  claim if a.priority == b.priority and a.number < b.number { a < b }
}

// The lines of --trace, which follow the rooms and leave out the chat.
import ./protocol { Event, Node }

pub fn line(now: Duration, node: Node, event: Event) -> Text? {
  :server(server) = node else return none
  "{now.float_seconds().to_fixed(3).pad_start(8)}s  {server} {try deed(event)}"
}

fn deed(event: Event) -> Text? {
  match event {
    :new_ceiling(ceiling) => "has a ceiling of {ceiling}"
    :passed(id) => "is full, and passes on {id}"
    :slot_kept(id) => "keeps a slot for {id}"
    :slot_given_up(id) => "gives up its slot for {id}"
    :accepted(room) => "accepts {room.id} with {room.history.size.with_noun("message", "messages")}"
    :departed(id, :closed) => "closes {id}"
    :departed(id, :evicted) => "pushes {id} onward"
    :departed(id, :recalled(step)) => "hands back {id}, as step {step} of a chain"
    :leaving(:draining(_)) => "starts to drain"
    :leaving(:gone) => "leaves"
    :submitted(_) | :answered(_) | :appended(_, _) | :leaving(:asked) => none
  }
}

// Compares the steps of chains with those of someone who labels every slot, and follows it around.
import ./bench { Change, DeliveriesPerChange, churn }
import ./protocol { ChainStep, Event, Output, ToServer }
import ./ring { ServerId }
import ./room { RoomId }

// One server's slots, each with the step that it belongs to unless it has a room in it.
data Labels {
  ceiling: Size = 0,
  hosted: Size = 0,
  free: List<ChainStep> = [],
  kept: Map<RoomId, ChainStep> = Map(),
  asked: Map<RoomId, ChainStep> = Map(),     // the last recall of each room that reached the server
  wanted: Set<(RoomId, ChainStep)> = Set(),  // each reason for a recall since the last `resume`
}

fn Labels.take_free(edit self) -> ChainStep { @free.pop() else panic("a slot is free") }

fn Labels.follow(edit self, event: Event) {
  match event {
    :new_ceiling(ceiling) => @ceiling = ceiling
    :slot_kept(id) => @kept[id] = @take_free()
    :slot_given_up(id) => @free.push(@kept.swap_remove(id) else panic("a slot was kept"))
    :accepted(room) => {
      if @kept.swap_remove(room.id) is none { _ = @take_free() }
      @hosted += 1
    }
    :departed(_, departure) => {
      @hosted -= 1
      @free.push(if departure is :recalled(step) { step + 1 } else { 1 })
    }
    :submitted(_) | :answered(_) | :passed(_) | :appended(_, _) | :leaving(_) => {}
  }

  // Slots above the ceiling are gone, and those that a higher ceiling adds belong to step 1.
  vacancies = max(0, @ceiling - @hosted - @kept.size)
  @free.truncate(vacancies)
  @free.grow_to(vacancies, 1)
}

fn Labels.check(edit self, message: ToServer, out: Output) {
  if message is :recall(id, step) { @asked[id] = step }
  for event in out.events {
    if event is :departed(id, :recalled(step)) { expect step == @asked[id] }
    @follow(event)
  }

  // A server asks for a room either to fill a slot of its own, or because it was asked. While a
  // neighbor leaves, the recall is held until `resume`, and has the step that it had when it was
  // made.
  for sent in out.messages {
    :to_server(_, :recall(id, step)) = sent else continue
    if message is :resume(_) {
      expect @wanted.has((id, step))
    } else {
      expect step == (@kept.get(id) else @asked[id])
    }
  }

  if message is :resume(_) { @wanted.clear() }
  if message is :recall(id, step) { @wanted.add((id, step)) }
  for event in out.events {
    if event is :slot_kept(id) and @kept.get(id) is some(step) { @wanted.add((id, step)) }
  }
}

test "each pull has the step of the slot that it was asked for, whoever had that slot before" (
  changes: [(Change, DeliveriesPerChange); 270],
) {
  var labels = Map<ServerId, Labels>()
  churn(changes, (server, message, out) => {
    labels.get_or_insert(server.id, Labels {}).check(message, out)
  })
}

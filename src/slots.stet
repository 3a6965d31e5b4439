// One server's slots: the rooms that it hosts, those that it keeps a slot for, and those that
// overflowed past it. Every decision about who gets a slot is made here.
import sorted { SortedMap }
import ./history { PostId }
import ./protocol { ChainStep }
import ./room { Room, RoomId }

// The three maps are in order of rank. Each slot that's kept has the step that it belongs to.
pub type Slots {
  pub readonly ceiling: Size,
  pub readonly hosted: SortedMap<RoomId, Room> = SortedMap.new(),
  pub readonly kept: SortedMap<RoomId, ChainStep> = SortedMap.new(),
  pub readonly waiting: SortedMap<RoomId, ()> = SortedMap.new(),
}
  claim @hosted.is_valid() and @kept.is_valid() and @waiting.is_valid()
  claim @hosted.size + @kept.size <= @ceiling
  claim every id: RoomId {
    if @hosted.get(id) is some(room) { room.id == id }
  }
  // A room is in at most one of the maps.
  claim every id: RoomId {
    not (@hosted.has(id) and @kept.has(id))
      and not (@waiting.has(id) and (@hosted.has(id) or @kept.has(id)))
  }

pub fn Slots.new(ceiling: Size) -> Slots { Slots { ceiling } }

pub fn Slots.load(self) -> Size { @hosted.size + @kept.size }

// Hosts a room that has arrived, or else remembers it as waiting and returns it, to be passed on.
pub fn Slots.admit(edit self, take room: Room) -> Room? {
  require not @hosted.has(room.id)

  // A room gets the slot that was kept for it, or a free one that no room is waiting for.
  claim (result is none) == old (@kept.has(room.id) or (@load() < @ceiling and @waiting.size == 0))
  claim match result {
    none => @hosted.get(old room.id) == old room
    some(refused) => refused == old room and @waiting.has(refused.id)
  }

  claim changes_only(old self, self, old room.id)

  id = room.id
  was_expected = @kept.remove(id) is not none
  if was_expected or (@load() < @ceiling and @waiting.is_empty()) {
    _ = @hosted.put(id, room)
    return none
  }

  _ = @waiting.put(id, ())
  room
}

// Records a room that overflowed past this server's position before the server joined.
pub fn Slots.remember(edit self, id: RoomId) {
  require @load() == 0
  claim @waiting.has(id) and identical(@hosted, old @hosted)
  claim changes_only(old self, self, id)

  _ = @waiting.put(id, ())
}

// If there's a vacancy and a room that waits for it, keeps the slot for that room.
pub fn Slots.keep_vacancy(edit self, step: ChainStep) -> RoomId? {
  claim (result is none) == old (@load() == @ceiling or @waiting.size == 0)
  claim if result is some(chosen) {
    (old @waiting).has(chosen)
      and @kept.get(chosen) == step
      and changes_only(old self, self, chosen)
  }

  claim if result is some(chosen) {
    every other: RoomId {
      if (old @waiting).has(other) { chosen <= other }
    }
  }

  claim if result is some(chosen) { not @waiting.has(chosen) and @load() == old @load() + 1 }
  claim identical(@hosted, old @hosted) and @ceiling == old @ceiling

  if @load() == @ceiling { return none }
  chosen = (try @waiting.pop_first()).key
  _ = @kept.put(chosen, step)
  chosen
}

// Drops every trace of a room, and returns it if it was hosted here.
pub fn Slots.release(edit self, id: RoomId) -> Room? {
  claim result == (old @hosted).get(id)
  claim not (@hosted.has(id) or @kept.has(id) or @waiting.has(id))
  claim changes_only(old self, self, id)

  _ = @waiting.remove(id)
  _ = @kept.remove(id)
  @hosted.remove(id)
}

// A room that lost its slot. `room` is none if it was still on its way in.
pub data Evicted { id: RoomId, room: Room? }

// Takes the slot of the lowest-ranked room that has one. That room then waits like any other.
pub fn Slots.evict(edit self) -> Evicted {
  require @load() > 0
  claim @load() == old @load() - 1 and @waiting.has(result.id)
  claim every other: RoomId {
    if (old @hosted).has(other) or (old @kept).has(other) { other <= result.id }
  }

  claim match result.room {
    some(room) => (old @hosted).get(result.id) == room and not @hosted.has(result.id)
    none => identical(@hosted, old @hosted)
  }

  claim changes_only(old self, self, result.id)

  last_hosted = @hosted.last()?.key
  last_kept = @kept.last()?.key
  evicted = match (last_hosted, last_kept) {
    (some(id), some(rival)) if id > rival => Evicted { id, room: @hosted.remove(id) }
    (some(id), none) => Evicted { id, room: @hosted.remove(id) }
    (_, some(id)) => {
      _ = @kept.remove(id)
      Evicted { id, room: none }
    }
    (none, none) => panic("a server with a load has a room")
  }

  _ = @waiting.put(evicted.id, ())
  evicted
}

pub fn Slots.set_ceiling(edit self, ceiling: Size) {
  proved require @load() <= ceiling
  claim identical(self, Slots { ..old self, ceiling })

  @ceiling = ceiling
}

// Adds a message to a hosted room, and returns its index there.
pub fn Slots.append(edit self, id: RoomId, post: PostId) -> Size {
  claim (old @hosted).get(id) is some(before)
    and @hosted.get(id) is some(after)
    and after.history.posts() == before.history.posts() + [post]
    and result == before.history.size
  claim changes_only(old self, self, id)

  edit room = @hosted.get(id) else panic("only a room's host adds to it")
  room.append(post)
}

// The ceiling and every other room are as they were.
pub spec fn changes_only(before: Slots, after: Slots, id: RoomId) -> Bool {
  if after.ceiling != before.ceiling { return false }
  every other: RoomId {
    if other != id {
      after.hosted.get(other) == before.hosted.get(other)
        and after.kept.get(other) == before.kept.get(other)
        and after.waiting.has(other) == before.waiting.has(other)
    }
  }
}

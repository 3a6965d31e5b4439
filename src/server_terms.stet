// The terms that a server's claims are stated in. None of this runs.
part of server

spec fn Server.has_no_unused_vacancy(self) -> Bool {
  @slots.hosted.size + @slots.kept.size == @slots.ceiling or @slots.waiting.size == 0
}

// The step of the slot that's kept for a room, if the message says that the room won't be coming.
// A server with a parked room is left out, since that room could take the slot and then close.
spec fn Server.step_changing_hands(self, message: ToServer) -> ChainStep? {
  :forget(id) | :recall(id, _) = message else return none
  if @slots.hosted.has(id) or not @parked.is_empty() or not @has_no_unused_vacancy() { return none }
  @slots.kept.get(id)
}

spec fn Server.acknowledgment_of(self, message: ToServer) -> Message? {
  :search(search) = message else return none
  room = try @slots.hosted.get(search.request.room)
  if search.request.action is not :post(_) or @backlog is not none or @is_out_of_circle() {
    return none
  }

  :to_gateway(
    search.request.gateway,
    :answer(Answer { search, outcome: :posted(room.history.size) }, @id),
  )
}

spec fn keeps_answers(before: Output, after: Output) -> Bool {
  every sent in before.messages {
    if sent is :to_gateway(_, _) { after.messages.has(sent) }
  }
}

spec fn newly_kept_slots_have(step: ChainStep, before: Slots, after: Slots) -> Bool {
  every id: RoomId {
    if after.kept.has(id) and not before.kept.has(id) { after.kept.get(id) == step }
  }
}

// The ceiling that limits the slots, or for a new server, the one that its backlog will give it.
spec fn Server.last_ceiling(self) -> Int {
  if @backlog is some(backlog) {
    last_ceiling_in(backlog) else @slots.ceiling
  } else {
    @slots.ceiling
  }
}

spec fn last_ceiling_in(messages: [ToServer]) -> Size? {
  latest = try messages.last()
  if latest is :ceiling(ceiling) { ceiling } else { last_ceiling_in(messages[..messages.size - 1]) }
}

// The rest is for the claim that a server never drops, repeats or reorders what's in its care.

// A room, or one message at its place in a room.
type Item = room(RoomId) | post(RoomId, index: Size, PostId)

// `copies` counts an item wherever the server keeps it or has sent it. Acknowledging an open or a
// post counts against that, since the server then owes a copy.
spec data Account { copies: Int, closes: Int }

// No copy appears from nowhere, and one goes missing only if its room's close is acknowledged.
spec fn balances(before: Account, given: Int, after: Account) -> Bool {
  0 <= before.copies + given - after.copies <= after.closes - before.closes
}

spec fn Server.account(self, out: Output, item: Item) -> Account {
  Account {
    copies: @copies_at_server(item)
      + copies_sent(out.messages, item)
      - acknowledgments(out.messages, item),
    closes: closes(out.messages, room_of(item)),
  }
}

spec fn room_of(item: Item) -> RoomId {
  match item {
    :room(id) | :post(id, _, _) => id
  }
}

spec fn copies_in(room: Room?, item: Item) -> Int {
  held = room else return 0
  is_there = match item {
    :room(id) => held.id == id
    :post(id, index, post) => held.id == id and held.history.posts().get(index) == post
  }

  if is_there { 1 } else { 0 }
}

spec fn copies_carried(message: ToServer, item: Item) -> Int {
  if message is :overflow(room) | :hand_back(room) { copies_in(room, item) } else { 0 }
}

spec fn Server.copies_at_server(self, item: Item) -> Int {
  id = room_of(item)
  backlogged = if @backlog is some(backlog) { copies_queued(backlog, item) } else { 0 }
  held = if @hold is some(hold) { copies_queued(hold.messages, item) } else { 0 }

  copies_in(@slots.hosted.get(id), item)
    + copies_in(@parked.get(id)?.room, item)
    + backlogged
    + held
}

spec fn copies_queued(backlog: [ToServer], item: Item) -> Int {
  backlog.sum(message => copies_carried(message, item))
}

spec fn copies_sent(messages: [Message], item: Item) -> Int {
  messages.sum(message => if message is :to_server(_, body) {
    copies_carried(body, item)
  } else {
    0
  })
}

spec fn acknowledgments(messages: [Message], item: Item) -> Int {
  messages.count(
    message => message is :to_gateway(_, :answer(reply, _)) and acknowledges(reply, item)
  )
}

spec fn acknowledges(reply: Answer, item: Item) -> Bool {
  request = reply.search.request
  match item {
    :room(id) => request.room == id and reply.outcome is :opened
    :post(id, index, post) =>
      request.room == id and request.action == :post(post) and reply.outcome == :posted(index)
  }
}

spec fn closes(messages: [Message], id: RoomId) -> Int {
  messages.count(
    message => message is :to_gateway(_, :answer(reply, _))
      and reply.outcome is :closed
      and reply.search.request.action is :close
      and reply.search.request.room == id
  )
}

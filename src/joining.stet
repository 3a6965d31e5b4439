// How a new server comes between two neighbors, without disturbing the order of their messages.
//
// 1. The predecessor is told to `make_way`. Its last message to its old successor is `splice`.
// 2. The successor, which now has all that the predecessor sent, lists the rooms that overflowed
//    past the new position. That list is its last message to its old predecessor.
// 3. The predecessor, which now has all that the successor sent, relays the list as a `welcome`.
// 4. The new server, which has only been keeping its messages, starts to handle them.
part of server

pub fn Server.newcomer(id: ServerId) -> Server {
  claim result.slots.ceiling == 0 and result.last_ceiling() == 0

  Server { id, slots: Slots(0), predecessor: id, successor: id, backlog: [] }
}

fn Server.make_way(edit self, newcomer: ServerId, edit out: Output) {
  claim every item: Item { balances(old @account(out, item), 0, @account(out, item)) }

  out.tell(@successor, :splice(newcomer))
  @successor = newcomer

  // A parked room's lap may now have one more server in it.
  unparked = replace(edit @parked, Map())
  for _, parked in unparked {
    invariant every item: Item {
      balances(
        old @account(out, item),
        -copies_in(_rest.get(room_of(item))?.room, item),
        @account(out, item),
      )
    }

    @pass_on(parked.room, edit out)
    @route_all(parked.searches, edit out)
  }
}

fn Server.splice(edit self, newcomer: ServerId, edit out: Output) {
  predecessor = replace(edit @predecessor, newcomer)
  known = @slots.hosted.keys() + @slots.kept.keys() + @slots.waiting.keys()
  welcome = Welcome {
    predecessor,
    successor: @id,
    waiting: known.filter(id => not @is_home_of(id)),
    promised: @promised.keys(),
  }

  out.tell(predecessor, :relay(newcomer, welcome))
}

fn Server.start_serving(edit self, welcome: Welcome, edit out: Output) {
  claim every item: Item { balances(old @account(out, item), 0, @account(out, item)) }
  claim @backlog is none and @slots.ceiling == old @last_ceiling()

  backlog = @backlog.take() else panic("a server is welcomed only once")
  @predecessor = welcome.predecessor
  @successor = welcome.successor
  @promised = Set.of(welcome.promised)
  @recalled = Set.of(welcome.promised)
  for id in welcome.waiting { @slots.remember(id) }

  // The server has no slots until it has seen its whole backlog. Otherwise they would go to the
  // rooms that came first, and not to those with the highest priority.
  var ceiling: Size? = none
  spec heard = backlog
  for index, message in take backlog {
    invariant @backlog is none and ceiling == last_ceiling_in(heard[..index])
    invariant @slots.ceiling == old @slots.ceiling
    invariant every item: Item {
      balances(old @account(out, item), -copies_queued(heard[index..], item), @account(out, item))
    }

    if message is :ceiling(latest) { ceiling = latest } else { @handle(message, edit out) }
  }

  if ceiling is some(latest) { @adopt_ceiling(latest, edit out) }
}

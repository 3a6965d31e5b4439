// The node that counts the open rooms, lets servers join and leave, and announces the ceilings. It
// doesn't know where any room is, and chat messages don't pass through it.
import ./ceiling { Deal, Slack }
import ./protocol { Output, Search, ToRegistry }
import ./ring { Ring, ServerId }

pub type Registry {
  ring: Ring,
  seats: Deque<ServerId>,  // in the order that the servers joined
  gateways: Size,
  slack: Slack,
  open_rooms: Size = 0,
  announced: Deal = Deal { slots: 0, servers: 0 },
  newcomers: Size = 0,               // The last this many seats were taken since a roll call.
  leavers: Heap<ServerId> = Heap(),  // These are waiting for their turns.
  turn: Turn? = none,
}

// A server that leaves has the circle to itself. Its turn begins with a roll call, whose answers
// show that the earlier joins have finished, and that the gateways have heard of them. Later joins
// wait until it's gone.
type Turn { leaver: ServerId, absent: Size, joiners: List<ServerId> = [] }

pub fn Registry.new(servers: [ServerId], gateways: Size, slack: Slack) -> Registry {
  Registry { ring: Ring(servers), seats: Deque.of(copy servers), gateways, slack }
}

pub fn Registry.handle(edit self, message: ToRegistry, edit out: Output) {
  match message {
    :open(request) => {
      // The ceilings go first, so that the room's home has its own by the time the room arrives.
      @open_rooms += 1
      @announce_ceilings(edit out)
      out.tell(@ring.home(request.room.position), :search(Search { request }))
    }
    :closed => {
      @open_rooms -= 1
      @announce_ceilings(edit out)
    }
    :join(server) => if edit @turn is some(turn) {
      turn.joiners.push(server)
    } else {
      @admit(server, edit out)
    }
    :leave(server) => @leavers.push(server, leaves_before)
    :present => {
      edit turn = @turn else panic("a roll is called only in a turn")
      turn.absent -= 1
      if turn.absent == 0 { @drain(turn.leaver, edit out) }
    }
    :gone(server) => {
      turn = @turn.take() else panic("a server leaves only in its turn")
      out.tell(server, :done)
      for joiner in turn.joiners { @admit(joiner, edit out) }
    }
  }

  if @turn is none and @seats.size > 1 and @leavers.pop(leaves_before) is some(leaver) {
    @begin_turn(leaver, edit out)
  }
}

fn leaves_before(a: ServerId, b: ServerId) -> Bool { a.number < b.number }

fn Registry.admit(edit self, server: ServerId, edit out: Output) {
  @ring.add(server)
  @seats.push_back(server)
  @newcomers += 1
  out.tell(@ring.predecessor(server), :make_way(server))
  @announce_ceilings(edit out)
  for gateway in 0..@gateways { out.messages.push(:to_gateway(gateway, :joined(server))) }
}

fn Registry.begin_turn(edit self, leaver: ServerId, edit out: Output) {
  if @newcomers == 0 {
    @turn = Turn { leaver, absent: 0 }
    @drain(leaver, edit out)
    return
  }

  for seat in (@seats.size - @newcomers)..@seats.size { out.tell(@seats[seat], :roll_call) }
  for gateway in 0..@gateways { out.messages.push(:to_gateway(gateway, :roll_call)) }
  @turn = Turn { leaver, absent: @newcomers + @gateways }
  @newcomers = 0
}

fn Registry.drain(edit self, leaver: ServerId, edit out: Output) {
  // The oldest servers leave first, so this seat is usually near the front.
  var seat: Size = 0
  while @seats[seat] != leaver { seat += 1 }
  @seats.remove(seat)
  @ring.remove(leaver)
  @announce_ceilings(edit out, vacated: seat)
  out.tell(leaver, :drain(@gateways))
}

fn Registry.announce_ceilings(edit self, edit out: Output, vacated: Size? = none) {
  claim @announced == Deal { slots: ceiling.total_slots(@open_rooms, @slack), servers: @seats.size }

  // Each server whose ceiling has changed is told its new one.
  claim every seat, server in @seats {
    @announced.ceiling(seat) == (old @announced).ceiling(ceiling.former_seat(seat, vacated))
      or out.messages.has(:to_server(server, :ceiling(@announced.ceiling(seat))))
  }

  deal = Deal { slots: ceiling.total_slots(@open_rooms, @slack), servers: @seats.size }
  changed = deal.changes_since(@announced, vacated)
  for index, seat in changed {
    invariant every told in changed[..index] {
      out.messages.has(:to_server(@seats[told], :ceiling(deal.ceiling(told))))
    }

    out.tell(@seats[seat], :ceiling(deal.ceiling(seat)))
  }

  @announced = deal
}

// The node that counts the open rooms, admits new servers and announces the ceilings. It doesn't
// know where any room is, and chat messages don't pass through it.
import ./ceiling { Deal, Slack }
import ./protocol { Output, Search, ToRegistry }
import ./ring { Ring, ServerId }

pub type Registry {
  ring: Ring,
  seats: List<ServerId>,  // in the order that the servers joined
  gateways: Size,
  slack: Slack,
  open_rooms: Size = 0,
  announced: Deal = Deal { slots: 0, servers: 0 },
}

pub fn Registry.new(servers: [ServerId], gateways: Size, slack: Slack) -> Registry {
  Registry { ring: Ring(servers), seats: copy servers, gateways, slack }
}

pub fn Registry.handle(edit self, message: ToRegistry, edit out: Output) {
  match message {
    :open(request) => {
      // The ceilings go first, so that the room's home has its own by the time the room arrives.
      @open_rooms += 1
      @announce_ceilings(edit out)
      out.tell(@ring.home(request.room.position), :search(Search { request }))
    }
    :closed => {
      @open_rooms -= 1
      @announce_ceilings(edit out)
    }
    :join(server) => {
      @ring.add(server)
      @seats.push(server)
      out.tell(@ring.predecessor(server), :make_way(server))
      @announce_ceilings(edit out)
      for gateway in 0..@gateways { out.messages.push(:to_gateway(gateway, :joined(server))) }
    }
    :gone(server) => out.tell(server, :done)
  }
}

fn Registry.announce_ceilings(edit self, edit out: Output) {
  claim @announced == Deal { slots: ceiling.total_slots(@open_rooms, @slack), servers: @seats.size }

  // Each server whose ceiling has changed is told its new one.
  claim every seat, server in @seats {
    @announced.ceiling(seat) == (old @announced).ceiling(seat)
      or out.messages.has(:to_server(server, :ceiling(@announced.ceiling(seat))))
  }

  deal = Deal { slots: ceiling.total_slots(@open_rooms, @slack), servers: @seats.size }
  for seat in deal.changes_since(@announced) {
    out.tell(@seats[seat], :ceiling(deal.ceiling(seat)))
  }

  @announced = deal
}

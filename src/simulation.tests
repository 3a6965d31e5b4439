import ./drawn_steps { insist_on, legal_step }
import ./history { PostId }
import ./protocol { ToGateway, ToServer }
import ./ring { Ring }
import ./stats { Histogram }

// The odds of loss are moderate so that runs are quick. A test below has the worst that are
// allowed.
type Odds = Int where 0 <= it <= 60
type FewServers = Int where 1 <= it <= 6

table Pause | span: Duration {
  instant   | 0s
  brief     | 5ms
  long      | 200ms
}

fn play(setup: Setup, steps: [RunStep], pause: Pause) {
  var simulation = Simulation(setup), open_rooms = 0
  for step in steps {
    // Two rooms open for each that closes, so that the servers fill up.
    if step is :open or open_rooms == 0 {
      simulation.start(:open)
      open_rooms += 1
    }

    insist_on(step, edit simulation)
    if step is :open { open_rooms += 1 }
    if step is :close { open_rooms -= 1 }
    simulation.run_for(pause.span)
  }

  simulation.settle()
  counted = simulation.stats
  expect simulation.cluster.servers.map((_, server) => server.slots.hosted.size).sum() == open_rooms
  expect counted.placements.total() == simulation.rooms_opened
  expect counted.acknowledged_posts + counted.refused_posts == steps.count(step => step is :post)

  leaves = steps.count(step => step is :leave)
  expect simulation.cluster.servers.keys().map(id => id.number).sorted()
    == List.filled_by(simulation.servers_started - leaves, index => leaves + index + 1)
}

test "the rules hold whatever users and the network do" (
  seed: u64,
  servers: FewServers,
  odds: [Odds; 3],
  steps: [RunStep; 75],
  pause: Pause,
) {
  faults = Faults { loss: odds[0], duplicates: odds[1], partitions: odds[2], max_delay: 30ms }
  for slack in [0, 25] {
    setup = Setup { seed, servers, slack: u16(slack), faults }
    play(setup, steps, pause)
    play(setup, steps.filter(step => step is not :leave), pause)
  }
}

test "the rules hold on a network that loses almost everything" {
  (loss, partitions) = each((99, 0), (0, 99))
  faults = Faults { loss, duplicates: 99, partitions, max_delay: 30ms }
  play(
    Setup { seed: 1, servers: 2, slack: 0, faults },
    [:open, :post, :join, :open, :close, :post, :leave],
    :brief,
  )
}

fn with_one_room() -> Simulation {
  faults = Faults { loss: 0, duplicates: 0, partitions: 0, max_delay: 30ms }
  var simulation = Simulation(Setup { seed: 1, servers: 2, slack: 0, faults })
  simulation.start(:open)
  simulation.settle()
  simulation
}

test "a run fails as it comes to rest if a request was lost" {
  var simulation = with_one_room()
  simulation.start(:post)
  _ = simulation.transport.next_delivery(none)
  simulation.run_for(1s)
  expect simulation.settle() fails audit.Violation.room(_, :no_answer)
}

test "a run fails on its way if a request was delivered twice" {
  var simulation = with_one_room()
  simulation.start(:post)
  request = simulation.transport.next_delivery(none) else panic("a post is on its way")
  for _ in 0..2 { simulation.deliver(request) }
  expect simulation.run_for(1s) fails audit.Violation.room(_, :extra_answer)
}

type DeliveriesPerStep = Int where 0 <= it <= 8

const all_deliveries = Int.max_value()

// Takes this many messages from the network, or as many as there are, for the test to deliver.
fn Simulation.for_each_delivery<E>(
  edit self,
  most: Int,
  deliver: fn(edit Simulation, Message) fails E,
) {
  for _ in 0..most {
    message = @transport.next_delivery(none) else return
    deliver(edit self, message)
  }
}

// Counts searches and moves from the deliveries and the servers' rooms, and reads no events.
data Onlooker {
  post_visits: Map<PostId, Int> = Map(),
  room_visits: Map<RoomId, Int> = Map(),
  ever_hosted: Set<RoomId> = Set(),
  moves: Int = 0,
}

fn Onlooker.watch(edit self, edit simulation: Simulation, deliveries: Int) {
  simulation.for_each_delivery(deliveries, (edit world, message) => {
    :to_server(server, body) = message else {
      world.deliver(message)
      return
    }

    @see_visit(body)
    before = world.cluster.servers[server].slots.hosted.keys()
    world.deliver(message)
    after = world.cluster.servers.get(server)?.slots.hosted.keys() else []
    is_close = body is :search(search) and search.request.action is :close
    if not is_close { @moves += before.count(id => not after.has(id)) }
    @ever_hosted.extend(after)
  })
}

fn Onlooker.see_visit(edit self, body: ToServer) {
  if body is :search(search) {
    if search.request.action is :post(post) { @post_visits.increment(post) }
    if search.request.action is :open { @room_visits.increment(search.request.room) }
  }

  if body is :overflow(room) | :hand_back(room) and not @ever_hosted.has(room.id) {
    @room_visits.increment(room.id)
  }
}

fn lengths_in(histogram: Histogram) -> List<Int> {
  var lengths = List<Int>()
  for index, count in histogram.counts { lengths.grow_by(count, index + 1) }
  lengths
}

test "the searches and moves that are reported are the ones that an onlooker counts" (
  seed: u64,
  servers: FewServers,
  steps: [(RunStep, DeliveriesPerStep); 75],
) {
  faults = Faults { loss: 20, duplicates: 20, partitions: 20, max_delay: 30ms }
  var simulation = Simulation(Setup { seed, servers, slack: 0, faults })
  var onlooker = Onlooker {}
  for (drawn, deliveries) in steps {
    // A step that had to wait for a room would deliver messages behind the onlooker's back.
    can_use_room = not simulation.usable_rooms.is_empty()
    simulation.start(legal_step(drawn, simulation, can_use_room))
    onlooker.watch(edit simulation, deliveries)
  }

  onlooker.watch(edit simulation, all_deliveries)
  counted = simulation.stats
  expect lengths_in(counted.placements) == onlooker.room_visits.values().sorted()
  expect lengths_in(counted.lookups) == onlooker.post_visits.values().sorted()
  expect counted.evictions + counted.pulls.total() == onlooker.moves
}

test "a run fails if a server leaves while a message is on its way to it or from it" {
  var simulation = with_one_room()
  simulation.start(:leave)
  leaver = server_id(1, 1)
  loop {
    message = simulation.transport.next_delivery(none) else panic("the server leaves")
    simulation.deliver(message)
    if message is :to_registry(:gone(_)) { break }
  }

  last = simulation.transport.next_delivery(none) else panic("the registry replies")
  if each(true, false) {
    simulation.transport.send(:gateway(0), :server(leaver), :to_server(leaver, :done))
  } else {
    simulation.transport.send(:server(leaver), :registry, :to_registry(:closed))
  }

  expect simulation.deliver(last) fails audit.Violation.server(leaver, :still_needed)
}

test "each ceiling in the trace is the last that its server heard, and its final one is there" (
  seed: u64,
  servers: FewServers,
  steps: [(RunStep, DeliveriesPerStep); 30],
) {
  faults = Faults { loss: 40, duplicates: 20, partitions: 20, max_delay: 30ms }
  var simulation = Simulation(Setup { seed, servers, slack: 0, faults })
  var heard = Map<Node, Int>(), shown = Map<Node, Int>()
  for index, (drawn, deliveries) in steps {
    simulation.start(legal_step(drawn, simulation, can_use_room: false))
    most = if index == steps.size - 1 { all_deliveries } else { 3 * deliveries }
    simulation.for_each_delivery(most, (edit world, message) => {
      out = world.cluster.deliver(message)
      if message is :to_server(_, :ceiling(ceiling)) { heard[out.node] = ceiling }
      if message is :to_server(_, :drain(_)) { heard[out.node] = 0 }
      for line in out.events.filter_map(event => narration.line(0s, out.node, event)) {
        (_, some(number)) = line.cut_text("has a ceiling of ") else continue
        shown[out.node] = number.to_int() else panic("a ceiling is a number")
        expect shown.get(out.node) == heard.get(out.node)
      }

      world.absorb(out)
    })
  }

  expect shown == heard
}

// What one gateway knows, as the rules for shortcuts have it.
data GatewayModel { ring: Ring, remembered: Map<RoomId, ServerId> = Map() }

// Follows the shortcuts from the deliveries, and doesn't believe what an answer says of its sender.
data ShortcutModel {
  gateways: List<GatewayModel>,
  routes: Map<Request, List<ServerId>> = Map(),
  found_at_once: Set<Request> = Set(),
}

fn ShortcutModel.submit(edit self, request: Request, edit simulation: Simulation) {
  known = @gateways[request.gateway]
  expected = known.remembered.get(request.room) else known.ring.home(request.room.position)
  out = simulation.cluster.submit(request)
  expect out.messages.map(sent => sent.recipient()) == [:server(expected)]
  simulation.absorb(out)
}

fn ShortcutModel.watch(edit self, edit simulation: Simulation, deliveries: Int) {
  simulation.for_each_delivery(deliveries, (edit world, message) => {
    if message is :to_gateway(gateway, body) { @hear(gateway, body) }
    if message is :to_server(server, :search(search)) {
      request = search.request
      is_there = world.cluster.servers[server].slots.hosted.has(request.room)
      if is_there and not @routes.has(request) { @found_at_once.add(request) }
      @routes.get_or_insert(request, []).push(server)
    }

    world.deliver(message)
  })
}

fn ShortcutModel.hear(edit self, gateway: Size, message: ToGateway) {
  edit known = @gateways[gateway]
  match message {
    :answer(answer, _) => {
      request = answer.search.request
      route = @routes[request]
      expect answer.search.visits == route.size
      if @found_at_once.has(request) { expect route.size == 1 }
      if answer.outcome is :posted(_) { known.remembered[request.room] = route[route.size - 1] }
      if answer.outcome is :closed | :no_such_room {
        _ = known.remembered.swap_remove(request.room)
      }
    }
    :joined(server) => known.ring.add(server)
    :left(server) => {
      known.ring.remove(server)
      known.remembered.retain((_, host) => host != server)
    }
    :roll_call => {}
  }
}

// Users chat in a few rooms after every step, so most messages take a shortcut, and many a stale
// one.
test "gateways take the shortcuts that a model does, and the rules hold" (
  seed: u64,
  servers: FewServers,
  odds: [Odds; 3],
  steps: [(RunStep, DeliveriesPerStep); 50],
) {
  faults = Faults { loss: odds[0], duplicates: odds[1], partitions: odds[2], max_delay: 30ms }
  var simulation = Simulation(Setup { seed, servers, slack: 0, faults, takes_shortcuts: true })
  ring = Ring(simulation.cluster.servers.keys())
  var model = ShortcutModel { gateways: List.filled(gateways, GatewayModel { ring }) }
  var users = random.new(seed), posts: Size = 0
  for (drawn, deliveries) in steps {
    rooms = simulation.usable_rooms.size
    step = legal_step(drawn, simulation, can_use_room: drawn is :close and rooms > 2)
    if step is :close {
      room = simulation.usable_rooms.swap_remove(users.below(rooms))
      model.submit(
        Request { gateway: users.below(gateways), room, action: :close },
        edit simulation,
      )
    } else {
      simulation.start(step)
    }

    for gateway in 0..gateways {
      if users.choice(simulation.usable_rooms) is some(room) {
        posts += 1
        model.submit(Request { gateway, room, action: :post(posts) }, edit simulation)
      }

      model.watch(edit simulation, 3 * deliveries)
    }
  }

  model.watch(edit simulation, all_deliveries)
  simulation.settle()
  expect simulation.stats.lookups.total() == posts
}

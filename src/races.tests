// Starts a few things at once on a tiny cluster, and audits every order in which the links could
// deliver the messages that follow.
import ./audit { Audit }
import ./bench { at }
import ./cluster { Cluster }
import ./protocol { Action, Message, Node, Output, Request }
import ./room { RoomId }

// With no slack, every server is full and every change moves a room.
const slack = 0

const nodes: List<Node> = [
  :registry,
  :gateway(0),
  :server(at(1)),
  :server(at(2)),
  :server(at(3)),
  :server(at(4)),
  :server(at(5)),
]

// For each node, the senders of the messages that it has handled. That determines a world's state.
type Heard = List<List<u8>>

data InFlight { from: Node, message: Message }

data World { cluster: Cluster, audit: Audit, in_flight: List<InFlight> = [] }

fn index_of(node: Node) -> u8 { u8(nodes.find(node) else panic("every node is listed")) }

fn World.absorb(edit self, out: Output) {
  @audit.observe(out)
  for message in out.messages { @in_flight.push(InFlight { from: out.node, message }) }
  if out.server_that_left() is some(id) {
    is_quiet =
      @in_flight.all(sent => sent.from != out.node and sent.message.recipient() != out.node)
    @audit.check_switched_off(@cluster.switch_off(id), is_quiet)
  }
}

fn World.deliver(edit self, index: Size) {
  next = @in_flight.remove(index)
  @absorb(@cluster.deliver(next.message))
}

fn World.is_first_on_its_link(self, index: Size) -> Bool {
  next = @in_flight[index]
  not @in_flight[..index].any(
    earlier => earlier.from == next.from and earlier.message.recipient() == next.message.recipient()
  )
}

fn explore(world: World, heard: Heard, edit seen: Set<Heard>) {
  if world.in_flight.is_empty() { world.audit.check_at_rest(world.cluster.servers, slack) }
  for index, sent in world.in_flight {
    if not world.is_first_on_its_link(index) { continue }
    var next_heard = copy heard
    next_heard[index_of(sent.message.recipient())].push(index_of(sent.from))
    if not seen.add(next_heard) { continue }

    var next = copy world
    next.deliver(index)
    explore(next, next_heard, edit seen)
  }
}

type Stimulus = ask(room: Size, Action) | join(server: Size) | leave(server: Size)

// Every room's home is server 1.
fn World.start(edit self, stimulus: Stimulus, low_priority: [Size]) {
  @absorb(match stimulus {
    :ask(number, action) => @cluster.submit(Request {
      gateway: 0,
      room: RoomId { priority: if low_priority.has(number) { 2 } else { 1 }, number, position: 1 },
      action,
    })
    :join(number) => @cluster.start_server(at(number))
    :leave(number) => @cluster.ask_to_leave(at(number))
  })
}

// Gives each server one room, numbered from 1, plays what comes `earlier` one thing at a time, and
// then races the stimuli. The gateway takes shortcuts if anything came earlier to learn them from.
fn race(servers: [Size], stimuli: [Stimulus], low_priority: [Size] = [], earlier: [Stimulus] = []) {
  ids = servers.map(at)
  cluster = Cluster(ids, gateways: 1, slack: slack, takes_shortcuts: not earlier.is_empty())
  var world = World { cluster, audit: Audit(ids) }
  for stimulus in List.filled_by(servers.size, index => Stimulus.ask(index + 1, :open)) + earlier {
    world.start(stimulus, low_priority)
    while not world.in_flight.is_empty() { world.deliver(0) }
  }

  for stimulus in stimuli { world.start(stimulus, low_priority) }
  var seen = Set<Heard>()
  explore(world, List.filled(nodes.size, []), edit seen)
}

test "messages race with a pull" {
  race([1, 3], [:ask(1, :close), :ask(2, :post(1)), :ask(2, :post(2))])
}

test "a message races with a chain" { race([1, 3, 5], [:ask(1, :close), :ask(3, :post(1))]) }

test "two rooms close while a third is recalled" {
  race([1, 3, 5], [:ask(1, :close), :ask(each(2, 3), :close)])
}

test "new rooms race with their ceilings, a vacancy and a message" {
  race([1, 3], [:ask(3, :open), :ask(4, :open), :ask(1, :close), :ask(2, :post(1))])
}

test "a server joins a room's trail while the room is recalled" {
  set_time_limit(120s)
  meanwhile = each(Stimulus.ask(3, :post(1)), :ask(3, :close), :ask(4, :open))
  race([1, 3, 5], [:ask(1, :close), :join(each(2, 4)), meanwhile])
}

test "two servers join the same gap, while a message crosses it" {
  race([1, 4], [:join(2), :join(3), :ask(2, :post(1))])
}

test "a lone server is joined while rooms open and close" {
  race([3], [:join(each(2, 4)), :ask(2, :open), :ask(3, :open), :ask(1, :close)])
}

// In the races below, the best room is neither the oldest nor the nearest.

test "a better room overflows while a vacancy opens" {
  race([1, 3, 5], [:ask(4, :open), :ask(1, :close)], low_priority: [2, 3])
}

test "the best room closes while a vacancy opens" {
  race([1, 3, 5], [:ask(1, :close), :ask(3, :close)], low_priority: [2])
}

test "a new server and an old one have vacancies for the same rooms" {
  race([1, 3, 5], [:ask(1, :close), :join(each(2, 4))], low_priority: [2])
}

test "a better room overflows past a server that's joining" {
  race([1, 3], [:join(2), :ask(3, :open), :ask(4, :open)], low_priority: [2, 3])
}

// In the races below, a server leaves.

test "a message races with the leave of its room's home, or of its host" {
  race([1, 3], [:leave(each(1, 3)), :ask(2, :post(1))])
}

test "a room opens while one of two servers leaves" {
  race([1, 3], [:leave(each(1, 3)), :ask(3, :open)])
}

test "a room is recalled past a server that's leaving" {
  race([1, 3, 5], [:leave(3), :ask(1, :close)])
}

test "two neighbors leave" { race([1, 3, 5], [:leave(1), :leave(3)]) }

test "a lone server is replaced" { race([3], [:join(each(2, 4)), :leave(3), :ask(1, :post(1))]) }

test "a server is asked to leave before its join has finished" {
  race([1], [:join(2), :leave(2), :ask(2, :open)])
}

// In the races below, the gateway remembers a server.

test "a message or a close takes a shortcut to a room that's being pulled home" {
  request = Stimulus.ask(3, each(Action.post(2), :close))
  race([1, 3, 5], [:ask(1, :close), request], earlier: [:ask(3, :post(1))])
}

test "a message takes a shortcut while a server joins the room's trail" {
  race([1, 3], [:join(2), :ask(2, :post(2))], earlier: [:ask(2, :post(1))])
}

test "a message or a close takes a shortcut while the room's home or its host leaves" {
  request = Stimulus.ask(2, each(Action.post(2), :close))
  race([1, 3], [:leave(each(1, 3)), request], earlier: [:ask(2, :post(1))])
}

// Room 3 has been pulled from server 5 to server 1.
test "a stale shortcut leads back home while any server on the way leaves" {
  earlier = [Stimulus.ask(3, :post(1)), :ask(1, :close), :ask(2, :close)]
  race([1, 3, 5], [:leave(each(1, 3, 5)), :ask(3, :post(2))], earlier: earlier)
}

test "no shortcut leads to a server that has left" {
  race([1, 3], [:ask(2, :post(2))], earlier: [:ask(2, :post(1)), :leave(3)])
}

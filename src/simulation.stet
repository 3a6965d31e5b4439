// A cluster on the faulty network, with users who act at random. The audit watches every node, so
// any call here that runs a node can fail with a Violation. Any that waits can fail with OutOfTime.
// The same seed gives the same run.
import random
import splitmix
import ./audit { Audit, Violation }
import ./ceiling { Slack }
import ./cluster { Cluster }
import ./narration
import ./network { Faults }
import ./protocol { Action, Event, Message, Node, Output, Request }
import ./ring { Position, ServerId }
import ./room { RoomId }
import ./stats { Stats }
import ./transport { OutOfTime, Transport }

pub const gateways = 3
const lowest_priority = 3

pub type ServerCount = Int where it >= 1

pub data Setup {
  seed: u64,
  servers: ServerCount,
  slack: Slack,
  faults: Faults,
  takes_shortcuts: Bool = false,
  is_traced: Bool = false,
}

// One of the things that a run does at its pace.
pub type RunStep = open | post | close | join | leave

pub type Simulation {
  pub readonly setup: Setup,
  pub readonly cluster: Cluster,
  pub readonly transport: Transport<Node, Message>,
  pub readonly stats: Stats = Stats(),
  pub readonly audit: Audit,
  rng: random.Rng,
  // Users know that these are open, and haven't asked to close them.
  usable_rooms: List<RoomId> = [],
  rooms_opened: Size = 0,
  posts_sent: Size = 0,
  servers_started: Size,
  servers_asked: Size = 0,
}

pub fn Simulation.new(setup: Setup) -> Simulation {
  servers = List.filled_by(setup.servers, index => server_id(setup.seed, index + 1))
  Simulation.of(setup, Cluster(servers, gateways, setup.slack, setup.takes_shortcuts))
}

// The audit goes by the setup, so a test can break a rule with a cluster that doesn't match it.
pub fn Simulation.of(setup: Setup, take cluster: Cluster) -> Simulation {
  Simulation {
    setup,
    audit: Audit(cluster.servers.keys()),
    servers_started: cluster.servers.size,
    cluster,
    transport: Transport(setup.faults, random.stream(setup.seed, 0)),
    rng: random.stream(setup.seed, 1),
  }
}

// Different keys have different hashes. Servers have the even keys and rooms the odd ones.
fn hash(seed: u64, key: Int) -> Position { splitmix.mix(splitmix.mix(seed) +% u64(key)) }

fn server_id(seed: u64, number: Size) -> ServerId {
  ServerId { position: hash(seed, 2 * number), number }
}

// Starts a step, which goes on as time passes. A post or a close needs a room that's open or
// opening, and a leave needs two servers that have been started and not asked.
pub fn Simulation.start(edit self, step: RunStep) {
  claim if audit_has_failed() { fails Violation }
  claim if time_has_run_out() { fails OutOfTime }

  match step {
    :open => {
      @rooms_opened += 1
      priority = @rng.between(1, lowest_priority)
      position = hash(@setup.seed, 2 * @rooms_opened + 1)
      @submit(RoomId { priority, number: @rooms_opened, position }, :open)
    }
    :post => {
      index = @pick_usable_room()
      @posts_sent += 1
      @submit(@usable_rooms[index], :post(@posts_sent))
    }
    :close => {
      index = @pick_usable_room()
      @submit(@usable_rooms.swap_remove(index), :close)
    }
    :join => {
      @servers_started += 1
      @absorb(@cluster.start_server(server_id(@setup.seed, @servers_started)))
    }
    :leave => {
      @servers_asked += 1
      @absorb(@cluster.ask_to_leave(server_id(@setup.seed, @servers_asked)))
    }
  }
}

pub fn Simulation.staying_servers(self) -> Size { @servers_started - @servers_asked }

pub fn Simulation.run_for(edit self, span: Duration) {
  claim if audit_has_failed() { fails Violation }
  claim if time_has_run_out() { fails OutOfTime }

  deadline = @transport.now + span
  while @transport.next_delivery(deadline) is some(message) { @deliver(message) }
}

// Runs until no message is on its way.
pub fn Simulation.settle(edit self) {
  claim if audit_has_failed() { fails Violation }
  claim if time_has_run_out() { fails OutOfTime }
  claim if succeeds { Audit.check_at_rest returned _ }

  while @transport.next_delivery(none) is some(message) { @deliver(message) }
  @audit.check_at_rest(@cluster.servers, @setup.slack)
}

fn Simulation.pick_usable_room(edit self) -> Size {
  claim if audit_has_failed() { fails Violation }
  claim if time_has_run_out() { fails OutOfTime }

  while @usable_rooms.is_empty() {
    @deliver(@transport.next_delivery(none) else panic("a room is open or opening"))
  }

  @rng.below(@usable_rooms.size)
}

fn Simulation.submit(edit self, id: RoomId, action: Action) {
  @absorb(@cluster.submit(Request { gateway: @rng.below(gateways), room: id, action }))
}

fn Simulation.deliver(edit self, take message: Message) {
  @stats.observe_delivery(message)
  @absorb(@cluster.deliver(message))
}

// Acts on all that came of running one node.
fn Simulation.absorb(edit self, take out: Output) {
  claim if succeeds {
    Audit.observe returned _ and Audit.check_switched_off never failed
  }

  // The audit comes after the trace, so that a trace shows the event that broke a rule.
  for event in out.events { @note(out.node, event) }
  @audit.observe(out)

  leaver = out.server_that_left()
  for message in take out.messages { @transport.send(out.node, message.recipient(), message) }
  if leaver is some(id) { @switch_off(id) }
}

// Tells the trace, the counts and the users.
fn Simulation.note(edit self, node: Node, event: Event) {
  if @setup.is_traced and narration.line(@transport.now, node, event) is some(line) {
    Console.print(line)
  }

  @stats.observe(@transport.now, node, event)
  if event is :answered(answer) and answer.outcome is :opened {
    @usable_rooms.push(answer.search.request.room)
  }
}

fn Simulation.switch_off(edit self, id: ServerId) {
  @audit.check_switched_off(@cluster.switch_off(id), @transport.is_quiet_at(:server(id)))
}

pub spec fn audit_has_failed() -> Bool {
  Audit.observe failed _ or Audit.check_switched_off failed _ or Audit.check_at_rest failed _
}

pub spec fn time_has_run_out() -> Bool { Transport.next_delivery failed _ }

// Lets a test take steps that were drawn at random, though not every step is legal at every time.
import ./simulation { RunStep, Simulation }

// Returns the step if it can be taken now, and otherwise the one that would make it possible.
pub fn legal_step(drawn: RunStep, world: Simulation, can_use_room: Bool) -> RunStep {
  match drawn {
    :post | :close if not can_use_room => :open
    :leave if world.staying_servers() == 1 => :join
    else => drawn
  }
}

// Starts the step, just after any other that it needs. A room has to be open or opening.
pub fn insist_on(drawn: RunStep, edit world: Simulation) {
  first = legal_step(drawn, world, can_use_room: true)
  if first != drawn { world.start(first) }
  world.start(drawn)
}

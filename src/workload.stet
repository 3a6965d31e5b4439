// What happens during a run. First the rooms open. Then, in a random mix, users chat, rooms open
// and close, and servers join and leave.
import random
import ./audit { Violation }
import ./simulation { Simulation, RunStep, audit_has_failed, time_has_run_out }
import ./transport { OutOfTime }

// The steps of a phase that are still to come.
pub data Mix {
  opens: Size = 0,
  posts: Size = 0,
  closes: Size = 0,
  joins: Size = 0,
  leaves: Size = 0,
}

pub type Workload { pace: Duration, rng: random.Rng, open_rooms: Size = 0 }

pub fn Workload.new(seed: u64, pace: Duration) -> Workload {
  Workload { pace, rng: random.stream(seed, 2) }
}

// Plays all of a mix, and then waits until things are quiet.
pub fn Workload.play(edit self, mix: Mix, edit simulation: Simulation) {
  require mix.closes <= @open_rooms + mix.opens
  require mix.posts == 0 or @open_rooms + mix.opens > 0
  require mix.leaves < simulation.staying_servers() + mix.joins
  claim if audit_has_failed() { fails Violation }
  claim if time_has_run_out() { fails OutOfTime }

  var remaining = mix
  while remaining != Mix {} {
    step = @draw(edit remaining, simulation.staying_servers())
    simulation.start(step)
    simulation.run_for(@pace)
  }

  simulation.settle()
}

// Takes a random step out of the mix, among those that can be taken now.
fn Workload.draw(edit self, edit mix: Mix, staying_servers: Size) -> RunStep {
  is_last_room_needed = @open_rooms == 1 and mix.opens == 0 and mix.posts > 0
  posts = if @open_rooms == 0 { 0 } else { mix.posts }
  closes = if @open_rooms == 0 or is_last_room_needed { 0 } else { mix.closes }
  leaves = if staying_servers < 2 { 0 } else { mix.leaves }

  ticket = @rng.below(mix.opens + posts + closes + mix.joins + leaves)
  if ticket < mix.opens {
    mix.opens -= 1
    @open_rooms += 1
    :open
  } else if ticket < mix.opens + posts {
    mix.posts -= 1
    :post
  } else if ticket < mix.opens + posts + closes {
    mix.closes -= 1
    @open_rooms -= 1
    :close
  } else if ticket < mix.opens + posts + closes + mix.joins {
    mix.joins -= 1
    :join
  } else {
    mix.leaves -= 1
    :leave
  }
}

test "a mix that closes every room is drawn in full, and never uses a room that isn't there" (
  seed: u64,
) {
  var workload = Workload(seed, 0s), mix = Mix { opens: 3, posts: 4, closes: 3, joins: 1 }
  var steps = List<RunStep>()
  while mix != Mix {} {
    step = workload.draw(edit mix, staying_servers: 1)
    if step is :post | :close {
      expect steps.count(past => past is :open) > steps.count(past => past is :close)
    }

    steps.push(step)
  }

  expect RunStep.all.map(kind => steps.count(step => step == kind)) == [3, 4, 3, 1, 0]
}

test "a leave is drawn only while another server stays" (seed: u64) {
  var workload = Workload(seed, 0s), mix = Mix { joins: 4, leaves: 5 }, staying = 2
  while mix != Mix {} {
    staying += if workload.draw(edit mix, staying) is :join { 1 } else { -1 }
    expect staying >= 1
  }

  expect staying == 1
}

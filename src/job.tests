import random
import ./drawn { Shape }
import ./judge
import ./model
import ./planner
import ./sample { Sample, at, bin, march }

// The job that's accepted for a request, and its steps.
pub fn accept(world: Sample, request: Request) -> (Job, List<Step>)? {
  :possible(proposed) = planner.propose(world.inventory(), request) else return none
  job = Job {
    id: 100,
    units: request.units,
    donors: [],
    by: request.by,
    bin: request.bin,
    day: proposed.day,
    step_count: proposed.steps.size,
    steps_done: 0,
    is_cancelled: false,
  }

  (job, copy proposed.steps)
}

// P1 is to get P2's board by the 9th, in six steps.
fn board_job(steps_done: Int = 0) -> (Sample, Job, List<Step>) {
  var world = Sample(["P1", "P2"])
  world.lose(["P1-board"])
  (job, steps) = accept(world, sample.request(["P1"])) else panic("P2 has a board")
  (judge.after(world, steps[..steps_done]), Job { ..job, steps_done }, steps)
}

fn problem_after(change: fn(edit Sample)) -> Text? {
  var (world, job, steps) = board_job()
  change(edit world)
  :stuck(found) = job.state(steps, world.fleet(), march(1)) else return none
  found.in_words()
}

test "a job's state is the first that applies" {
  var (world, job, steps) = board_job()
  expect job.state(steps, world.fleet(), march(9)) == :open
  world.lose(["P1-fan"])
  expect job.state(steps, world.fleet(), march(9)) is :stuck(_)
  expect job.state(steps, world.fleet(), march(10)) == :lapsed
  job.steps_done = 6
  expect job.state(steps, world.fleet(), march(9)) is :done(some(_))
  expect job.state(steps, world.fleet(), march(10)) == :done(none)
  job.is_cancelled = true
  expect job.state(steps, world.fleet(), march(10)) == :cancelled
}

test "a problem names the part or the unit" {
  expect problem_after(world => world.parts["P1-lid"].place = bin("shelf"))
    == "P1-lid can't go from P1's lid to the bin bench: it's somewhere else"
  expect problem_after(world => world.put(sample.part("new", "board", at("P1", "board"))))
    == "P2-board can't go from the bin bench to P1's board: that slot has a part in it"
  expect problem_after(world => world.parts["P2-lid"].unplugs = 3)
    == "P2-lid would end up past its unplugging limit"
  expect problem_after(world => world.reserve("P2", 20, 20))
    == "P2's lid has to be left as it is, for a test or a demonstration"
  expect problem_after(world => world.lose(["P1-fan"]))
    == "P1 wouldn't work: its fan would be empty"
  expect problem_after(world => world.parts["P2-board"].revision = "B")
    == "P1 wouldn't work: its board, P2-board, is faulty or of the wrong revision"
}

test "of a job's several problems, the same one is always named" {
  var (world, job, steps) = board_job()
  for sort in ["taken", "not_working", "reserved", "over_limit", "refused"] {
    match sort {
      "taken" => world.hold("P2", job.id + 1, 9)
      "not_working" => world.lose(["P1-fan"])
      "reserved" => world.reserve("P2", 20, 20)
      "over_limit" => world.parts["P1-lid"].unplugs = 3
      else => world.parts["P1-lid"].place = bin("shelf")
    }

    // Each outranks all those before it, even if it's about a later step.
    expect job.state(steps, world.fleet(), march(1)) is :stuck(found)
      and "{found}".cut('(').0 == sort
  }
}

test "a cover can't go back past a reservation if a later job has since taken its unit" {
  var (world, job, steps) = board_job(steps_done: 2)
  world.reserve("P1", 1, 9)
  expect may_go_on(job, steps, world, march(1))
  world.hold("P2", job.id + 1, 9)
  expect not may_go_on(job, steps, world, march(1))
}

test "a job isn't stuck by what a plan may do, or by what it doesn't move" {
  expect problem_after(world => world.reserve("P1", 2, 9)) is none
  expect problem_after(world => world.parts["P2-board"].unplugs = 2) is none
  expect problem_after(world => world.parts["P1-fan"].unplugs = 4) is none
  expect problem_after(world => world.lose(["P2-fan"])) is none
}

test "a donor may be reserved once the job has only to close it" {
  steps_done = each(0..6)
  var (world, job, steps) = board_job(steps_done)
  world.reserve("P2", 1, 9)
  expect (job.state(steps, world.fleet(), march(1)) == :open) == (steps_done >= 2)
}

test "a reserved or demonstrated unit keeps a part that turns out to be good" {
  var world = Sample(["P1", "P2"])
  world.parts["P1-fan"].is_faulty = true
  (job, steps) = accept(world, sample.request(["P1"])) else panic("P2 has a fan")
  world.parts["P1-fan"].is_faulty = false
  if each(true, false) { world.reserve("P1", 5, 5) } else { world.hold("P1", 7, 5, is_done: true) }

  expect job.state(steps, world.fleet(), march(1)) == :stuck(:reserved(at("P1", "fan")))
  expect job.state(steps, world.fleet(), march(6)) == :open
}

fn may_go_on(job: Job, steps: [Step], world: Sample, today: Date) -> Bool {
  _ = job.turn(job.steps_done + 1, steps, world.fleet(), today) catch _ { return false }
  true
}

test "with every unit under test, a job can put a cover back, and do nothing else" (seed: u64) {
  (first, request) = drawn.case(each(Shape.all), seed)
  (accepted, steps) = accept(first, request) else return
  for steps_done, next in steps {
    var world = judge.after(first, steps[..steps_done])
    for unit in world.units.keys() { world.reserve(unit, 1, 31) }

    job = Job { ..copy accepted, steps_done }
    expect may_go_on(job, steps, world, job.day) == (next.reason == :put_back)
    expect (job.state(steps, world.fleet(), job.day) == :open)
      == steps[steps_done..].all(step => step.reason == :put_back)
  }
}

test "a job is stuck just when the model says, whatever happens partway through it" {
  set_time_limit(240s)
  var sorts = Set<Text>()
  for seed in 0..2_000 {
    (first, request) = drawn.case_with_holds(Shape.all[seed % 2], u64(seed))
    (accepted, steps) = accept(first, request) else continue
    if steps.is_empty() { continue }

    var rng = random.new(u64(seed))
    for steps_done in 0..steps.size {
      var world = judge.after(first, steps[..steps_done])
      job = Job { ..copy accepted, steps_done }
      expect job.state(steps, world.fleet(), march(1)) == :open

      for _ in 0..2 { drawn.mishap(edit rng, edit world) }
      today = min(march(1 + rng.below(5)), job.by)
      state = job.state(steps, world.fleet(), today)
      (day, left) = (max(today, job.day), steps[steps_done..])
      expect (state == :open) == model.can_finish(world, job.units, day, left)
      expect may_go_on(job, steps, world, day) == model.can_go_on(world, job.units, day, left)
      if state is :stuck(found) { sorts.add("{found}".cut('(').0) }
    }
  }

  expect sorts.size == 4
}

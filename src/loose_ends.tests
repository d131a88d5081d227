import random
import ./drawn { Shape }
import ./job { accept }
import ./judge
import ./model
import ./sample { Sample, at, bin, march }

// P2's lid and board are off, to get at its camera, when the job lapses.
fn loose_ends_after(change: fn(edit Sample)) -> List<Name> {
  var first = Sample(["P1", "P2"])
  first.lose(["P1-camera"])
  (job, steps) = accept(first, sample.request(["P1"])) else panic("P2 has a camera")

  var world = judge.after(first, steps[..2])
  change(edit world)
  of_job(Job { ..job, steps_done: 2 }, steps, world.fleet(), march(10)).map(move => copy move.part)
}

test "loose ends are in order, without those that are held or would be refused" {
  expect loose_ends_after(_ => {}) == ["P2-board", "P2-lid"]
  expect loose_ends_after(world => world.reserve("P2", 10, 10)) == ["P2-board", "P2-lid"]
  expect loose_ends_after(world => world.parts["P2-lid"].held_by = [7]) == ["P2-board"]
  expect loose_ends_after(world => world.parts["P2-board"].place = bin("shelf")) == ["P2-lid"]
  expect loose_ends_after(world => world.lose(["P2-board"])) == ["P2-lid"]
  expect loose_ends_after(world => world.parts["P2-lid"].place = at("P2", "lid")) == []
  expect loose_ends_after(world => world.hold("P2", 7, 12)) == []
  expect loose_ends_after(world => world.hold("P2", 7, 12, is_done: true)) == ["P2-board", "P2-lid"]
}

test "wherever a job is given up, its loose ends close all that it opened, even a kept unit" (
  seed: u64,
) {
  (first, request) = drawn.case_with_holds(each(Shape.all), seed)
  (accepted, steps) = accept(first, request) else return
  var rng = random.new(seed)
  for steps_done in 0..steps.size {
    var world = judge.after(first, steps[..steps_done])
    for unit in world.units.keys() {
      if rng.below(2) == 0 { world.hold(unit, 7, 9, is_done: true) }
      if rng.below(2) == 0 { world.reserve(unit, 1, 9) }
    }

    job = Job { ..copy accepted, steps_done, is_cancelled: true }
    for move in of_job(job, steps, world.fleet(), march(1)) {
      expect model.can_move(world, world.parts[move.part], move.to)
      world.parts[move.part].place = move.to
    }

    for step in steps.filter(each => each.reason == :reach) {
      expect world.parts[step.move.part].place == step.move.from
    }
  }
}

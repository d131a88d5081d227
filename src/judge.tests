// Holds an answer up to the model. It believes nothing that the answer says about the fleet.
import json
import time { Date }
import ./fleet { Position }
import ./model { Fit, Score }
import ./name { Name }
import ./plan { Hole, Plan, Request }
import ./planner { Answer, Obstacle, UnderTest }
import ./rehearsal { Step }
import ./sample { Sample, march }
import ./survey { Held, WornOut }

// Returns how many more steps the answer has than the shortest plan that does no more harm.
pub fn expect_best(world: Sample, request: Request, answer: Answer) -> Int {
  best = model.best(world, request)
  expect score_of(world, answer) == best?.score
  match answer {
    :possible(proposed) => {
      expect_sound(world, request, proposed)
      proposed.steps.size - (best?.steps else panic("the scores are equal"))
    }
    :impossible(found) => {
      expect_true_obstacles(world, request, found.obstacles)
      0
    }
  }
}

// Three counts of broken units, with and without a wait, and the three obstacles that need no job.
pub const sorts_of_answer = 9

pub fn sort_of(world: Sample, request: Request, answer: Answer) -> Text {
  if answer is :impossible(found) { return json.encode(found.obstacles[0]).cut(',').0 }
  (broken, day, _, _) = score_of(world, answer) else panic("a plan has a score")
  "{min(broken, 2)} broken, waits {day > request.today}"
}

// ## Plans

pub fn after(world: Sample, steps: [Step]) -> Sample {
  var now = copy world
  for step in steps {
    edit part = now.parts[step.move.part]
    if part.place is :unit(_) { part.unplugs += 1 }
    part.place = step.move.to
  }

  now
}

fn holes_left(world: Sample, steps: [Step]) -> List<Hole> {
  taken = Set.of(after(world, steps).parts.map((_, part) => copy part.place))
  world.parts.filter_map((serial, part) => {
    :unit(Position { unit, slot }) = part.place else return none
    if taken.has(part.place) { return none }
    Hole { unit, slot, part: serial, was_working: model.works(world, unit) }
  })
}

pub fn score_of(world: Sample, answer: Answer) -> Score? {
  :possible(proposed) = answer else return none
  holes = holes_left(world, proposed.steps)
  broken = holes.filter(hole => hole.was_working).map(hole => copy hole.unit)
  (Set.of(broken).size, proposed.day, broken.size, holes.size)
}

fn expect_sound(world: Sample, request: Request, proposed: Plan) {
  done = after(world, proposed.steps)
  expect request.units.all(unit => model.works(done, unit))
  expect proposed.holes.sorted_by(hole => hole.part[..])
    == holes_left(world, proposed.steps).sorted_by(hole => hole.part[..])

  // No part changes place needlessly, and there's no step but those that the changes take.
  fits = fits_of(world, done)
  expect not model.could_move_fewer(world, request, proposed.day, fits)
  (removals, put_backs) = model.count_work(world, fits)
  expect proposed.steps.size == removals + fits.size + put_backs
}

fn fits_of(world: Sample, done: Sample) -> List<Fit> {
  world.parts.filter_map((serial, part) => {
    :unit(position) = done.parts[serial].place else return none
    if part.place == :unit(position) { none } else { Fit { position, part } }
  })
}

// ## Obstacles

fn expect_true_obstacles(world: Sample, request: Request, obstacles: [Obstacle]) {
  on_hold = request.units.flat_map(unit => {
    unfinished = world.units[unit].holds.filter(hold => not hold.is_done)
    unfinished.map(hold => Obstacle.held(Held { unit, job: hold.job }))
  })

  if not on_hold.is_empty() {
    expect obstacles == on_hold
    return
  }

  needs = model.needs(world, request)
  needy = request.units.filter(unit => not model.works(world, unit))
  days = request.today.through(request.by)
  free_days = days.filter(day => not needy.any(unit => has_test(world, unit, day)))

  var expected = List<Obstacle>(), in_reach = List<Position>()
  for need in needs {
    Position { unit, slot } = need
    match model.fixed_parts(world, need).first() {
      some(part) if model.is_worn(part) =>
        expected.push(:worn_out(WornOut { unit, slot, part: part.serial }))
      some(part) => {
        _ = expected.push_unique(:held(Held { unit, job: part.held_by[0], part: part.serial }))
      }
      none => in_reach.push(need)
    }
  }

  for unit in needy {
    if free_days.is_empty() and days.any(day => has_test(world, unit, day)) {
      expected.push(:under_test(UnderTest { unit }))
    }
  }

  // Where slots compete for a part, any of them may be named.
  lacking = in_reach.filter(need => obstacles.has(:no_part(need)))
  for need in lacking { expected.push(:no_part(need)) }
  expect obstacles.size == expected.size and expected.all(obstacle => obstacles.has(obstacle))

  if free_days.is_empty() {
    expect_shortage(with_tests_put_off(world, request), request, [request.by], in_reach, lacking)
  } else {
    expect_shortage(world, request, free_days, in_reach, lacking)
  }
}

fn has_test(world: Sample, unit: Name, day: Date) -> Bool {
  world.units[unit].reservations.any(
    reservation => reservation.first_day <= day <= reservation.last_day
  )
}

// The chosen units are free on the date, but are still reserved.
fn with_tests_put_off(world: Sample, request: Request) -> Sample {
  var later = copy world
  for unit in request.units {
    for edit reservation in later.units[unit].reservations {
      if reservation.last_day < request.by { continue }
      reservation.first_day = march(31)
      reservation.last_day = march(31)
    }
  }

  later
}

// A new part for each slot that's `lacking` would be enough, and fewer parts wouldn't.
fn expect_shortage(
  world: Sample,
  request: Request,
  days: [Date],
  needs: [Position],
  lacking: [Position],
) {
  others = needs.filter(need => not lacking.has(need))
  expect days.any(day => model.can_fill(world, request, day, others))
  for more in subsets(needs, others.size + 1) {
    expect not days.any(day => model.can_fill(world, request, day, more))
  }
}

fn subsets(slots: [Position], size: Int) -> List<List<Position>> {
  if size == 0 { return [[]] }
  first = slots.first() else return []
  subsets(slots[1..], size - 1).map(rest => rest + [first]) + subsets(slots[1..], size)
}

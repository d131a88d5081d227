import ./drawn { Shape }
import ./judge { score_of }
import ./model
import ./sample { Sample, bin, march, outline, part, request }

fn plan_for(units: Sample, chosen: List<Name>, by: Int = 9) -> Plan {
  :possible(proposed) =
    propose(units.inventory(), request(chosen, by)) else panic("there's no plan")
  proposed
}

fn obstacles_to(units: Sample, chosen: List<Name>, by: Int = 9) -> List<Obstacle> {
  :impossible(found) = propose(units.inventory(), request(chosen, by)) else return []
  found.obstacles
}

fn taken(proposed: Plan) -> List<Name> { proposed.holes.map(hole => copy hole.part).sorted() }

fn lacking(serials: [Name]) -> Sample {
  var units = Sample(["P1", "P2", "P3"])
  units.lose(serials)
  units
}

test "a unit that works needs no steps, even during its test" {
  var units = lacking([])
  units.reserve("P1", 1, 31)
  expect plan_for(units, ["P1"]).steps.is_empty() and plan_for(units, ["P1"]).day == march(1)
}

test "a spare is preferred to an incomplete donor, and that to a working one" {
  expect taken(plan_for(lacking(["P1-fan"]), ["P1"])) == ["P2-fan"]

  var units = lacking(["P1-fan", "P3-camera"])
  expect taken(plan_for(units, ["P1"])) == ["P3-fan"]
  units.put(part("spare", "fan", bin("shelf")))
  expect outline(plan_for(units, ["P1"]).steps) == ["fit spare"]
}

test "a plan waits for a test to end only if that saves a working unit" {
  var units = lacking(["P1-fan", "P3-camera"])
  units.reserve("P3", 3, 4)
  expect plan_for(units, ["P1"], by: 5).day == march(5)
    and taken(plan_for(units, ["P1"], by: 5)) == ["P3-fan"]
  expect plan_for(units, ["P1"], by: 4).day == march(1)
    and taken(plan_for(units, ["P1"], by: 4)) == ["P2-fan"]

  units.lose(["P2-camera"])
  expect plan_for(units, ["P1"], by: 5).day == march(1)
}

test "a unit isn't robbed before its test, even one that's after the date" {
  var units = lacking(["P1-fan", "P3-fan"])
  units.reserve("P2", 20, 21)
  expect obstacles_to(units, ["P1"]) == [:no_part(Position { unit: "P1", slot: "fan" })]
}

test "a chosen unit is mended between its tests" {
  var units = lacking(["P1-fan"])
  units.reserve("P1", 6, 31)
  units.reserve("P1", 1, 2)
  units.reserve("P1", 2, 4)
  expect plan_for(units, ["P1"]).day == march(5)
  expect obstacles_to(units, ["P1"], by: 4) == [:under_test(UnderTest { unit: "P1" })]
}

test "every obstacle is reported at once" {
  var units = lacking(["P1-fan", "P2-fan", "P1-camera"])
  units.parts["P1-board"].unplugs = 3
  expect obstacles_to(units, ["P1", "P2"]) == [
    :worn_out(WornOut { unit: "P1", slot: "camera", part: "P1-board" }),
    :no_part(Position { unit: "P2", slot: "fan" }),
  ]
}

test "one working unit is broken and not two, if one has all the parts" {
  var units = lacking(["P1-fan", "P1-lid"])
  units.parts["P2-fan"].unplugs = 1
  units.parts["P3-lid"].unplugs = 3
  expect taken(plan_for(units, ["P1"])) == ["P2-fan", "P2-lid"]

  // With no effort to spare, each part is the least worn.
  expect propose(units.inventory(), request(["P1"]), effort: 0) is :possible(hasty)
    and taken(hasty) == ["P2-lid", "P3-fan"]
}

test "parts behind one lid come from one donor" {
  var units = lacking(["P1-board", "P1-camera", "P2-fan", "P3-fan", "P3-board"])
  expect taken(plan_for(units, ["P1"])) == ["P2-board", "P2-camera"]
}

test "among twelve units, the only pair that has all the parts is found" {
  var units = Sample(List.filled_by(12, n => "U{n}"))
  units.lose(["U0-lid", "U0-board", "U0-camera", "U0-fan"])

  // U0 only takes revision B. Each unit has one such part, but U7 and U9 have two, which are worn.
  for n in 0..12 {
    for _, edit slot in units.units["U{n}"].slots {
      slot.revisions = if n == 0 { ["B"] } else { ["A", "B"] }
    }
  }

  for n in [1, 2, 3, 4, 5, 6, 8, 10, 11] {
    units.parts["U{n}-{sample.slots[n % 4].name}"].revision = "B"
  }

  pair: List<Name> = ["U7-camera", "U7-lid", "U9-board", "U9-fan"]
  for serial in pair {
    units.parts[serial].revision = "B"
    units.parts[serial].unplugs = 2
  }

  expect taken(plan_for(units, ["U0"])) == pair
}

test "a plan is found whenever there is one, and none does less harm" (seed: u64) {
  (world, wanted) = drawn.case(each(Shape.all), seed)
  _ = judge.expect_best(world, wanted, propose(world.inventory(), wanted))
}

test "the planner agrees with the model on fleets of every sort" {
  set_time_limit(480s)
  shape = each(Shape.all)
  var sorts = Set<Text>(), extra_steps = List<Int>()
  for seed in 0..1_000 {
    (world, wanted) = drawn.case(shape, u64(seed))
    answer = propose(world.inventory(), wanted)
    extra_steps.push(judge.expect_best(world, wanted, answer))
    sorts.add(judge.sort_of(world, wanted, answer))
  }

  expect sorts.size == judge.sorts_of_answer

  // Parts are picked one at a time, so a shorter combination can be missed. These are today's
  // figures, for about 750 plans of each shape. Lower them if the planner gets better.
  longer = extra_steps.filter(extra => extra != 0)
  expect longer.size <= (if shape == :deep { 14 } else { 0 })
  expect longer.all(extra => 0 < extra <= 4)
}

test "even with no effort to spare, no plan is missed and no working unit is broken needlessly" (
  seed: u64,
) {
  (world, wanted) = drawn.case(each(Shape.all), seed)
  hasty = score_of(world, propose(world.inventory(), wanted, effort: 0))
  expect hasty.map(score => score.0 == 0)
    == model.best(world, wanted).map(best => best.score.0 == 0)
}

// ## Holds

test "a plan may wait for a done job's hold to end, but not for an open job's" {
  var done = lacking(["P1-fan", "P3-fan"]), open = lacking(["P1-fan", "P3-fan"])
  done.hold("P2", 7, 4, is_done: true)
  open.hold("P2", 7, 4)

  no_fan = Obstacle.no_part(Position { unit: "P1", slot: "fan" })
  expect obstacles_to(done, ["P1"], by: 4) == [no_fan] and obstacles_to(open, ["P1"]) == [no_fan]
  expect plan_for(done, ["P1"]).day == march(5)
}

test "a done job's unit can be mended at once, and an open job's gives only held obstacles" {
  var units = lacking(["P1-fan"])
  units.hold("P1", 7, 4, is_done: true)
  expect plan_for(units, ["P1"]).day == march(1)

  units.hold("P1", 8, 9)
  units.hold("P3", 9, 2)
  expect obstacles_to(units, ["P1", "P2", "P3"])
    == [:held(Held { unit: "P1", job: 8 }), :held(Held { unit: "P3", job: 9 })]
}

test "a held part in a free unit stays there, and so does all that's behind it" {
  var units = lacking(["P1-board", "P1-camera", "P2-fan"])
  units.parts["P2-lid"].held_by = [7]
  expect taken(plan_for(units, ["P1"])) == ["P3-board", "P3-camera"]

  units.parts["P1-lid"].held_by = [7]
  expect obstacles_to(units, ["P1"]) == [:held(Held { unit: "P1", job: 7, part: "P1-lid" })]
}

test "among what's free, a plan is found whenever there is one, and none does less harm" (
  seed: u64,
) {
  (world, wanted) = drawn.case_with_holds(each(Shape.all), seed)
  _ = judge.expect_best(world, wanted, propose(world.inventory(), wanted))
}

test "the planner agrees with the model on held fleets of every sort" {
  set_time_limit(480s)
  var sorts = Set<Text>()
  for seed in 0..1_000 {
    (world, wanted) = drawn.case_with_holds(Shape.all[seed % 2], u64(seed))
    answer = propose(world.inventory(), wanted)
    _ = judge.expect_best(world, wanted, answer)
    sorts.add(judge.sort_of(world, wanted, answer))
  }

  expect sorts.size == judge.sorts_of_answer + 1
}

// ## Loose ends

test "a plan does as well as it can without the parts in reserved and held units' loose ends" {
  set_time_limit(480s)
  var changed = 0
  for seed in 0..600 {
    (world, wanted) = drawn.case_with_loose_ends(Shape.all[seed % 2], u64(seed))
    answer = propose(world.inventory(), wanted)
    _ = judge.expect_best(world, wanted, answer)
    if answer != propose(Sample { ..world, left_off: [] }.inventory(), wanted) { changed += 1 }
  }

  expect changed >= 50
}

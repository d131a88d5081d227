import ./fleet { Move }
import ./rehearsal { Reason }
import ./sample { Sample, at, bin, march }

fn lacking(serial: Name) -> Sample {
  var units = Sample(["P1", "P2"])
  units.lose([serial])
  units
}

fn step(reason: Reason, part: Name, from: Place, to: Place) -> Step {
  Step { reason, move: Move { part, from, to } }
}

fn fan_swap() -> List<Step> { [step(:borrow, "P2-fan", at("P2", "fan"), at("P1", "fan"))] }

fn try_on(units: Sample, day: Int, steps: List<Step>) -> Plan {
  check(
    units.inventory(),
    Request { units: ["P1"], today: march(2), by: march(9), bin: "bench" },
    march(day),
    steps,
  )
}

test "a sound plan passes, with its holes, but only between today and the date" {
  units = lacking("P1-fan")
  expect try_on(units, each(2, 9), fan_swap()).holes
    == [Hole { unit: "P2", slot: "fan", part: "P2-fan", was_working: true }]
  expect try_on(units, each(1, 10), fan_swap()) fails :wrong_day
  expect try_on(units, 2, []) fails :not_working
  expect try_on(units, 2, fan_swap() + fan_swap()) fails :impossible_step
}

test "a donor is off limits until its test is over, and a chosen unit while it runs" {
  var donor = lacking("P1-fan"), chosen = lacking("P1-fan")
  donor.reserve("P2", 4, 5)
  chosen.reserve("P1", 4, 5)
  for day in 2..=6 {
    if day <= 5 {
      expect try_on(donor, day, fan_swap()) fails :reserved_unit
    } else {
      expect try_on(donor, day, fan_swap()) succeeds
    }

    if 4 <= day <= 5 {
      expect try_on(chosen, day, fan_swap()) fails :reserved_unit
    } else {
      expect try_on(chosen, day, fan_swap()) succeeds
    }
  }
}

test "what an open job holds is off limits on every day" {
  var unit = lacking("P1-fan"), part = lacking("P1-fan"), idle = lacking("P2-fan")
  unit.hold(each("P1", "P2"), 7, 4)
  part.parts["P2-fan"].held_by = [7]
  idle.hold("P1", 7, 4)

  day = each(2, 9)
  expect try_on(unit, day, fan_swap()) fails :held
  expect try_on(part, day, fan_swap()) fails :held
  expect try_on(idle, day, []) fails :held
}

test "a done job's unit may be mended, but isn't a donor until its demonstration is over" {
  var units = lacking("P1-fan")
  units.hold("P1", 7, 9, is_done: true)
  units.hold("P2", 8, 4, is_done: true)
  expect try_on(units, 4, fan_swap()) fails :reserved_unit
  expect try_on(units, 5, fan_swap()) succeeds
}

test "a loose end's part is off limits if its unit is kept today, even after that has ended" {
  var units = lacking("P1-fan")
  units.leave_off("P2-fan")
  fit = [step(:fit, "P2-fan", bin("bench"), at("P1", "fan"))]
  expect try_on(units, 2, fit) succeeds

  if each(true, false) { units.reserve("P2", 4, 5) } else { units.hold("P2", 7, 5, is_done: true) }
  expect try_on(units, each(2, 9), fit) fails :loose_end
}

test "a connector may reach its limit, but not pass it" {
  var units = lacking("P1-fan")
  units.parts["P2-fan"].unplugs = 2
  expect try_on(units, 2, fan_swap()) succeeds
  units.parts["P2-fan"].unplugs = 3
  expect try_on(units, 2, fan_swap()) fails :over_limit
}

test "a part can't be left on the bench, or scrapped" {
  lid = step(each(Reason.reach, :replace), "P2-lid", at("P2", "lid"), each(bin("bench"), :scrap))
  expect try_on(lacking("P1-fan"), 2, fan_swap() + [lid]) fails :stray_part
}

test "a step has to give its true reason" {
  var units = Sample(["P1", "P2"])
  units.parts["P1-board"].is_faulty = true
  steps = [
    step(:reach, "P2-lid", at("P2", "lid"), bin("bench")),
    step(:borrow, "P2-board", at("P2", "board"), bin("bench")),
    step(:put_back, "P2-lid", bin("bench"), at("P2", "lid")),
    step(:reach, "P1-lid", at("P1", "lid"), bin("bench")),
    step(:replace, "P1-board", at("P1", "board"), bin("bench")),
    step(:fit, "P2-board", bin("bench"), at("P1", "board")),
    step(:put_back, "P1-lid", bin("bench"), at("P1", "lid")),
  ]

  var told: List<Step> = copy steps[..]
  (changed, reason) = (each(0..7), each(Reason.all))
  told[changed].reason = reason
  if reason == steps[changed].reason {
    expect try_on(units, 2, told) succeeds
  } else if reason == :reach {
    expect try_on(units, 2, told) fails :stray_part
  } else {
    expect try_on(units, 2, told) fails :wrong_reason
  }
}

fn off_and_on(unit: Name, slot: Name, between: List<Step> = []) -> List<Step> {
  (part, place) = ("{unit}-{slot}", at(unit, slot))
  [step(:reach, part, place, bin("bench"))] + between + [step(:put_back, part, bin("bench"), place)]
}

test "a cover can't come off for nothing, or just to reach another that does" {
  idle = off_and_on("P2", "lid", each([], off_and_on("P2", "board")))
  expect try_on(lacking("P1-fan"), 2, fan_swap() + idle) fails :needless_step
}

test "a cover can't come off twice" {
  out = off_and_on("P2", "lid", [step(:borrow, "P2-board", at("P2", "board"), bin("bench"))])
  into = off_and_on("P1", "lid", [step(:fit, "P2-board", bin("bench"), at("P1", "board"))])
  expect try_on(lacking("P1-board"), 2, out + into) succeeds
  expect try_on(lacking("P1-board"), 2, out + into + off_and_on("P1", "lid")) fails :needless_step
}

// What can be wrong with a job, now that the fleet may have changed.
import time { Date }
import ./fleet { Fleet, Move, Place, Position, Refusal }
import ./name { Name }
import ./plan { Request, disturbs_no_demonstration, disturbs_no_test, ends_whole, is_whole }
import ./rehearsal { Refused, Step, can_be_done, is_outcome }

// A slot that's empty, or has a part that doesn't suit it.
pub data Fault { unit: Name, slot: Name, part: Name? }

// The last is a done job's, and the others keep a job's remaining steps from being done.
pub type Problem =
  | refused(Refused)
  | over_limit(part: Name)
  | reserved(Place)
  | not_working(Fault)
  | taken(part: Name, job: Int)
  | broken(Fault)

pub fn Problem.in_words(self) -> Text {
  match self {
    :refused(Refused { move, why }) => "{move.part} can't go from {place_in_words(move.from)} to {place_in_words(move.to)}: {refusal_in_words(why)}"
    :over_limit(part) => "{part} would end up past its unplugging limit"
    :reserved(place) =>
      "{place_in_words(place)} has to be left as it is, for a test or a demonstration"
    :not_working(fault) => "{fault.unit} wouldn't work: {fault.in_words("would be")}"
    :taken(part, job) => "moving {part} would touch what job {job} has since taken"
    :broken(fault) => "{fault.unit} doesn't work: {fault.in_words("is")}"
  }
}

fn Fault.in_words(self, verb: Str) -> Text {
  part = @part else return "its {@slot} {verb} empty"
  "its {@slot}, {part}, is faulty or of the wrong revision"
}

fn place_in_words(place: Place) -> Text {
  match place {
    :unit(position) => "{position.unit}'s {position.slot}"
    :bin(in_bin) => "the bin {in_bin.bin}"
    :scrap => "scrap"
  }
}

// Slots and kinds never change, so any other refusal of a planned move is about where its part is.
table refusal_in_words(why: Refusal) -> Str {
  :slot_taken => "that slot has a part in it"
  :covered    => "another part is in the way"
  :scrapped   => "it has been scrapped"
  else        => "it's somewhere else"
}

// What a plan promises, as far as that's still up to the remaining steps, apart from reservations.
pub spec fn does_the_work(now: Fleet, request: Request, steps: [Step]) -> Bool {
  (every at in 0..steps.size { can_be_done(now, steps, at) })
    and plan.stays_within_limits(now, steps)
    and every name in request.units { ends_whole(now, steps, name) }
}

// As for a plan, except that a cover may always go back.
spec fn disturbs_no_kept_unit(now: Fleet, request: Request, day: Date, steps: [Step]) -> Bool {
  every step in steps {
    disturbs_no_test(now, request, day, step.move.from)
      and disturbs_no_demonstration(now, request, day, step.move.from)
      and (step.reason == :put_back
        or (disturbs_no_test(now, request, day, step.move.to)
          and disturbs_no_demonstration(now, request, day, step.move.to)))
  }
}

pub spec fn is_sound(now: Fleet, request: Request, day: Date, steps: [Step]) -> Bool {
  does_the_work(now, request, steps)
    and disturbs_no_kept_unit(now, request, day, steps)
    and plan.robs_no_kept_unit(now, day, steps)
}

pub fn check_steps(now: Fleet, request: Request, day: Date, steps: [Step]) {
  claim if succeeds { is_sound(now, request, day, steps) }

  after = rehearsal.rehearse(now, steps) catch refused { fail Problem.refused(refused) }
  check_limits(now, steps, after)
  check_reservations(now, request, day, steps)
  check_kept_parts(now, day, steps, after)
  check_units_work(now, request, steps, after)
}

// The same, as if nothing were reserved.
pub fn check_work(now: Fleet, request: Request, steps: [Step]) {
  claim if succeeds { does_the_work(now, request, steps) }

  after = rehearsal.rehearse(now, steps) catch refused { fail Problem.refused(refused) }
  check_limits(now, steps, after)
  check_units_work(now, request, steps, after)
}

fn check_units_work(now: Fleet, request: Request, steps: [Step], after: Fleet) {
  proved require is_outcome(now, steps, steps.size, after)
  claim if succeeds {
    every name in request.units { ends_whole(now, steps, name) }
  }

  if first_fault(after, request.units) is some(fault) { fail Problem.not_working(fault) }
  prove every name in request.units { ends_whole(now, steps, name) } by {
    plan.working_unit_ends_whole(now, steps, after, name)
  }
}

fn check_limits(now: Fleet, steps: [Step], after: Fleet) {
  proved require is_outcome(now, steps, steps.size, after)
  claim if succeeds { plan.stays_within_limits(now, steps) }

  for step in steps {
    if not after.parts[step.move.part].can_unplug(0) { fail Problem.over_limit(step.move.part) }
  }
}

fn check_reservations(now: Fleet, request: Request, day: Date, steps: [Step]) {
  claim if succeeds { disturbs_no_kept_unit(now, request, day, steps) }

  for step in steps {
    Move { from, to, .. } = step.move
    if not plan.may_open(now, request, day, from) { fail Problem.reserved(from) }
    if step.reason == :put_back { continue }
    if not plan.may_open(now, request, day, to) { fail Problem.reserved(to) }
  }
}

fn check_kept_parts(now: Fleet, day: Date, steps: [Step], after: Fleet) {
  proved require is_outcome(now, steps, steps.size, after)
  claim if succeeds { plan.robs_no_kept_unit(now, day, steps) }

  for serial, part in now.parts {
    if after.parts[serial].place != part.place and plan.has_to_stay(now, day, part) {
      fail Problem.reserved(part.place)
    }
  }
}

pub spec fn is_first_broken(now: Fleet, units: [Name], name: Name) -> Bool {
  not is_whole(now, name) and any at, unit in units {
    unit == name and every earlier in 0..at { is_whole(now, units[earlier]) }
  }
}

// A fault in the first of these units that doesn't work.
pub fn first_fault(now: Fleet, units: [Name]) -> Fault? {
  claim (result is none) == every unit in units { is_whole(now, unit) }
  claim if result is some(fault) { is_first_broken(now, units, fault.unit) }

  unit = try units.first_where(each => not now.works(each))
  for name, slot in now.units[unit].slots {
    part = now.part_at(Position { unit, slot: name })
    if part is not some(found) or not found.suits(slot) {
      return Fault { unit, slot: name, part: part?.serial }
    }
  }

  panic("a unit that doesn't work has a slot that needs work")
}

// A later job can only have taken this one's things while it had lapsed, and a change of date
// doesn't get them back. So this only fails if today's date has gone back, as when two copies of
// the service disagree about midnight.
pub fn check_not_taken(now: Fleet, job: Int, by: Date, steps: [Step]) {
  // If `by` has been put off to a done job's day or past it, that one's hold is just a reservation.
  var reserving = Set<Int>()
  for _, unit in now.units {
    reserving.extend(
      unit.holds.filter(hold => hold.is_done and hold.day <= by).map(hold => hold.job)
    )
  }

  for step in steps {
    holders = now.holders_of(step.move).filter(holder => not reserving.has(holder))
    if holders.max() is some(latest) and latest > job { fail Problem.taken(step.move.part, latest) }
  }
}

// What makes a plan acceptable. The planner only proposes steps, and `check` alone makes a Plan.
import json { Json }
import sql { Row }
import time { Date }
import ./fleet { Fleet, InBin, Move, Part, Place, Position, could_happen }
import ./name { Name }
import ./reasons { has_true_reason, hides_work }
import ./rehearsal { Step, can_be_done, is_outcome, place_after, removals }

// All that a plan starts from. `left_off` has the moves that would put back the covers that
// cancelled and lapsed jobs left off, whether or not they can still be made.
pub data Inventory { fleet: Fleet, left_off: List<Move> }

// `units` are the chosen ones. Parts wait in `bin` between steps, and replaced ones stay there.
pub data Request { units: List<Name>, today: Date, by: Date, bin: Name }

// A slot that the plan empties. `was_working` is about its unit, before the plan.
pub data Hole is Json, Row { unit: Name, slot: Name, part: Name, was_working: Bool }

pub type Plan {
  pub readonly day: Date,
  pub readonly steps: List<Step>,
  pub readonly holes: List<Hole>,
}

pub Plan is Json

pub type Flaw =
  | wrong_day
  | impossible_step
  | reserved_unit
  | held
  | loose_end
  | over_limit
  | stray_part
  | not_working
  | wrong_reason
  | needless_step

// Each promise has a section below, with its terms and the refusals that keep it.
pub fn check(inventory: Inventory, request: Request, day: Date, take steps: List<Step>) -> Plan {
  claim if succeeds {
    result.day == day and request.today <= day <= request.by and result.steps == old steps
  }

  claim if succeeds {
    (every at in 0..result.steps.size { can_be_done(inventory.fleet, result.steps, at) })
      and respects_reservations(inventory.fleet, request, day, result.steps)
      and robs_no_kept_unit(inventory.fleet, day, result.steps)
      and leaves_unfinished_jobs_alone(inventory.fleet, request, result.steps)
      and leaves_owed_parts_alone(inventory, request, result.steps)
      and stays_within_limits(inventory.fleet, result.steps)
      and leaves_no_stray_part(inventory.fleet, request, result.steps)
      and puts_covers_back(inventory.fleet, result.steps)
      and (every name in request.units { ends_whole(inventory.fleet, result.steps, name) })
      and gives_true_reasons(inventory.fleet, request, result.steps)
      and has_no_needless_step(inventory.fleet, result.steps)
      and lists_the_holes(result.holes, inventory.fleet, result.steps)
      and describes(result.holes, inventory.fleet)
  }

  start = inventory.fleet
  if not request.today <= day <= request.by { fail Flaw.wrong_day }
  after = rehearsal.rehearse(start, steps) catch _ { fail Flaw.impossible_step }

  check_reservations(start, request, day, steps, after)
  check_unfinished_jobs(start, request, steps)
  check_loose_ends(inventory, request, steps)
  check_limits(start, steps, after)
  check_no_strays(start, request, steps, after)
  check_units_work(start, request, steps, after)
  check_reasons(start, request, steps, after)
  check_steps_are_needed(start, steps, after)

  proof slots_left_empty(start, steps, after)
  Plan { day, steps, holes: holes_between(start, after) }
}

// ## Terms that several promises use

pub spec fn end_of(start: Fleet, steps: [Step], serial: Name) -> Place? {
  place_after(start, steps, steps.size, serial)
}

pub spec fn is_right_for(start: Fleet, part: Part, position: Position) -> Bool {
  start.slot_at(position) is some(slot)
    and part.kind == slot.kind
    and slot.revisions.has(part.revision)
    and not part.is_faulty
}

pub spec fn has_good_part(start: Fleet, position: Position) -> Bool {
  start.occupants.get(position) is some(serial)
    and start.parts.get(serial) is some(part)
    and is_right_for(start, part, position)
}

pub spec fn is_whole(start: Fleet, unit: Name) -> Bool {
  start.units.get(unit) is some(found)
    and every slot, _ in found.slots { has_good_part(start, Position { unit, slot }) }
}

// ## Reservations, and done jobs' holds

// Whether the work may be done at this place on this day, for all the tests that are booked.
pub spec fn disturbs_no_test(start: Fleet, request: Request, day: Date, place: Place) -> Bool {
  :unit(position) = place else return true
  unit = start.units.get(position.unit) else return false
  every reservation in unit.reservations {
    reservation.last_day < day or (request.units.has(position.unit) and day < reservation.first_day)
  }
}

// The same, for the demonstrations that done jobs hold units for.
pub spec fn disturbs_no_demonstration(
  start: Fleet,
  request: Request,
  day: Date,
  place: Place,
) -> Bool {
  :unit(position) = place else return true
  unit = start.units.get(position.unit) else return false
  every hold in unit.holds {
    if hold.is_done { hold.last_day < day or request.units.has(position.unit) }
  }
}

// A unit that's reserved, or that a done job holds, is only opened if it's a chosen one, and before
// any test.
spec fn respects_reservations(start: Fleet, request: Request, day: Date, steps: [Step]) -> Bool {
  every step in steps {
    disturbs_no_test(start, request, day, step.move.from)
      and disturbs_no_test(start, request, day, step.move.to)
      and disturbs_no_demonstration(start, request, day, step.move.from)
      and disturbs_no_demonstration(start, request, day, step.move.to)
  }
}

// Even then, it loses no good part.
pub spec fn robs_no_kept_unit(start: Fleet, day: Date, steps: [Step]) -> Bool {
  every serial, part in start.parts {
    if part.place is :unit(position)
        and is_right_for(start, part, position)
        and start.units.get(position.unit) is some(unit)
        and ((any reservation in unit.reservations { day <= reservation.last_day })
          or any hold in unit.holds { hold.is_done and day <= hold.last_day }) {
      end_of(start, steps, serial) == some(part.place)
    }
  }
}

fn check_reservations(start: Fleet, request: Request, day: Date, steps: [Step], after: Fleet) {
  proved require is_outcome(start, steps, steps.size, after)
  claim if succeeds { respects_reservations(start, request, day, steps) }
  claim if succeeds { robs_no_kept_unit(start, day, steps) }

  for step in steps {
    if not may_open(start, request, day, step.move.from) { fail Flaw.reserved_unit }
    if not may_open(start, request, day, step.move.to) { fail Flaw.reserved_unit }
  }

  for serial, part in start.parts {
    if part.place is not :unit(_) or after.parts[serial].place == part.place { continue }
    if has_to_stay(start, day, part) { fail Flaw.reserved_unit }
  }
}

pub fn may_open(start: Fleet, request: Request, day: Date, place: Place) -> Bool {
  claim result
    == (disturbs_no_test(start, request, day, place)
      and disturbs_no_demonstration(start, request, day, place))

  :unit(position) = place else return true
  unit = start.units.get(position.unit) else return false
  if request.units.has(position.unit) { not unit.is_under_test(day) } else { not unit.is_kept(day) }
}

pub fn has_to_stay(start: Fleet, day: Date, part: Part) -> Bool {
  :unit(position) = part.place else return false
  start.is_good_at(part, position) and start.units[position.unit].is_kept(day)
}

// ## Unfinished jobs' holds

spec fn has_no_unfinished_job(start: Fleet, name: Name) -> Bool {
  start.units.get(name) is some(unit) and every hold in unit.holds { hold.is_done }
}

// Nothing that an open or stuck job holds is chosen, opened or moved, on any day.
spec fn leaves_unfinished_jobs_alone(start: Fleet, request: Request, steps: [Step]) -> Bool {
  (every name in request.units { has_no_unfinished_job(start, name) }) and every step in steps {
    (if start.parts.get(step.move.part) is some(part) { part.held_by.is_empty() })
      and (if step.move.from is :unit(from) { has_no_unfinished_job(start, from.unit) })
      and (if step.move.to is :unit(to) { has_no_unfinished_job(start, to.unit) })
  }
}

fn check_unfinished_jobs(start: Fleet, request: Request, steps: [Step]) {
  claim if succeeds { leaves_unfinished_jobs_alone(start, request, steps) }

  if steps.any(step => start.touches_unfinished_job(step.move)) { fail Flaw.held }
  if request.units.any(unit => start.units[unit].has_unfinished_job()) { fail Flaw.held }
}

// ## Loose ends

// Whether a cover that was left off is owed to its unit: it can go back, no open or stuck job holds
// it or that unit, and the unit is reserved or held today, and isn't chosen.
spec fn is_owed(start: Fleet, request: Request, move: Move) -> Bool {
  could_happen(start, move)
    and start.parts.get(move.part) is some(part)
    and part.held_by.is_empty()
    and move.from is :bin(_)
    and move.to is :unit(home)
    and has_no_unfinished_job(start, home.unit)
    and not request.units.has(home.unit)
    and start.units.get(home.unit) is some(unit)
    and ((any reservation in unit.reservations { request.today <= reservation.last_day })
      or any hold in unit.holds { request.today <= hold.last_day })
}

// No step moves the part in a reserved or held unit's loose end, whatever day the plan is for.
spec fn leaves_owed_parts_alone(inventory: Inventory, request: Request, steps: [Step]) -> Bool {
  every move in inventory.left_off {
    if is_owed(inventory.fleet, request, move) {
      every step in steps { step.move.part != move.part }
    }
  }
}

fn check_loose_ends(inventory: Inventory, request: Request, steps: [Step]) {
  claim if succeeds { leaves_owed_parts_alone(inventory, request, steps) }

  owed = owed_parts(inventory, request)
  if steps.any(step => owed.has(step.move.part)) { fail Flaw.loose_end }
}

// The parts in the loose ends of units that are reserved or held today, and aren't chosen.
pub fn owed_parts(inventory: Inventory, request: Request) -> Set<Name> {
  claim every move in inventory.left_off {
    if is_owed(inventory.fleet, request, move) { result.has(move.part) }
  }

  start = inventory.fleet
  var owed = Set<Name>()
  for move in inventory.left_off {
    :unit(home) = move.to else continue
    if request.units.has(home.unit) or not start.is_loose_end(move) { continue }
    if start.units[home.unit].is_kept(request.today) { owed.add(move.part) }
  }

  owed
}

// ## Unplugging limits

// No part that's moved ends up past its limit.
pub spec fn stays_within_limits(start: Fleet, steps: [Step]) -> Bool {
  every step in steps {
    if start.parts.get(step.move.part) is some(part) and part.unplug_limit is some(limit) {
      part.unplugs + removals(steps, step.move.part) <= limit
    }
  }
}

fn check_limits(start: Fleet, steps: [Step], after: Fleet) {
  proved require is_outcome(start, steps, steps.size, after)
  claim if succeeds { stays_within_limits(start, steps) }

  for step in steps {
    if not after.parts[step.move.part].can_unplug(0) { fail Flaw.over_limit }
  }
}

// ## Where the parts end up

// Each part ends where it began, or in a chosen unit, or in the bin if it was replaced in one.
spec fn leaves_no_stray_part(start: Fleet, request: Request, steps: [Step]) -> Bool {
  every serial, part in start.parts {
    end_of(start, steps, serial) is some(end)
      and (end == part.place
        or (end is :unit(to) and request.units.has(to.unit))
        or (end is :bin(to)
          and to.bin == request.bin
          and part.place is :unit(from)
          and request.units.has(from.unit)
          and not is_right_for(start, part, from)))
  }
}

// What's said to be only in the way goes back.
spec fn puts_covers_back(start: Fleet, steps: [Step]) -> Bool {
  every step in steps {
    if step.reason == :reach { end_of(start, steps, step.move.part) == some(step.move.from) }
  }
}

fn check_no_strays(start: Fleet, request: Request, steps: [Step], after: Fleet) {
  proved require is_outcome(start, steps, steps.size, after)
  claim if succeeds { leaves_no_stray_part(start, request, steps) }
  claim if succeeds { puts_covers_back(start, steps) }

  for serial, part in start.parts {
    end = after.parts[serial].place
    if end != part.place and not may_end_at(start, request, part, end) { fail Flaw.stray_part }
  }

  for step in steps {
    if step.reason == :reach and after.parts[step.move.part].place != step.move.from {
      fail Flaw.stray_part
    }
  }
}

fn may_end_at(start: Fleet, request: Request, part: Part, end: Place) -> Bool {
  match end {
    :unit(to) => request.units.has(to.unit)
    :bin(to) => to.bin == request.bin
      and part.place is :unit(from)
      and request.units.has(from.unit)
      and not start.is_good_at(part, from)
    :scrap => false
  }
}

// ## The chosen units work

// Each of its slots ends with a good part.
pub spec fn ends_whole(start: Fleet, steps: [Step], name: Name) -> Bool {
  start.units.get(name) is some(unit) and every slot, _ in unit.slots {
    any serial, part in start.parts {
      end_of(start, steps, serial) == some(:unit(Position { unit: name, slot }))
        and is_right_for(start, part, Position { unit: name, slot })
    }
  }
}

fn check_units_work(start: Fleet, request: Request, steps: [Step], after: Fleet) {
  proved require is_outcome(start, steps, steps.size, after)
  claim if succeeds {
    every name in request.units { ends_whole(start, steps, name) }
  }

  if not request.units.all(unit => after.works(unit)) { fail Flaw.not_working }
  prove every name in request.units { ends_whole(start, steps, name) } by {
    working_unit_ends_whole(start, steps, after, name)
  }
}

pub proof fn working_unit_ends_whole(start: Fleet, steps: [Step], after: Fleet, name: Name) {
  require is_outcome(start, steps, steps.size, after), is_whole(after, name)
  claim ends_whole(start, steps, name)
}

// ## Each step is what it says, and is needed

spec fn gives_true_reasons(start: Fleet, request: Request, steps: [Step]) -> Bool {
  every step in steps { has_true_reason(start, request, steps, step) }
}

fn check_reasons(start: Fleet, request: Request, steps: [Step], after: Fleet) {
  proved require is_outcome(start, steps, steps.size, after)
  claim if succeeds { gives_true_reasons(start, request, steps) }

  if not steps.all(step => reasons.is_truthful(start, request, after, step)) {
    fail Flaw.wrong_reason
  }
}

// No part is unplugged twice, and no cover comes off for nothing.
spec fn has_no_needless_step(start: Fleet, steps: [Step]) -> Bool {
  every step in steps {
    removals(steps, step.move.part) <= 1
      and (step.reason != :reach or hides_work(start, steps, step.move.from))
  }
}

fn check_steps_are_needed(start: Fleet, steps: [Step], after: Fleet) {
  proved require is_outcome(start, steps, steps.size, after)
  claim if succeeds { has_no_needless_step(start, steps) }

  for step in steps {
    unplugs = after.parts[step.move.part].unplugs - start.parts[step.move.part].unplugs
    if unplugs > 1 { fail Flaw.needless_step }
  }

  if not reasons.reaches_only_for_work(start, steps) { fail Flaw.needless_step }
}

// ## The holes

spec fn ends_empty(start: Fleet, steps: [Step], position: Position) -> Bool {
  every serial: Name { end_of(start, steps, serial) != some(:unit(position)) }
}

spec fn has_hole(holes: [Hole], position: Position) -> Bool {
  any hole in holes { hole.unit == position.unit and hole.slot == position.slot }
}

// The holes are the slots that had a part and end with none.
spec fn lists_the_holes(holes: [Hole], start: Fleet, steps: [Step]) -> Bool {
  every position: Position {
    has_hole(holes, position)
      == (start.occupants.has(position) and ends_empty(start, steps, position))
  }
}

// Each is listed once, with the part that it had, and whether its unit worked.
spec fn describes(holes: [Hole], start: Fleet) -> Bool {
  every at, hole in holes {
    position = Position { unit: hole.unit, slot: hole.slot }
    start.occupants.get(position) == some(hole.part)
      and hole.was_working == is_whole(start, hole.unit)
      and not has_hole(holes[..at], position)
  }
}

fn holes_between(start: Fleet, after: Fleet) -> List<Hole> {
  claim every position: Position {
    has_hole(result, position)
      == (start.occupants.has(position) and not after.occupants.has(position))
  }

  claim describes(result, start)

  var holes = List<Hole>()
  for position, part in start.occupants {
    if after.occupants.has(position) { continue }
    holes.push(Hole {
      unit: position.unit,
      slot: position.slot,
      part,
      was_working: start.works(position.unit),
    })
  }

  holes
}

proof fn slots_left_empty(start: Fleet, steps: [Step], after: Fleet) {
  require is_outcome(start, steps, steps.size, after)
  claim every position: Position {
    ends_empty(start, steps, position) == not after.occupants.has(position)
  }
}

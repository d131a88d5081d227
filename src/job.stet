// A job is a plan that a lead has accepted. Its state isn't stored, but follows from the fleet and
// the date.
import sql { Row }
import time { Date }
import ./fleet { Fleet, Move }
import ./name { Name }
import ./plan { Request, disturbs_no_demonstration, disturbs_no_test, ends_whole, is_whole }
import ./problem { Problem }
import ./rehearsal { Step, can_be_done, is_outcome }

// `units` are the chosen ones, and `donors` the others in its steps. The steps are kept apart,
// since there can be thousands. The first `steps_done` of them are done.
pub data Job {
  id: Int,
  units: List<Name>,
  donors: List<Name>,
  by: Date,
  bin: Name,
  day: Date,
  step_count: Int,
  steps_done: Int,
  is_cancelled: Bool,
}

pub Job is Row { by as "last_day" }

pub type State = cancelled | done(Problem?) | lapsed | stuck(Problem) | open

pub fn Job.request(self, today: Date) -> Request {
  Request { units: @units, today, by: @by, bin: @bin }
}

pub fn Job.is_done(self) -> Bool { @steps_done == @step_count }

// How far it has got, whatever has happened to the fleet. An unfinished job is open or stuck.
pub type Stage = cancelled | done | lapsed | unfinished

pub fn Job.stage(self, today: Date) -> Stage {
  if @is_cancelled { return :cancelled }
  if @is_done() { return :done }
  if @by < today { :lapsed } else { :unfinished }
}

// The units that it holds for its demonstration, once it's done.
pub fn Job.units_on_show(self, today: Date) -> [Name] {
  if @stage(today) == :done and today <= @by { @units } else { [] }
}

// Its state, unless it's unfinished. `now` needs only its `units_on_show`.
pub fn Job.ending(self, now: Fleet, today: Date) -> State? {
  match @stage(today) {
    :cancelled => :cancelled
    :done => {
      fault = problem.first_fault(now, @units_on_show(today)) else return :done(none)
      :done(Problem.broken(fault))
    }
    :lapsed => :lapsed
    :unfinished => none
  }
}

// Here and below, `steps` are all of the job's, and `now` may lack a part that's in none of its
// units.
pub fn Job.state(self, steps: [Step], now: Fleet, today: Date) -> State {
  claim if result == :open {
    not @is_cancelled
      and today <= @by
      and is_sound(now, @request(today), max(today, @day), steps[@steps_done..])
  }

  // A done job has a problem just when it holds a unit that doesn't work, and names the first.
  claim (result is :done(_)) == (not @is_cancelled and @steps_done == @step_count)
  claim if result is :done(found) {
    (found is not none) == (today <= @by and any unit in @units { not is_whole(now, unit) })
  }

  claim if result is :done(some(found)) {
    found is :broken(fault) and problem.is_first_broken(now, @units, fault.unit)
  }

  if @ending(now, today) is some(ended) { return ended }
  @check_steps_left(steps, now, today, minds_reservations: true) catch found {
    return :stuck(found)
  }

  :open
}

// A step that may be done now. Only `Job.turn` makes one.
pub type Turn { pub readonly job: Int, pub readonly number: Int, pub readonly move: Move }

pub type OutOfTurn = not_open | too_early | out_of_order

pub fn Job.turn(self, number: Int, steps: [Step], now: Fleet, today: Date) -> Turn {
  claim if succeeds {
    not @is_cancelled
      and @day <= today <= @by
      and number == @steps_done + 1
      and does_the_work(now, @request(today), steps[@steps_done..])
      and (is_sound(now, @request(today), today, steps[@steps_done..])
        or steps[@steps_done].reason == :put_back)
  }

  claim if succeeds {
    result == Turn { job: @id, number, move: steps[number - 1].move }
  }

  if @stage(today) != :unfinished { fail OutOfTurn.not_open }

  // No reservation stops a cover going back, even one that has the job stuck over a later step.
  is_next = number == @steps_done + 1
  is_put_back = is_next and steps[@steps_done].reason == :put_back
  @check_steps_left(steps, now, today, minds_reservations: not is_put_back) catch _ {
    fail OutOfTurn.not_open
  }

  if today < @day { fail OutOfTurn.too_early }
  if not is_next { fail OutOfTurn.out_of_order }
  Turn { job: @id, number, move: steps[number - 1].move }
}

// ## Whether the remaining steps can be done

// What a plan promises, as far as that's still up to the remaining steps, apart from reservations.
spec fn does_the_work(now: Fleet, request: Request, steps: [Step]) -> Bool {
  (every at in 0..steps.size { can_be_done(now, steps, at) })
    and plan.stays_within_limits(now, steps)
    and every name in request.units { ends_whole(now, steps, name) }
}

// As for a plan, except that a cover may always go back.
spec fn disturbs_no_kept_unit(now: Fleet, request: Request, day: Date, steps: [Step]) -> Bool {
  every step in steps {
    disturbs_no_test(now, request, day, step.move.from)
      and disturbs_no_demonstration(now, request, day, step.move.from)
      and (step.reason == :put_back
        or (disturbs_no_test(now, request, day, step.move.to)
          and disturbs_no_demonstration(now, request, day, step.move.to)))
  }
}

spec fn is_sound(now: Fleet, request: Request, day: Date, steps: [Step]) -> Bool {
  does_the_work(now, request, steps)
    and disturbs_no_kept_unit(now, request, day, steps)
    and plan.robs_no_kept_unit(now, day, steps)
}

// Fails with the job's problem. If it has several, the order of these checks says which is named.
fn Job.check_steps_left(self, steps: [Step], now: Fleet, today: Date, minds_reservations: Bool) {
  claim if succeeds { does_the_work(now, @request(today), steps[@steps_done..]) }
  claim if succeeds and minds_reservations {
    is_sound(now, @request(today), max(today, @day), steps[@steps_done..])
  }

  (request, day, left) = (@request(today), max(today, @day), steps[@steps_done..])
  after = rehearsal.rehearse(now, left) catch refused { fail Problem.refused(refused) }
  check_limits(now, left, after)
  if minds_reservations {
    check_reservations(now, request, day, left)
    check_kept_parts(now, day, left, after)
  }

  check_units_work(now, request, left, after)
  check_not_taken(now, @id, @by, left)
}

fn check_limits(now: Fleet, steps: [Step], after: Fleet) {
  proved require is_outcome(now, steps, steps.size, after)
  claim if succeeds { plan.stays_within_limits(now, steps) }

  for step in steps {
    if not after.parts[step.move.part].can_unplug(0) { fail Problem.over_limit(step.move.part) }
  }
}

fn check_reservations(now: Fleet, request: Request, day: Date, steps: [Step]) {
  claim if succeeds { disturbs_no_kept_unit(now, request, day, steps) }

  for step in steps {
    Move { from, to, .. } = step.move
    if not plan.may_open(now, request, day, from) { fail Problem.reserved(from) }
    if step.reason == :put_back { continue }
    if not plan.may_open(now, request, day, to) { fail Problem.reserved(to) }
  }
}

fn check_kept_parts(now: Fleet, day: Date, steps: [Step], after: Fleet) {
  proved require is_outcome(now, steps, steps.size, after)
  claim if succeeds { plan.robs_no_kept_unit(now, day, steps) }

  for serial, part in now.parts {
    if after.parts[serial].place != part.place and plan.has_to_stay(now, day, part) {
      fail Problem.reserved(part.place)
    }
  }
}

fn check_units_work(now: Fleet, request: Request, steps: [Step], after: Fleet) {
  proved require is_outcome(now, steps, steps.size, after)
  claim if succeeds {
    every name in request.units { ends_whole(now, steps, name) }
  }

  if problem.first_fault(after, request.units) is some(fault) { fail Problem.not_working(fault) }
  prove every name in request.units { ends_whole(now, steps, name) } by {
    plan.working_unit_ends_whole(now, steps, after, name)
  }
}

// A later job can only have taken this one's things while it had lapsed, and a change of date
// doesn't get them back. So this only fails if today's date has gone back, as when two copies of
// the service disagree about midnight.
fn check_not_taken(now: Fleet, job: Int, by: Date, steps: [Step]) {
  // If `by` has been put off to a done job's day or past it, that one's hold is just a reservation.
  var reserving = Set<Int>()
  for _, unit in now.units {
    reserving.extend(
      unit.holds.filter(hold => hold.is_done and hold.day <= by).map(hold => hold.job)
    )
  }

  for step in steps {
    holders = now.holders_of(step.move).filter(holder => not reserving.has(holder))
    if holders.max() is some(latest) and latest > job { fail Problem.taken(step.move.part, latest) }
  }
}

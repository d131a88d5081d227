// A job is a plan that a lead has accepted. Its state isn't stored, but follows from the fleet and
// the date.
import sql { Row }
import time { Date }
import ./fleet { Fleet, Move }
import ./name { Name }
import ./plan { Request, is_whole }
import ./problem { Problem }
import ./rehearsal { Step }

// `units` are the chosen ones, and `donors` the others in its steps. The steps are kept apart,
// since there can be thousands. The first `steps_done` of them are done.
pub data Job {
  id: Int,
  units: List<Name>,
  donors: List<Name>,
  by: Date,
  bin: Name,
  day: Date,
  step_count: Int,
  steps_done: Int,
  is_cancelled: Bool,
}

pub Job is Row { by as "last_day" }

pub type State = cancelled | done(Problem?) | lapsed | stuck(Problem) | open

pub fn Job.request(self, today: Date) -> Request {
  Request { units: @units, today, by: @by, bin: @bin }
}

pub fn Job.is_done(self) -> Bool { @steps_done == @step_count }

// Its state, if that doesn't depend on the fleet.
pub fn Job.ending(self, today: Date) -> State? {
  if @is_cancelled { return :cancelled }
  if @by < today {
    return if @is_done() { :done(none) } else { :lapsed }
  }

  none
}

// Here and below, `steps` are all of the job's, and `now` may lack a part that's in none of its
// units. A done job's state needs only its chosen units.
pub fn Job.state(self, steps: [Step], now: Fleet, today: Date) -> State {
  claim if result == :open {
    not @is_cancelled
      and today <= @by
      and problem.is_sound(now, @request(today), max(today, @day), steps[@steps_done..])
  }

  // A done job has a problem just when it holds a unit that doesn't work, and names the first.
  claim (result is :done(_)) == (not @is_cancelled and @steps_done == @step_count)
  claim if result is :done(found) {
    (found is not none) == (today <= @by and any unit in @units { not is_whole(now, unit) })
  }

  claim if result is :done(some(found)) {
    found is :broken(fault) and problem.is_first_broken(now, @units, fault.unit)
  }

  if @ending(today) is some(ended) { return ended }
  if @is_done() {
    fault = problem.first_fault(now, @units) else return :done(none)
    return :done(Problem.broken(fault))
  }

  left = steps[@steps_done..]
  problem.check_steps(now, @request(today), max(today, @day), left) catch found {
    return :stuck(found)
  }

  problem.check_not_taken(now, @id, @by, left) catch found { return :stuck(found) }
  :open
}

// A step that may be done now. Only `Job.turn` makes one.
pub type Turn { pub readonly job: Int, pub readonly number: Int, pub readonly move: Move }

pub type OutOfTurn = not_open | too_early | out_of_order

pub fn Job.turn(self, number: Int, steps: [Step], now: Fleet, today: Date) -> Turn {
  claim if succeeds {
    not @is_cancelled
      and @day <= today <= @by
      and number == @steps_done + 1
      and problem.does_the_work(now, @request(today), steps[@steps_done..])
      and (problem.is_sound(now, @request(today), today, steps[@steps_done..])
        or steps[@steps_done].reason == :put_back)
  }

  claim if succeeds {
    result == Turn { job: @id, number, move: steps[number - 1].move }
  }

  match @state(steps, now, today) {
    :open => {}
    :stuck(:reserved(_)) if @may_put_back(number, steps, now, today) => {}
    else => fail OutOfTurn.not_open
  }

  if today < @day { fail OutOfTurn.too_early }
  if number != @steps_done + 1 { fail OutOfTurn.out_of_order }
  Turn { job: @id, number, move: steps[number - 1].move }
}

// Whether that's the next step, is a `put_back`, and could be done if nothing were reserved.
fn Job.may_put_back(self, number: Int, steps: [Step], now: Fleet, today: Date) -> Bool {
  left = steps[@steps_done..]
  if number != @steps_done + 1 or left[0].reason != :put_back { return false }

  problem.check_work(now, @request(today), left) catch _ { return false }
  problem.check_not_taken(now, @id, @by, left) catch _ { return false }
  true
}

// The covers that a cancelled or lapsed job took off, and that can now be put back.
pub fn Job.loose_ends(self, steps: [Step], now: Fleet, today: Date) -> List<Move> {
  if @ending(today) is not some(:cancelled | :lapsed) { return [] }

  reaches = steps[..@steps_done].filter(step => step.reason == :reach)
  taken_off = Set.of(reaches.map(step => copy step.move.part))

  // They go back from the inside out, so none is in the way of a later one.
  steps[@steps_done..]
    .filter(step => step.reason == :put_back and taken_off.has(step.move.part))
    .map(step => copy step.move)
    .filter(move => now.is_loose_end(move))
}

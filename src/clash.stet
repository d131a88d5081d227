// Whether two jobs can hold their things at once. A new job's plan keeps clear of the others, but a
// later date gives a job days that its plan never looked at.
import time { Date }
import ./fleet { Place }
import ./job { Job }
import ./name { Name }
import ./rehearsal { Step }

// A job with all of its steps. A done job's aren't looked at, and may be left out.
pub data Work { job: Job, steps: List<Step> }

// ## The terms of the claims

spec fn has_unit(job: Job, unit: Name) -> Bool { job.units.has(unit) or job.donors.has(unit) }

spec fn have_nothing_in_common(one: Work, other: Work) -> Bool {
  (every unit: Name { not (has_unit(one.job, unit) and has_unit(other.job, unit)) })
    and every mine in one.steps {
      every theirs in other.steps { mine.move.part != theirs.move.part }
    }
}

// Whether this end of the step is in none of the done job's units, or else only mends it.
spec fn is_harmless(job: Job, step: Step, place: Place, done: Job) -> Bool {
  :unit(position) = place else return true
  not done.units.has(position.unit) or (job.units.has(position.unit) and step.reason != :borrow)
}

spec fn spares(work: Work, done: Job) -> Bool {
  done.by < work.job.day or every at, step in work.steps {
    at < work.job.steps_done
      or (is_harmless(work.job, step, step.move.from, done)
        and is_harmless(work.job, step, step.move.to, done))
  }
}

// Whether the date adds no day on which one of them would take what the other holds.
pub spec fn keeps_clear(work: Work, by: Date, other: Work) -> Bool {
  has_steps_left = work.job.steps_done != work.job.step_count
  other_has_steps_left = other.job.steps_done != other.job.step_count
  by <= work.job.by or other.job.by <= work.job.by or match (has_steps_left, other_has_steps_left) {
    (true, true) => have_nothing_in_common(work, other)
    (true, false) => spares(work, other.job)
    (false, true) => spares(other, Job { ..work.job, by })
    (false, false) => true
  }
}

// ## The check

// The first of the `others` that the job would clash with, on a day that this date adds. They all
// have to be holding their things.
pub fn first_in_the_way(work: Work, by: Date, others: [Work]) -> Int? {
  claim if result is none {
    every other in others { keeps_clear(work, by, other) }
  }

  claim if result is some(id) {
    any other in others { other.job.id == id and not keeps_clear(work, by, other) }
  }

  moved = Work { job: Job { ..work.job, by }, steps: work.steps }
  for other in others {
    if work.job.by < min(by, other.job.by) and clash(moved, other) { return other.job.id }
  }

  none
}

fn clash(one: Work, other: Work) -> Bool {
  match (one.job.is_done(), other.job.is_done()) {
    (true, true) => false
    (true, false) => would_rob(other, one.job)
    (false, true) => would_rob(one, other.job)
    (false, false) => share_anything(one, other)
  }
}

fn share_anything(one: Work, other: Work) -> Bool {
  claim result == not have_nothing_in_common(one, other)

  units = one.job.units + one.job.donors
  parts = Set.of(other.steps.map(step => copy step.move.part))
  units.any(unit => other.job.units.has(unit) or other.job.donors.has(unit))
    or one.steps.any(step => parts.has(step.move.part))
}

// As for a plan, it's fine to wait for a done job's hold to end, or to choose its unit and mend it.
fn would_rob(work: Work, done: Job) -> Bool {
  claim result == not spares(work, done)

  work.job.day <= done.by and work.steps[work.job.steps_done..].any(step => {
    [step.move.from, step.move.to].any(place => {
      place is :unit(position)
        and done.units.has(position.unit)
        and (step.reason == :borrow or not work.job.units.has(position.unit))
    })
  })
}

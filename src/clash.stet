// Whether two jobs can hold their things at once. A new job's plan keeps clear of the others, but a
// later date gives a job days that its plan never looked at.
import time { Date }
import ./job { Job }
import ./rehearsal { Step }

// A job with all of its steps. A done job's aren't looked at, and may be left out.
pub data Work { job: Job, steps: List<Step> }

// The first of the `others` that the job would clash with, on a day that this date adds. They all
// have to be holding their things.
pub fn first_in_the_way(work: Work, by: Date, others: [Work]) -> Int? {
  moved = Work { job: Job { ..work.job, by }, steps: work.steps }
  for other in others {
    if work.job.by < min(by, other.job.by) and clash(moved, other) { return other.job.id }
  }

  none
}

fn clash(one: Work, other: Work) -> Bool {
  match (one.job.is_done(), other.job.is_done()) {
    (true, true) => false
    (true, false) => would_rob(other, one.job)
    (false, true) => would_rob(one, other.job)
    (false, false) => share_anything(one, other)
  }
}

fn share_anything(one: Work, other: Work) -> Bool {
  units = one.job.units + one.job.donors
  parts = Set.of(other.steps.map(step => copy step.move.part))
  units.any(unit => other.job.units.has(unit) or other.job.donors.has(unit))
    or one.steps.any(step => parts.has(step.move.part))
}

// As for a plan, it's fine to wait for a done job's hold to end, or to choose its unit and mend it.
fn would_rob(work: Work, done: Job) -> Bool {
  work.job.day <= done.by and work.steps[work.job.steps_done..].any(step => {
    [step.move.from, step.move.to].any(place => {
      place is :unit(position)
        and done.units.has(position.unit)
        and (step.reason == :borrow or not work.job.units.has(position.unit))
    })
  })
}

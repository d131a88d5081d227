// The covers that cancelled and lapsed jobs left off.
//
// A cover is left off if the last thing that its job did to it was a `reach`, and undoing that step
// would put it back. That move is a loose end for as long as `Fleet.is_loose_end` allows it.
//
// A job shows its own loose ends, and a plan has to keep clear of the same ones. So `left_off_by`
// and `left_off_by_all` have to pick the same steps, which src/scenes/loose_ends.tests checks. The
// second is in SQL because there's no limit to how many jobs have been given up.
import sql { Row }
import time { Date }
import server/db { Tx }
import ./access { Reader }
import ./fleet { Fleet, Move }
import ./job { Job }
import ./name { Name }
import ./rehearsal { Step }
import ./stored { PlaceRow }

fn undo(reach: Move) -> Move { Move { part: reach.part, from: reach.to, to: reach.from } }

fn left_off_by(job: Job, steps: [Step], today: Date) -> List<Move> {
  if job.stage(today) is not :cancelled | :lapsed { return [] }

  var latest = Map<Name, Int>()
  for at, step in steps[..job.steps_done] { latest[step.move.part] = at }
  latest.values().filter(at => steps[at].reason == :reach).map(at => undo(steps[at].move))
}

data ReachRow is Row { part: Name, from_unit: Name?, from_slot: Name?, to_bin: Name? }

// Each is listed once, however many jobs there have been.
pub fn left_off_by_all(edit tx: Tx, caller: Reader, today: Date) -> List<Move> {
  given_up =
    access.jobs(caller).where("(is_cancelled or last_day < {today}) and steps_done < step_count")
  reaches = tx.all<ReachRow>("""
    select distinct part, from_unit, from_slot, to_bin from (
      select distinct on (job.id, job_step.part) job_step.*
      from {given_up} join {access.job_steps(caller)}
        on job_step.job = job.id and job_step.number <= job.steps_done
      order by job.id, job_step.part, job_step.number desc) latest
    where reason = 'reach'
    """)

  reaches.map(reach => undo(Move {
    part: reach.part,
    from: PlaceRow { unit: reach.from_unit, slot: reach.from_slot }.place(),
    to: PlaceRow { bin: reach.to_bin }.place(),
  }))
}

// They're in the order that its plan would have made them, so none is in the way of a later one.
pub fn of_job(job: Job, steps: [Step], now: Fleet, today: Date) -> List<Move> {
  loose = Set.of(left_off_by(job, steps, today).filter(move => now.is_loose_end(move)))
  if loose.is_empty() { return [] }
  steps[job.steps_done..].filter(step => loose.has(step.move)).map(step => copy step.move)
}

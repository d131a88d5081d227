// Saves jobs, and reads them back.
import sql { Row }
import time { Date }
import server/db { Tx }
import server/row
import ./access { Lead, Reader }
import ./clash { Work }
import ./fleet { Fleet, Move }
import ./job { Job, Turn }
import ./name { Name }
import ./plan { Hole, Plan, Request }
import ./rehearsal { Reason, Step }
import ./stored { PlaceRow }

// No plan scraps a part.
data StepRow is Row {
  job: Int,
  number: Int,
  reason: Reason,
  part: Name,
  from_unit: Name?,
  from_slot: Name?,
  from_bin: Name?,
  to_unit: Name?,
  to_slot: Name?,
  to_bin: Name?,
}

fn StepRow.of(job: Int, number: Int, step: Step) -> StepRow {
  (from, to) = (PlaceRow.of(step.move.from), PlaceRow.of(step.move.to))
  StepRow {
    job,
    number,
    reason: step.reason,
    part: step.move.part,
    from_unit: from.unit,
    from_slot: from.slot,
    from_bin: from.bin,
    to_unit: to.unit,
    to_slot: to.slot,
    to_bin: to.bin,
  }
}

fn StepRow.step(self) -> Step {
  from = PlaceRow { unit: @from_unit, slot: @from_slot, bin: @from_bin }
  to = PlaceRow { unit: @to_unit, slot: @to_slot, bin: @to_bin }
  Step { reason: @reason, move: Move { part: @part, from: from.place(), to: to.place() } }
}

data HoleRow is Row { job: Int, number: Int, hole: Hole }

pub fn add(edit tx: Tx, lead: Lead, request: Request, accepted: Plan) -> Job {
  Plan { day, steps, holes } = accepted
  opened = stored.units_among(steps.flat_map(step => [step.move.from, step.move.to]))
  donors = opened.filter(unit => not request.units.has(unit))
  added = row.required(tx.execute_one<Job>("""
    insert into {access.jobs_for_lead(lead)} (units, donors, last_day, bin, day, step_count)
    values ({request.units}::text[], {donors}::text[], {request.by}, {request.bin}, {day}, {steps.size})
    returning *
    """))

  _ = tx.insert_all(
    access.job_steps_for_lead(lead),
    List.filled_by(steps.size, at => StepRow.of(added.id, at + 1, steps[at])),
  )
  _ = tx.insert_all(
    access.job_holes_for_lead(lead),
    List.filled_by(holes.size, at => HoleRow { job: added.id, number: at + 1, hole: holes[at] }),
  )
  added
}

pub fn set_date(edit tx: Tx, lead: Lead, job: Job, by: Date) {
  tx.must_change("update {access.jobs_for_lead(lead)} set last_day = {by} where id = {job.id}")
}

pub fn find(edit tx: Tx, caller: Reader, id: Int) -> Job? { tx.find<Job>(access.jobs(caller), id) }

pub fn others_holding(edit tx: Tx, caller: Reader, job: Job, today: Date) -> List<Work> {
  tx.all<Job>("select * from {stored.holding_jobs(caller, today)} where id <> {job.id} order by id")
    .map(other => Work {
      job: other,
      steps: if other.is_done() { [] } else { steps(edit tx, caller, other) },
    })
}

pub fn steps(edit tx: Tx, caller: Reader, job: Job) -> List<Step> {
  tx.all<StepRow>("select * from {access.job_steps(caller)} where job = {job.id} order by number")
    .map(each => each.step())
}

pub fn holes(edit tx: Tx, caller: Reader, job: Job) -> List<Hole> {
  tx.all<Hole>("select * from {access.job_holes(caller)} where job = {job.id} order by number")
}

// The job's units, and the parts of these steps. A part that's now in another unit is left out, so
// its move is refused, as it would be in the whole fleet.
pub fn load_units_of(edit tx: Tx, caller: Reader, job: Job, steps: [Step], today: Date) -> Fleet {
  var loaded = stored.load_units(edit tx, caller, job.units + job.donors, today)
  serials = steps.map(step => copy step.move.part)
  loose = tx.all<stored.PartRow>("""
    select * from {stored.parts(caller, today)}
    where unit is null and serial = any({serials}) order by serial
    """)
  stored.add_parts(edit loaded, loose.map(each => each.part()))
  loaded
}

// The step that this move is, if it would be accepted now.
pub fn turn_for(edit tx: Tx, caller: Reader, move: Move, today: Date) -> Turn? {
  waiting = tx.all<Job>("""
    select job.* from {stored.holding_jobs(caller, today)} join {access.job_steps(caller)}
      on job_step.job = job.id and job_step.number = job.steps_done + 1
    where job_step.part = {move.part}
    """)

  for job in waiting {
    all = steps(edit tx, caller, job)
    if all[job.steps_done].move != move { continue }

    now = load_units_of(edit tx, caller, job, all, today)
    return job.turn(job.steps_done + 1, all, now, today) catch _ { continue }
  }

  none
}

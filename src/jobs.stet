// The routes that accept a plan as a job, and follow it.
import error
import format
import json { Json }
import time { Date }
import server/db { Page, Tx }
import server/http { Created }
import server/row
import server/row_ids
import server/verbs { Verbs }
import ./access { Lead, LeadReader, Login, Reader, Writer }
import ./calendar
import ./catalog { Paging, UnplugCount }
import ./clash { Work }
import ./fleet { Fleet, Move }
import ./history { Note }
import ./job { Job, OutOfTurn, State }
import ./loose_ends
import ./name { Name }
import ./parts { NewMove, Recorded }
import ./plan { Hole, Inventory, Plan, Request }
import ./planner { Answer }
import ./plans
import ./rehearsal { Reason, Step }
import ./stored
import ./stored_jobs
import ./units

pub fn add_routes(edit router: http.Router<Login>) {
  router.with(units.reading_the_fleet, group => {
    group.change_after("POST /jobs", propose_job, accept_job)
    group.query("GET /jobs", list_jobs)
    group.query("GET /jobs/:id", show_job)
    group.change("PATCH /jobs/:id", change_date)
    group.change("POST /jobs/:id/steps/:number", do_step)
  })

  router.change("DELETE /jobs/:id", cancel_job)
}

// A plan reads every hold.
const max_holding = 200

// `others` is how many jobs hold anything, apart from the one that's to.
fn check_quota(others: Int) {
  if others >= max_holding {
    fail error.conflict("at most {max_holding} jobs can hold anything at once", code: "over_quota")
  }
}

data Summary is Json {
  id: Int,
  units: List<Name>,
  by: Date,
  bin: Name,
  state: Text,
  problem: Text?,
  day: Date,
}

fn Summary.of(job: Job, state: State) -> Summary {
  Job { id, units: chosen, by, bin, day, .. } = job
  problem: Text? = if state is :stuck(found) | :done(some(found)) { found.in_words() } else { none }
  Summary { id, units: chosen, by, bin, state: name_of(state), problem, day }
}

table name_of(state: State) -> Str {
  :cancelled => "cancelled"
  :done(_)   => "done"
  :lapsed    => "lapsed"
  :stuck(_)  => "stuck"
  :open      => "open"
}

data StepView is Json { number: Int, reason: Reason, move: Move, is_done: Bool }

data JobView is Json {
  summary: format.Flat<Summary>,
  steps: List<StepView>,
  holes: List<Hole>,
  loose_ends: List<Move>,
}

// Nothing that a job names is ever deleted, so a repeat can always be sent the first reply.
JobView is row_ids.Searchable {
  skip summary
  skip steps
  skip holes
  skip loose_ends
}

fn view(job: Job, steps: [Step], holes: [Hole], now: Fleet, today: Date) -> JobView {
  JobView {
    summary: format.Flat(Summary.of(job, job.state(steps, now, today))),
    steps: List.filled_by(steps.size, at => StepView {
      number: at + 1,
      reason: steps[at].reason,
      move: steps[at].move,
      is_done: at < job.steps_done,
    }),
    holes,
    loose_ends: loose_ends.of_job(job, steps, now, today),
  }
}

data NewJob is Json { units: List<Name>, by: Date, bin: Name }

data Proposal { request: Request, plan: Plan }

fn plan_in(take answer: Answer) -> Plan {
  :possible(proposed) = answer
    else fail error.conflict("there's no plan for that, and GET /plan says why", code: "impossible")

  proposed
}

// A large fleet's plan takes seconds, so it's made before the transaction begins.
fn propose_job(
  lead: LeadReader,
  take _: http.CallKey,
  call: http.Request,
  new: NewJob,
) -> Proposal {
  wish = plans.Wish { unit: new.units, by: new.by, bin: new.bin }
  (request, answer) = plans.answer(lead.signed_in(), call, wish, "units")
  Proposal { request, plan: plan_in(answer) }
}

fn accept_job(reader: LeadReader, edit tx: Tx, proposal: Proposal) -> Created<JobView> {
  // What's saved has passed the check against the fleet and the holds that this transaction read.
  claim before stored_jobs.add(_, _, wanted, saved) {
    any plans.load_inventory(_, _, _) returned loaded {
      plan.check(loaded, wanted, saved.day, saved.steps) returns checked and checked == saved
    }
  }

  lead = reader.to_lead(edit tx)
  request = proposal.request
  holding = tx.one<Int>("select count(*) from {stored.holding_jobs(lead.caller, request.today)}")
  check_quota(row.required(holding))

  now = plans.load_inventory(edit tx, lead.caller, request.today)
  accepted = up_to_date(edit tx, now, proposal)
  added = stored_jobs.add(edit tx, lead, request, accepted)
  Created(view(added, accepted.steps, accepted.holes, now.fleet, request.today))
}

// Plans again if another job or a move has spoiled the proposal since it was made.
fn up_to_date(edit tx: Tx, now: Inventory, proposal: Proposal) -> Plan {
  claim if succeeds {
    plan.check(now, proposal.request, result.day, result.steps) returns checked
      and checked == result
  }

  Proposal { request, plan: proposed } = proposal
  if (plan.check(now, request, proposed.day, proposed.steps) == proposed) catch _ { false } {
    return proposed
  }

  // The database would otherwise end a transaction that's silent for 3 s.
  _ = tx.one<Text>("select set_config('idle_in_transaction_session_timeout', '20s', true)")
  plan_in(planner.propose(now, request))
}

fn list_jobs(caller: Reader, edit tx: Tx, paging: Paging) -> Page<Summary> {
  page = tx.page<Job>(access.jobs(caller), "id", paging.page())
  today = calendar.today()

  // Many done jobs may hold the same units, so those are read once.
  names = Set.of(page.items.flat_map(job => copy job.units_on_show(today))).keys()
  on_show = stored.load_units(edit tx, caller, names, today)

  var items = List<Summary>()
  for job in page.items {
    state = job.ending(on_show, today) else {
      steps = stored_jobs.steps(edit tx, caller, job)
      job.state(steps, stored_jobs.load_units_of(edit tx, caller, job, steps, today), today)
    }

    items.push(Summary.of(job, state))
  }

  Page { items, next: page.next }
}

fn show_job(caller: Reader, edit tx: Tx, id: Int) -> JobView {
  job = error.found(stored_jobs.find(edit tx, caller, id))
  today = calendar.today()
  load_view(edit tx, caller, job, stored_jobs.steps(edit tx, caller, job), today)
}

fn load_view(edit tx: Tx, caller: Reader, job: Job, steps: [Step], today: Date) -> JobView {
  now = stored_jobs.load_units_of(edit tx, caller, job, steps, today)
  view(job, steps, stored_jobs.holes(edit tx, caller, job), now, today)
}

data NewDate is Json { by: Date }

fn change_date(lead: Lead, edit tx: Tx, id: Int, new: NewDate) -> JobView {
  // What's saved is the date that was sent, and it's clear of the jobs that this transaction read.
  claim before stored_jobs.set_date(_, _, saved, by) {
    by == new.by
      and saved.day <= by
      and not saved.is_cancelled
      and any stored_jobs.steps(_, _, of_job) returned steps {
        of_job == saved and any stored_jobs.others_holding(_, _, apart_from, _) returned others {
          apart_from == saved
            and others.size < 200
            and every other in others { clash.keeps_clear(Work { job: saved, steps }, by, other) }
        }
      }
  }

  // It writes nothing but the date.
  claim never uses db.Db.write except [stored_jobs.set_date]

  caller = lead.caller
  job = error.found(stored_jobs.find(edit tx, caller, id))
  today = calendar.today()
  plans.check_date(new.by, today)

  if job.is_cancelled {
    fail error.conflict("the job has been cancelled", code: "cancelled")
  }

  if new.by < job.day {
    fail error.conflict("the job's work is for a later day", code: "too_early")
  }

  others = stored_jobs.others_holding(edit tx, caller, job, today)
  check_quota(others.size)

  // A job that hasn't lapsed is checked too, since it may have for whoever accepted another just
  // now.
  steps = stored_jobs.steps(edit tx, caller, job)
  if clash.first_in_the_way(Work { job, steps }, new.by, others) is some(other) {
    fail error.conflict("that would take a unit or a part that job {other} holds", code: "held")
  }

  stored_jobs.set_date(edit tx, lead, job, new.by)
  load_view(edit tx, caller, Job { ..job, by: new.by }, steps, today)
}

data Remarks is Json { extra_unplugs: UnplugCount = 0, note: Note = "" }

fn do_step(
  user: Writer,
  edit tx: Tx,
  id: Int,
  number: Int,
  body: http.Later<http.Body>,
  sent: http.Later<Remarks>,
) -> Created<Recorded> {
  job = error.found(stored_jobs.find(edit tx, user.caller, id))
  if not 1 <= number <= job.step_count { fail error.not_found() }
  remarks = if body.read().bytes.is_empty() { Remarks {} } else { sent.read() }

  today = calendar.today()
  steps = stored_jobs.steps(edit tx, user.caller, job)
  now = stored_jobs.load_units_of(edit tx, user.caller, job, steps, today)
  turn = job.turn(number, steps, now, today) catch e { fail refused(e) }

  Move { part, from, to } = turn.move
  new = NewMove { part, from, to, extra_unplugs: remarks.extra_unplugs, note: remarks.note }
  parts.record_move(edit tx, user, new, turn, today)
}

fn refused(why: OutOfTurn) -> error.Error {
  match why {
    :not_open => error.conflict("the job isn't open", code: "not_open")
    :too_early => error.conflict("the job is for a later day", code: "too_early")
    :out_of_order => error.conflict("that isn't the job's next step", code: "out_of_order")
  }
}

fn cancel_job(lead: Lead, edit tx: Tx, id: Int) {
  tx.must_change("update {access.jobs_for_lead(lead)} set is_cancelled = true where id = {id}")
}

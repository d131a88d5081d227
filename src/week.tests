// Some days in the workshop, at random: jobs are accepted, worked on, upset, put off and cancelled
// through the routes. It keeps its own record of them, from the rules, and holds every reply up to
// that.
import json { Json }
import random
import time { Date }
import server/scenarios { Reply, day, move_clock }
import ./fleet { Hold, Move, Place }
import ./judge
import ./model
import ./name { Name }
import ./plan { Plan, Request }
import ./planner { Answer }
import ./rehearsal { Step }
import ./sample { Sample, at, bin, march }
import ./scene { lead }
import ./workshop

data Job { id: Int, request: Request, plan: Plan, done: Int = 0, is_cancelled: Bool = false }

// The world's holds and loose ends are brought up to date after each event. `seen` has what has
// come about.
data Week { world: Sample, today: Date, jobs: List<Job> = [], seen: Set<Text> = Set() }

pub fn live_through(first: Sample, seed: u64, events: Int) -> Set<Text> {
  workshop.enter(first)
  var rng = random.new(seed), week = Week { world: first, today: march(1) }
  for _ in 0..events {
    match rng.below(25) {
      0..=4 => week.accept(edit rng)
      5..=13 => week.work(edit rng)
      14 | 15 => week.move_by_hand(edit rng)
      16 => week.change_fault(edit rng)
      17 => week.reserve(edit rng)
      18 => week.cancel(edit rng)
      19..=22 => week.change_date(edit rng)
      else => week.sleep()
    }

    week.update_holds()
    week.world.left_off = week.jobs.flat_map(job => week.loose_ends(job))
    expect not week.has_clash()
    week.compare()
  }

  week.seen
}

// ## The rules

fn Job.is_finished(self) -> Bool { @done == @plan.steps.size }

fn Job.steps_left(self) -> [Step] { @plan.steps[@done..] }

fn is_at(move: Move, unit: Name) -> Bool {
  [move.from, move.to].any(place => place is :unit(position) and position.unit == unit)
}

fn Week.state(self, job: Job) -> Text {
  if job.is_cancelled { return "cancelled" }
  if job.is_finished() { return "done" }
  if job.request.by < @today { return "lapsed" }

  when = max(@today, job.plan.day)
  if model.can_finish(@world, job.request.units, when, job.steps_left()) { "open" } else { "stuck" }
}

// The first unit that a done job holds, and that doesn't work.
fn Week.first_broken(self, job: Job) -> Name? {
  if @state(job) != "done" { return none }
  job.request.units.first_where(unit => {
    @world.units[unit].holds.any(hold => hold.job == job.id) and not model.works(@world, unit)
  })
}

fn Week.refusal(self, job: Job, number: Int) -> Text? {
  state = @state(job)
  is_let_off = state == "stuck"
    and number == job.done + 1
    and model.can_go_on(@world, job.request.units, max(@today, job.plan.day), job.steps_left())
  if state != "open" and not is_let_off { return "not_open" }
  if @today < job.plan.day { return "too_early" }
  if number != job.done + 1 { return "out_of_order" }
  none
}

fn Week.update_holds(edit self) {
  holding = @jobs.filter(job => not job.is_cancelled and @today <= job.request.by)
  for name, edit unit in @world.units {
    unit.holds = holding
      .filter(
        job => job.request.units.has(name)
          or (not job.is_finished() and job.plan.steps.any(step => is_at(step.move, name)))
      )
      .map(job => Hold {
        job: job.id,
        is_done: job.is_finished(),
        day: job.plan.day,
        last_day: job.request.by,
      })
  }

  for serial, edit part in @world.parts {
    part.held_by = holding
      .filter(job => not job.is_finished() and job.plan.steps.any(step => step.move.part == serial))
      .map(job => job.id)
  }
}

// Whether any job takes what another holds on its day.
fn Week.has_clash(self) -> Bool {
  if @world.parts.any((_, part) => part.held_by.size > 1) { return true }
  if @world.units.any((_, unit) => unit.holds.count(hold => not hold.is_done) > 1) { return true }

  for job in @jobs.filter(job => @state(job) is "open" | "stuck") {
    for name, unit in @world.units {
      if not unit.holds.any(hold => hold.is_done and job.plan.day <= hold.last_day) { continue }
      there = job.plan.steps[job.done..].filter(step => is_at(step.move, name))
      is_mending = job.request.units.has(name) and there.all(step => step.reason != :borrow)
      if not there.is_empty() and not is_mending { return true }
    }
  }

  false
}

fn Week.is_held(self, move: Move) -> Bool {
  @world.parts[move.part].held_by != []
    or @world.units.any((name, unit) => is_at(move, name) and unit.holds != [])
}

// The same, by an open or stuck job.
fn Week.touches_unfinished_job(self, move: Move) -> Bool {
  @world.parts[move.part].held_by != []
    or @world.units.any(
      (name, unit) => is_at(move, name) and unit.holds.any(hold => not hold.is_done)
    )
}

fn is_possible(world: Sample, move: Move) -> Bool {
  part = world.parts[move.part]
  part.place == move.from and model.can_move(world, part, move.to)
}

fn Week.loose_ends(self, job: Job) -> List<Move> {
  if @state(job) is not "cancelled" | "lapsed" { return [] }

  var after = copy @world, listed = List<Move>()
  for step in job.plan.steps[job.done..].filter(step => step.reason == :put_back) {
    was_reached = job.plan.steps[..job.done].any(
      earlier => earlier.reason == :reach and earlier.move.from == step.move.to
    )
    if not was_reached or @touches_unfinished_job(step.move) or not is_possible(after, step.move) {
      continue
    }

    after = judge.after(after, [step])
    listed.push(step.move)
  }

  listed
}

data Entry { job: Int? }
data History is Json { items: List<Entry> }

fn Week.compare(edit self) {
  workshop.expect_stored(@world, @today)
  listed = lead().get("/jobs")
  expect listed.int_at("items.size") == @jobs.size
  for i, job in @jobs {
    (shown, state, loose_ends) = (lead().get("/jobs/{job.id}"), @state(job), @loose_ends(job))
    expect shown.text_at("state") == state and listed.text_at("items.{i}.state") == state
    expect shown.text_at("by") == "{job.request.by}"
    broken = @first_broken(job)
    for summary in [copy shown.body, listed.json_at("items.{i}")] {
      expect summary.contains("problem") == (state == "stuck" or broken is not none)
      expect broken is not some(unit) or summary.contains(`"problem":"` + "{unit} ")
    }

    expect json.decode<Plan>(shown.body) == job.plan
    expect shown.body.count(`"is_done":true`) == job.done
    expect shown.json_at("loose_ends") == json.encode(loose_ends)

    @seen.add(state)
    if broken is not none { @seen.add("broken") }
    if not loose_ends.is_empty() { @seen.add("loose_ends") }
  }
}

// ## The events

fn any_of<T: Copy>(edit rng: random.Rng, items: [T]) -> T { items[rng.below(items.size)] }

fn Week.in_days(self, count: Int) -> Date { @today.plus_days(count) else panic("it's before 9999") }

fn Week.accept(edit self, edit rng: random.Rng) {
  units = rng.sample(@world.units.keys(), 1 + rng.below(2)).sorted()
  request = Request { units, today: @today, by: @in_days(rng.below(4)), bin: "bench" }
  answer = json.decode<Answer>(scene.ask_for_plan(lead(), units, "{request.by}").body)
  _ = judge.expect_best(@world, request, answer)

  body = json.object().put("units", units).put("by", request.by).put("bin", "bench")
  reply = lead().post("/jobs", body.finish())
  match answer {
    :possible(proposed) => @jobs.push(Job { id: reply.int_at("id"), request, plan: proposed })
    :impossible(_) => expect reply.text_at("code") == "impossible"
  }
}

// Most often, it's the latest job that has steps left.
fn Week.pick_job(self, edit rng: random.Rng) -> Int? {
  if @jobs.is_empty() { return none }
  if rng.below(4) == 0 { return rng.below(@jobs.size) }
  @jobs.find_last_where(job => not job.is_finished())
}

fn Week.work(edit self, edit rng: random.Rng) {
  job = copy @jobs[@pick_job(edit rng) else return]
  if job.is_finished() { return }

  number = 1 + if rng.below(6) == 0 { rng.below(job.plan.steps.size) } else { job.done }
  move = job.plan.steps[number - 1].move
  if rng.below(3) == 0 { return @send(move) }

  reply = scene.do_step(lead(), job.id, number)
  code = @refusal(job, number) else return @expect_recorded(move, reply)
  expect reply.status() == 409 and reply.text_at("code") == code
  @seen.add(code)
}

fn Week.move_by_hand(edit self, edit rng: random.Rng) {
  part = any_of(edit rng, @world.parts.values())
  var places: List<Place> = [bin("shelf"), bin("bench")]
  for name, unit in @world.units { places.append(unit.slots.map((slot, _) => at(name, slot))) }
  to = any_of(edit rng, places.filter(place => model.has_room(@world, part, place)))
  @send(Move { part: part.serial, from: part.place, to })
}

fn Week.send(edit self, move: Move) {
  reply = lead().post("/moves", json.encode(move))
  if is_possible(@world, move) { return @expect_recorded(move, reply) }
  expect 400 <= reply.status() < 500
}

fn Week.expect_recorded(edit self, move: Move, reply: Reply) {
  owner = @jobs.find_where(
    job => @refusal(job, job.done + 1) is none and job.steps_left()[0].move == move
  )
  expect reply.status() == 201
  expect reply.json_at("warnings").ends_with(`"held"]`) == (owner is none and @is_held(move))

  entries = json.decode<History>(lead().get("/parts/{move.part}/history").body).items
  expect entries[entries.size - 1].job == owner.map(i => @jobs[i].id)

  if owner is some(i) { @jobs[i].done += 1 }
  edit part = @world.parts[move.part]
  if move.from is :unit(_) { part.unplugs += 1 }
  part.place = move.to
}

fn Week.change_fault(edit self, edit rng: random.Rng) {
  serial = any_of(edit rng, @world.parts.keys())
  edit part = @world.parts[serial]
  if part.place == :scrap { return }

  part.is_faulty = not part.is_faulty
  scene.set_faulty(serial, part.is_faulty)
}

fn Week.reserve(edit self, edit rng: random.Rng) {
  (unit, date) = (any_of(edit rng, @world.units.keys()), @in_days(rng.below(3)))
  expect scene.reserve(lead(), unit, "{date}", "{date}").status() == 201
  @world.units[unit].reservations.push(fleet.Reservation { first_day: date, last_day: date })
}

fn Week.cancel(edit self, edit rng: random.Rng) {
  i = @pick_job(edit rng) else return
  expect lead().delete("/jobs/{@jobs[i].id}").status() == 204
  @jobs[i].is_cancelled = true
}

// Most often, it's a job whose date has passed.
fn Week.change_date(edit self, edit rng: random.Rng) {
  if @jobs.is_empty() { return }
  past = List.filled_by(@jobs.size, i => i).filter(i => @jobs[i].request.by < @today)
  i = if past.is_empty() or rng.below(3) == 0 {
    rng.below(@jobs.size)
  } else {
    any_of(edit rng, past)
  }

  (job, by) = (copy @jobs[i], @in_days(rng.below(4)))
  reply = lead().patch("/jobs/{job.id}", json.object().put("by", by).finish())

  var after = copy self
  after.jobs[i].request.by = by
  after.update_holds()
  code: Text? = if job.is_cancelled {
    "cancelled"
  } else if by < job.plan.day {
    "too_early"
  } else if after.has_clash() {
    "held"
  } else {
    none
  }

  if code is some(expected) {
    expect reply.status() == 409 and reply.text_at("code") == expected
    @seen.add("date_{expected}")
    return
  }

  expect reply.status() == 200 and reply.body == lead().get("/jobs/{job.id}").body
  if @state(job) == "lapsed" { @seen.add("revived") }

  // No other job is spoiled, unless it was to replace a part that has turned out to be good.
  for other in @jobs.filter(each => @state(each) == "open" and each.id != job.id) {
    expect after.state(other) == "open" or other.plan.steps[other.done..].any(step => {
      step.reason == :replace
        and step.move.from is :unit(position)
        and model.has_good_part(@world, position)
    })
  }

  @jobs[i].request.by = by
}

fn Week.sleep(edit self) {
  move_clock(day)
  @today = @in_days(1)
}

// Changing the date of a job's demonstration.
import keys
import sql
import tasks
import server/scenarios { kill, start }
import ../january {
  ask_for_job, change_date, go_to, lid_to_put_back, none_for_p3, plan_for, refusal_when_moved,
  state_when_moved, steps_done, the_job, with_the_job, with_three_units,
}
import ../main { with_old_database }
import ../sample { at, bin }
import ../scene {
  add_engineer, add_part, do_step, do_steps, holds, lead, moment, move, outline_of, refused_by,
  reserve, set_clock, set_faulty,
}

with scenarios
with Keys, keys.KeyChecks = scene.server_keys()

test "a job that's put off keeps its place and its holds, and outlasts a kill" {
  with_the_job(() => {
    do_steps(1, 1, 1)
    before = the_job().body
    expect state_when_moved(1, by: 22) == "open"
    expect the_job().body == before.replace("2027-01-15", "2027-01-22") and steps_done() == [1]
    for _ in 0..2 {
      expect lead().get("/jobs").text_at("items.0.by") == "2027-01-22"
      kill()
      start([])
    }

    go_to(16)
    expect the_job().text_at("state") == "open" and holds() == "P1:1 P2:1 C2:1 L1:1 L2:1"
    do_steps(1, 2, 2)
    go_to(23)
    expect the_job().text_at("state") == "lapsed"
  })
}

test "a lapsed job picks up at its next step" {
  with_the_job(() => {
    do_steps(1, 1, 2)
    go_to(16)
    expect the_job().text_at("state") == "lapsed"
    expect the_job().json_at("loose_ends") == lid_to_put_back

    expect state_when_moved(1, by: 20) == "open"
    expect the_job().json_at("loose_ends") == "[]" and holds() == "P1:1 P2:1 C2:1 L1:1 L2:1"
    do_steps(1, 3, 6)
    expect the_job().text_at("state") == "done"
    expect lead().get("/units/P1").json_at("is_working") == "true"
    expect lead().get("/parts/C2").int_at("unplugs") == 5
  })
}

test "a done job holds its unit through the new date, later or earlier" {
  with_the_job(() => {
    do_steps(1, 1, 6)
    expect state_when_moved(1, by: 20) == "done" and holds() == "P1:1"
    expect plan_for(["P3"], by: 20).json_at("obstacles") == none_for_p3
    expect plan_for(["P3"], by: 21).text_at("day") == "2027-01-21"
    expect state_when_moved(1, by: 10) == "done"
    expect plan_for(["P3"], by: 21).text_at("day") == "2027-01-11"
  })
}

test "a date can be brought forward as far as the job's day" {
  with_three_units(() => {
    _ = reserve(lead(), "P2", "2027-01-08", "2027-01-10")
    expect ask_for_job(lead(), ["P1"]).text_at("day") == "2027-01-11"
    expect refusal_when_moved(1, by: 10).text_at("code") == "too_early"
    for _ in 0..2 { expect state_when_moved(1, by: 11) == "open" }
  })
}

test "a lapsed job comes back stuck if its lid was put back" {
  with_the_job(() => {
    do_steps(1, 1, 1)
    go_to(16)
    expect move(lead(), "L2", bin("bench"), at("P2", "lid")).status() == 201
    expect state_when_moved(1, by: 20) == "stuck" and the_job().text_at("problem").contains("C2")
    expect move(lead(), "L2", at("P2", "lid"), bin("bench")).json_at("warnings") == `["held"]`
    expect the_job().text_at("state") == "open" and steps_done() == [1]
  })
}

test "only a lead changes a date, to a real one that isn't past, for a job that isn't cancelled" {
  with_the_job(() => {
    expect change_date(add_engineer("ann"), 1, 20).status() == 403
    expect change_date(lead(), 999, 20).status() == 404
    expect change_date(lead(), 1, 7).text_at("field") == "by"
    for body in [
      `{"by":"2027-01-07"}`,
      `{"by":"2027-02-30"}`,
      `{"by":null}`,
      "\{}",
      `{"by":"2027-01-20","units":["P1"]}`,
    ] {
      expect lead().patch("/jobs/1", body).status() == 400
    }

    expect lead().delete("/jobs/1").status() == 204
    expect refusal_when_moved(1, by: 20).text_at("code") == "cancelled"
    expect change_date(lead(), 1, 7).status() == 400
    expect refused_by("update job set last_day = last_day + 1") == "cancelled_job_keeps_its_date"
    expect the_job().text_at("by") == "2027-01-15"
  })
}

test "a change of date keeps to the quota, even when several are asked for at once" {
  with_three_units(() => {
    for _ in 0..2 {
      expect ask_for_job(lead(), ["P2"], by: 8).text_at("state") == "done"
    }

    go_to(9)
    for _ in 0..200 { expect ask_for_job(lead(), ["P2"]).status() == 201 }
    expect refusal_when_moved(1, by: 15).text_at("code") == "over_quota"
    expect lead().get("/units/P2").int_at("held_by.0") == 3
    expect state_when_moved(3, by: 16) == "done"

    _ = lead().delete("/jobs/3")
    replies = tasks.map_index(3, i => match i {
      0 => ask_for_job(lead(), ["P2"])
      else => change_date(lead(), i, 15)
    })

    expect replies.count(reply => reply.contains("over_quota")) == 2
    expect lead().get("/units/P2").int_at("held_by.size") == 200
  })
}

test "a date can be changed to today until midnight in the workshop" {
  with_the_job(() => {
    expect state_when_moved(1, by: 20) == "open"
    set_clock(moment("2027-01-16T07:59:59Z"))
    expect change_date(lead(), 1, 15).text_at("state") == "open"
    set_clock(moment("2027-01-16T08:00:00Z"))
    expect the_job().text_at("state") == "lapsed" and change_date(lead(), 1, 15).status() == 400
    expect lead().patch("/jobs/1", `{"by":"9999-12-31"}`).text_at("state") == "open"
  })
}

test "a change of date that's sent again doesn't undo a later one" {
  with_the_job(() => {
    client = lead().with_header("idempotency-key", "k")
    first = change_date(client, 1, 20)
    expect state_when_moved(1, by: 22) == "open"
    expect change_date(client, 1, 20).body == first.body and the_job().text_at("by") == "2027-01-22"
  })
}

test "when a date is changed during a step and a cancel, neither is lost" {
  with_the_job(() => {
    replies = simulate(only: [], () => tasks.map_index(3, i => match i {
      0 => change_date(lead(), 1, 20)
      1 => do_step(lead(), 1, 1)
      else => lead().delete("/jobs/1")
    }))

    is_moved = replies[0].status() == 200
    expect is_moved or replies[0].text_at("code") == "cancelled"
    expect the_job().text_at("by") == if is_moved { "2027-01-20" } else { "2027-01-15" }
    expect steps_done().size == if replies[1].status() == 201 { 1 } else { 0 }
    expect the_job().text_at("state") == "cancelled"
  })
}

test "a job from before dates could be changed can have its date changed" {
  old_job: Sql = """
    insert into bin values ('bench');
    insert into job (units, donors, last_day, bin, day, step_count)
    values (array[]::text[], array[]::text[], '2027-01-15', 'bench', '2027-01-08', 0)
    """
  with_old_database(33, old_job, () => {
    expect lead().patch("/jobs/1", `{"by":"2027-03-05"}`).text_at("by") == "2027-03-05"
  })
}

// ## Dates that clash

fn expect_held(job: Int, by: Int, other: Int) {
  refusal = refusal_when_moved(job, by)
  expect refusal.text_at("code") == "held" and refusal.text_at("error").contains("job {other} ")
}

test "a lapsed job doesn't get back what another has taken, whichever is the older" {
  with_the_job(() => {
    go_to(16)
    expect ask_for_job(lead(), ["P3"], by: 17).status() == 201
    expect_held(1, by: 20, other: 2)

    go_to(18)
    expect state_when_moved(1, by: 20) == "open"
    expect_held(2, by: 18, other: 1)
    expect lead().delete("/jobs/1").status() == 204
    expect state_when_moved(2, by: 18) == "open"
  })
}

test "a lapsed job doesn't get back a spare that another has taken" {
  with_three_units(() => {
    _ = add_part("C3", "camera", bin("bench"))
    expect outline_of(ask_for_job(lead(), ["P1"])).contains("fit C3")
    go_to(16)
    expect outline_of(ask_for_job(lead(), ["P3"], by: 20)).contains("fit C3")
    expect_held(1, by: 20, other: 2)

    // A done job holds no part, and this one's spare has gone.
    do_steps(2, 1, 3)
    expect state_when_moved(1, by: 20) == "stuck" and the_job().text_at("problem").contains("C3")
  })
}

test "a donor that a lapsed job has closed may be a done job's, but not an open one's" {
  with_the_job(() => {
    do_steps(1, 1, 3)
    go_to(16)
    set_faulty("C2")
    _ = add_part("C3", "camera", bin("bench"))
    expect outline_of(ask_for_job(lead(), ["P2"], by: 20)).contains("fit C3")
    set_faulty("C2", false)
    expect_held(1, by: 20, other: 2)
    do_steps(2, 1, 3)
    expect state_when_moved(1, by: 20) == "open"
  })
}

test "a lapsed job doesn't come back to rob a done job's unit" {
  with_the_job(() => {
    go_to(16)
    expect ask_for_job(lead(), ["P2"], by: 17).text_at("state") == "done"
    expect_held(1, by: 20, other: 2)
    go_to(18)
    expect state_when_moved(1, by: 20) == "open"
    expect_held(2, by: 18, other: 1)
  })
}

test "a done job's date can't reach the day of a job that's waiting for its unit" {
  with_the_job(() => {
    do_steps(1, 1, 6)
    expect ask_for_job(lead(), ["P3"], by: 20).text_at("day") == "2027-01-16"
    for by in [16, 20, 31] { expect_held(1, by, other: 2) }
    for by in [15, 10, 15] { expect state_when_moved(1, by) == "done" }
    for by in [16, 25] { expect state_when_moved(2, by) == "open" }

    // Only P1's lid is left to put back, and then nothing in P1.
    go_to(16)
    do_steps(2, 1, 2)
    expect_held(1, by: 16, other: 2)
    do_steps(2, 3, 3)
    expect state_when_moved(1, by: 16) == "done"
      and lead().get("/jobs/2").text_at("state") == "open"
  })
}

test "a done job and one that mends its unit can both be put off" {
  with_the_job(() => {
    do_steps(1, 1, 6)
    set_faulty("C2")
    _ = add_part("C3", "camera", bin("bench"))
    expect ask_for_job(lead(), ["P1"], by: 18).status() == 201
    expect state_when_moved(1, by: 20) == "done"
    go_to(19)
    expect state_when_moved(2, by: 20) == "open"
  })
}

test "a lapsed job can come back to mend a unit that a later job holds for its demonstration" {
  with_the_job(() => {
    go_to(16)
    _ = add_part("C3", "camera", at("P1", "camera"))
    expect ask_for_job(lead(), ["P1"], by: 18).text_at("state") == "done"
    _ = move(lead(), "L1", at("P1", "lid"), bin("bench"))
    _ = move(lead(), "C3", at("P1", "camera"), :scrap)
    _ = move(lead(), "L1", bin("bench"), at("P1", "lid"))

    // It isn't enough for the date to go back.
    go_to(15)
    expect the_job().text_at("problem") == "moving L1 would touch what job 2 has since taken"

    go_to(16)
    expect state_when_moved(1, by: 16) == "open" and state_when_moved(2, by: 20) == "done"
    do_steps(1, 1, 6)
  })
}

test "a done job's date isn't put off if another job is to trade a good part out of its unit" {
  with_the_job(() => {
    do_steps(1, 1, 6)
    slots = `[{"name":"camera","kind":"camera","revisions":["B"]}]`
    _ = lead().post("/designs", `{"name":"dvt","slots":` + slots + "}")
    _ = lead().post("/units", `{"name":"P4","design":"dvt"}`)
    _ = add_part("C3", "camera", bin("bench"))
    _ = lead().patch("/parts/C3", `{"revision":"C"}`)

    trade = ask_for_job(lead(), ["P1", "P4"], by: 20)
    expect trade.text_at("day") == "2027-01-16" and outline_of(trade).contains("borrow C2")
    expect_held(1, by: 16, other: 2)
  })
}

test "a job isn't put off just before midnight if another has taken its things just after" {
  with_the_job(() => {
    set_clock(moment("2027-01-16T08:00:00Z"))
    expect ask_for_job(lead(), ["P3"], by: 20).status() == 201
    set_clock(moment("2027-01-16T07:59:00Z"))
    expect_held(1, by: 16, other: 2)
    expect state_when_moved(1, by: 15) == "stuck" and state_when_moved(2, by: 22) == "open"
  })
}

test "when a job is put off while another asks for its things, only one gets them" {
  (is_done, is_rival_new) = (each(true, false), each(true, false))
  with_the_job(() => {
    if is_done { do_steps(1, 1, 6) }
    go_to(16)
    if not is_rival_new { expect ask_for_job(lead(), ["P3"], by: 16).status() == 201 }
    go_to(17)

    lee = scene.add_account("lee", "lead")
    statuses = simulate(only: [], () => tasks.map_index(2, i => {
      if i == 0 { return change_date(lead(), 1, 20).status() }
      (if is_rival_new {
        ask_for_job(lee, ["P3"], by: 20)
      } else {
        change_date(lee, 2, 20)
      }).status()
    }))

    expect statuses == [200, 409] or statuses == [409, if is_rival_new { 201 } else { 200 }]
    expect holds().contains(":1") == (statuses[0] == 200)
    expect holds().contains(":2") == (statuses[0] == 409)
  })
}

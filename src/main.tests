import json
import sql
import tasks
import server/access_test { Customer }
import server/db { Schema }
import server/scenarios { Reply, kill, run_command, start }
import server/test_db
import ./drawn
import ./january {
  ask_for_job, change_date, go_to, none_for_p3, plan_for, refusal_when_moved, state_when_moved,
  steps_done, the_job, with_the_job, with_three_units,
}
import ./name { Name }
import ./sample { at, bin }
import ./scene {
  add_catalog, add_engineer, add_part, add_unit, ask_for_plan, do_step, do_steps, holds, lead,
  moment, move, no_camera, outline_of, refused_by, reserve, set_clock, set_faulty,
}
import ./week

with scenarios
with Keys, KeyChecks = scene.server_keys()

pub fn with_server(settings: [Str] = [], steps: fn()) {
  test_db.run(main, database.Migrations.steps, settings: settings, steps)
}

// The server starts on the database of an older build, which had this many migrations.
pub fn with_old_database(migrations: Int, rows: Sql, steps: fn()) {
  test_db.run(main, database.Migrations.steps[..migrations], inserts: [rows], steps)
}

pub fn with_two_units(setting: Str, steps: fn()) {
  with_server([setting], () => {
    scene.add_two_units()
    steps()
  })
}

test "with a name that isn't a zone, the server says so, and leaves an empty database empty" {
  name = each("Mars/Olympus", "america/los_angeles", "UTC+8", "../UTC")
  test_db.run(main, [], autostart: false, settings: ["TIME_ZONE={name}"], () => {
    ended = run_command("")
    expect ended.exit_code == 2 and ended.stderr.contains("TIME_ZONE")
    expect test_db.rows("select tablename from pg_tables where schemaname = 'public'") == []
  })
}

fn set_up_engineer(name: Str) -> Customer {
  engineer = add_engineer(name)
  unit: Name = "unit-{name}"
  add_unit(unit, ["lid"])
  _ = move(engineer, "{unit}-lid", at(unit, "lid"), bin("bench"))
  _ = ask_for_plan(engineer, [unit], "2027-03-05")
  for kind in ["board", "camera"] { _ = add_part("{unit}-{kind}", kind, bin("shelf")) }
  whole: Name = "whole-{name}"
  add_unit(whole)
  body = json.object().put("units", [unit, whole]).put("by", "2027-03-05").put("bin", "bench")
  expect do_step(engineer, lead().post("/jobs", body.finish()).int_at("id"), 1).status() == 201
  _ = reserve(engineer, unit, "2027-03-02", "2027-03-03")
  _ = lead().put("/designs/evt/slots/lid/revisions", `{"revisions":["A"]}`)
  _ = lead().post("/designs", lead().get("/designs/evt").body.replace("evt", name))
  Customer {
    people: [copy engineer],
    staff: [lead()],
    staff_only: [
      "/accounts/*", "POST /kinds", "POST /designs", "PUT /designs/*", "POST /units", "POST /jobs",
      "PATCH /jobs/*", "DELETE /jobs/*",
    ],
  }
}

test "strangers get nothing, and engineers can't do what's for leads" {
  set_time_limit(5m)
  access_test.run(
    steps => with_server(() => {
      add_catalog()
      steps()
    }),
    set_up_engineer,
    [:shared("/*")],
  )
}

// ## Jobs

test "a job saves the plan and holds what it uses, and outlasts a kill" {
  with_three_units(() => {
    ann = add_engineer("ann")
    asked = plan_for(["P1"])
    accepted = ask_for_job(lead(), ["P1", "P1"])
    expect accepted.status() == 201
    expect accepted.body.starts_with(
      `{"id":1,"units":["P1"],"by":"2027-01-15","bin":"bench","state":"open","day":"2027-01-08",`
    )
    expect outline_of(accepted) == "reach L2, borrow C2, put_back L2, reach L1, fit C2, put_back L1"
    expect accepted.json_at("holes")
      == `[{"unit":"P2","slot":"camera","part":"C2","was_working":true}]`
    for i in 0..6 {
      expect accepted.json_at("steps.{i}.move") == asked.json_at("steps.{i}.move")
      expect accepted.int_at("steps.{i}.number") == i + 1
      expect accepted.json_at("steps.{i}.is_done") == "false"
    }

    for _ in 0..2 {
      expect ann.get("/jobs/1").body == accepted.body
      expect holds() == "P1:1 P2:1 C2:1 L1:1 L2:1"
      expect ann.get("/units/P2").json_at("slots.0.part.held_by") == "[1]"
      expect ask_for_plan(ann, ["P3"], "2027-01-31").json_at("obstacles") == none_for_p3
      expect ask_for_plan(ann, ["P2", "P3"], "2027-01-31").json_at("obstacles")
        == `[{"reason":"held","unit":"P2","job":1}]`

      refusal = ask_for_job(lead(), ["P3"], by: 31)
      expect refusal.status() == 409 and refusal.text_at("code") == "impossible"
      expect ann.get("/jobs/2").status() == 404 and ann.get("/jobs").int_at("items.size") == 1
      expect ask_for_job(ann, ["P1"]).status() == 403 and ann.delete("/jobs/1").status() == 403
      kill()
      start([])
    }
  })
}

test "a job needs known units, a known bin and a date that isn't past" {
  with_three_units(() => {
    for (body, status, field) in [
      (`{"units":[],"by":"2027-01-08","bin":"bench"}`, 400, "units"),
      (`{"units":["P1","P9"],"by":"2027-01-08","bin":"bench"}`, 422, "units"),
      (`{"units":["P1"],"by":"2027-01-07","bin":"bench"}`, 400, "by"),
      (`{"units":["P1"],"by":"2027-01-08","bin":"attic"}`, 422, "bin"),
    ] {
      refusal = lead().post("/jobs", body)
      expect refusal.status() == status and refusal.text_at("field") == field
    }

    expect lead().post("/jobs", `{"units":["P2"],"by":"9999-12-31","bin":"bench"}`).status() == 201
    expect ask_for_plan(lead(), ["P1"], "9999-12-31").body == no_camera
  })
}

test "a job that's asked for again is saved once, even if a reply is lost" {
  with_three_units(() => {
    client = lead().with_header("idempotency-key", "k")
    _ = simulate(only: [:lost_reply], () => ask_for_job(client, ["P1"]))
    again = ask_for_job(client, ["P1"])
    expect again.status() == 201 and again.body == lead().get("/jobs/{again.int_at("id")}").body
    expect test_db.rows("select count(*) from job_step") == [["6"]]
  })
}

test "when two leads ask at once for jobs that need the same thing, only one gets it" {
  rival: Name = each("P1", "P2", "P3")
  with_three_units(() => {
    leads = [lead(), scene.add_account("lee", "lead")]
    wanted: List<Name> = ["P1", rival]
    statuses =
      simulate(only: [], () => tasks.map_index(2, i => ask_for_job(leads[i], [wanted[i]]).status()))
    expect statuses.sorted() == [201, 409]
    expect test_db.rows("select count(*) from job") == [["1"]]
  })
}

test "the database itself keeps a job's plan as it was saved" {
  with_the_job(() => {
    expect lead().post("/bins", `{"name":"shelf"}`).status() == 201
    for refusal in [
      refused_by("update job set units = array[]::text[]"),
      refused_by("update job set donors = array[]::text[]"),
      refused_by("update job set bin = 'shelf'"),
      refused_by("update job set day = day + 1"),
      refused_by("update job set step_count = 5"),
    ] {
      expect refusal == "job_keeps_all_but_its_date"
    }

    expect refused_by("update job_step set to_bin = 'shelf'") == "step_is_never_changed"
    expect refused_by("delete from job_step where number = 6") == "step_is_never_deleted"
    expect refused_by("update job_hole set was_working = false") == "hole_is_never_changed"
    expect refused_by("delete from job_hole") == "hole_is_never_deleted"
  })
}

test "a job with no steps is done at once, and holds its unit until it's cancelled" {
  with_three_units(() => {
    idle = ask_for_job(lead(), ["P2"])
    expect idle.text_at("state") == "done" and idle.json_at("steps") == "[]"
    expect holds() == "P2:1" and lead().get("/units/P2").json_at("is_reserved") == "false"
    expect ask_for_job(lead(), ["P1"]).text_at("code") == "impossible"

    for _ in 0..2 { expect lead().delete("/jobs/1").status() == 204 }
    expect lead().delete("/jobs/2").status() == 404
    expect the_job().text_at("state") == "cancelled" and holds() == ""
    expect refused_by("update job set is_cancelled = false") == "cancelling_is_final"
    expect ask_for_job(lead(), ["P1"]).text_at("state") == "open"
  })
}

test "jobs are listed by id, in pages, each with its state" {
  with_the_job(() => {
    _ = lead().delete("/jobs/1")
    _ = ask_for_job(lead(), ["P2"], by: 8)
    _ = ask_for_job(lead(), ["P1"], by: 9)
    go_to(10)
    _ = ask_for_job(lead(), ["P1"])
    _ = add_part("C3", "camera", bin("bench"))
    _ = ask_for_job(lead(), ["P3"])
    _ = lead().patch("/parts/C3", `{"unplugs":11}`)

    first = lead().get("/jobs?limit=4")
    for i, state in ["cancelled", "done", "lapsed", "open"] {
      expect first.int_at("items.{i}.id") == i + 1 and first.text_at("items.{i}.state") == state
    }

    expect lead().get("/jobs?after={first.text_at("next")}").json_at("items")
      == `[{"id":5,"units":["P3"],"by":"2027-01-15","bin":"bench","state":"stuck",`
        + `"problem":"C3 would end up past its unplugging limit","day":"2027-01-10"}]`
  })
}

test "at most 200 jobs hold anything, even when several are asked for at once" {
  with_three_units(() => {
    expect ask_for_job(lead(), ["P2"], by: 8).status() == 201
    for _ in 0..198 { expect ask_for_job(lead(), ["P2"]).status() == 201 }
    expect tasks.map_index(3, _ => ask_for_job(lead(), ["P2"]).status()).sorted() == [201, 409, 409]

    // One is cancelled, and another's date passes.
    _ = lead().delete("/jobs/2")
    set_clock(moment("2027-01-09T08:00:00Z"))
    for _ in 0..2 { expect ask_for_job(lead(), ["P2"]).status() == 201 }
    refusal = ask_for_job(lead(), ["P2"])
    expect refusal.status() == 409 and refusal.text_at("code") == "over_quota"
  })
}

test "if the date goes back, a lapsed job doesn't get back what a later one has taken" {
  later: Name = each("P2", "P3")
  with_the_job(() => {
    set_clock(moment("2027-01-16T08:00:00Z"))
    expect ask_for_job(lead(), [later], by: 20).status() == 201
    set_clock(moment("2027-01-16T07:59:00Z"))
    expect the_job().text_at("state") == "stuck"
      and lead().get("/jobs/2").text_at("state") != "stuck"
  })
}

// ## Doing the work

test "a job's steps are done once each and in order, by either route" {
  with_the_job(() => {
    ann = add_engineer("ann")
    expect do_step(ann, 1, 2).text_at("code") == "out_of_order"
    for (job, number) in [(1, 7), (1, 0), (1, Int.min_value()), (2, 1)] {
      expect do_step(ann, job, number).status() == 404
    }

    for _ in 0..2 {
      first = do_step(ann.with_header("idempotency-key", "k"), 1, 1)
      expect first.status() == 201 and first.body == `{"unplugs":1,"warnings":[]}`
    }

    expect do_step(ann, 1, 1).text_at("code") == "out_of_order"
    expect ann.get("/parts/L2").int_at("unplugs") == 1
    expect do_step(ann, 1, 2, `{"extra_unplugs":-1}`).status() == 400
    expect do_step(ann, 1, 2, `{"note":"stiff"}`).body == `{"unplugs":5,"warnings":[]}`
    expect ann.get("/parts/C2/history").text_at("items.1.note") == "stiff"
    expect ann.post("/moves", the_job().json_at("steps.2.move")).json_at("warnings") == "[]"
    expect steps_done() == [1, 2, 3] and holds() == "P1:1 P2:1 C2:1 L1:1 L2:1"

    for number in 4..=6 { expect do_step(ann, 1, number).status() == 201 }
    expect the_job().text_at("state") == "done" and do_step(ann, 1, 6).text_at("code") == "not_open"
    expect ann.get("/units/P1").json_at("is_working") == "true" and holds() == "P1:1"
    for serial in ["C2", "L2"] {
      entries = ann.get("/parts/{serial}/history")
      expect entries.int_at("items.size") == 3 and not entries.json_at("items.0").contains("job")
      expect entries.int_at("items.1.job") == 1 and entries.int_at("items.2.job") == 1
    }

    expect ask_for_plan(ann, ["P3"], "2027-01-15").json_at("obstacles") == none_for_p3
    later = ask_for_plan(ann, ["P3"], "2027-01-16")
    expect later.text_at("day") == "2027-01-16"
    expect later.json_at("holes")
      == `[{"unit":"P1","slot":"camera","part":"C2","was_working":true}]`
  })
}

test "a second job can mend a done job's unit" {
  with_the_job(() => {
    do_steps(1, 1, 6)
    set_faulty("C2")
    _ = add_part("C3", "camera", bin("bench"))
    expect the_job().text_at("state") == "done"

    second = ask_for_job(lead(), ["P1"])
    expect second.text_at("day") == "2027-01-08"
    expect outline_of(second) == "reach L1, replace C2, fit C3, put_back L1"
    expect holds() == "P1:1 P1:2 C2:2 C3:2 L1:2"
    for number in 1..=4 {
      expect do_step(lead(), 2, number).json_at("warnings") == "[]"
    }

    expect move(lead(), "L1", at("P1", "lid"), bin("bench")).json_at("warnings") == `["held"]`
  })
}

test "two jobs that are asked for at once share nothing, and can be done side by side" (
  turns: [Bool; 9],
) {
  with_three_units(() => {
    _ = add_part("C3", "camera", bin("bench"))
    leads = [lead(), scene.add_account("lee", "lead")]
    wanted: List<Name> = ["P1", "P3"]
    accepted = tasks.map_index(2, i => ask_for_job(leads[i], [wanted[i]]))
    expect accepted.map(job => job.int_at("steps.size")).sorted() == [3, 6]
    expect accepted.any(job => outline_of(job).contains("fit C3"))
    expect accepted.any(job => outline_of(job).contains("borrow C2"))

    var done = [0, 0]
    for is_first in turns {
      var i = if is_first { 0 } else { 1 }
      if done[i] == accepted[i].int_at("steps.size") { i = 1 - i }
      done[i] += 1
      expect do_step(leads[i], accepted[i].int_at("id"), done[i]).json_at("warnings") == "[]"
      expect not lead().get("/jobs").contains("stuck")
    }

    expect wanted.all(unit => lead().get("/units/{unit}").json_at("is_working") == "true")
  })
}

test "a job is stuck by a move, a fault or a recount, until that's put right" {
  with_the_job(() => {
    expect move(lead(), "L1", at("P1", "lid"), bin("bench")).json_at("warnings") == `["held"]`
    expect the_job().text_at("state") == "stuck" and the_job().text_at("problem").contains("L1")
    expect holds() == "P1:1 P2:1 C2:1 L1:1 L2:1"
    expect do_step(lead(), 1, 1).text_at("code") == "not_open"

    expect move(lead(), "L1", bin("bench"), at("P1", "lid")).json_at("warnings") == `["held"]`
    expect the_job().text_at("state") == "open" and steps_done() == []
    for (change, state) in [
      (`{"is_faulty":true}`, "stuck"),
      (`{"is_faulty":false}`, "open"),
      (`{"unplugs":9}`, "open"),
      (`{"unplugs":10}`, "stuck"),
    ] {
      expect lead().patch("/parts/C2", change).status() == 204
      expect the_job().text_at("state") == state
    }

    // This is step 1's move, but that step wouldn't be accepted.
    _ = reserve(lead(), "P2", "2027-01-20", "2027-01-20")
    expect move(lead(), "L2", at("P2", "lid"), bin("bench")).json_at("warnings")
      == `["reserved_unit","held"]`
    expect steps_done() == []
  })
}

test "a reservation doesn't stop a lid being put back, in a donor or a chosen unit" {
  is_sent_as_a_move = each(false, true)
  with_the_job(() => {
    do_steps(1, 1, 2)
    expect reserve(lead(), "P2", "2027-01-08", "2027-01-20").status() == 201
    expect the_job().text_at("state") == "open"
    third = if is_sent_as_a_move {
      lead().post("/moves", the_job().json_at("steps.2.move"))
    } else {
      do_step(lead(), 1, 3)
    }

    expect third.status() == 201 and third.json_at("warnings") == "[]" and steps_done() == [1, 2, 3]
    do_steps(1, 4, 5)
    expect reserve(lead(), "P1", "2027-01-08", "2027-01-08").status() == 201
    expect the_job().text_at("state") == "open"
    do_steps(1, 6, 6)
    expect the_job().text_at("state") == "done"
    expect lead().get("/units/P1").json_at("is_working") == "true"
    expect lead().get("/parts/L2").int_at("unplugs") == 1
  })
}

test "a reservation still stops any other step in its unit" {
  with_the_job(() => {
    do_steps(1, 1, 1)
    expect reserve(lead(), "P2", "2027-01-20", "2027-01-20").status() == 201
    expect the_job().text_at("state") == "stuck"
    expect do_step(lead(), 1, 2).text_at("code") == "not_open"

    expect lead().delete("/reservations/1").status() == 204
    do_steps(1, 2, 4)
    expect reserve(lead(), "P1", "2027-01-08", "2027-01-08").status() == 201
    expect the_job().text_at("state") == "stuck"
    expect do_step(lead(), 1, 5).text_at("code") == "not_open"
  })
}

test "a donor can be closed while another unit's reservation has the job stuck" {
  is_sent_as_a_move = each(false, true)
  with_the_job(() => {
    do_steps(1, 1, 2)
    expect reserve(lead(), "P1", "2027-01-08", "2027-01-08").status() == 201
    expect the_job().text_at("state") == "stuck"
    expect do_step(lead(), 1, 6).text_at("code") == "not_open"

    // Only a reservation is let off.
    set_faulty("C2")
    expect do_step(lead(), 1, 3).text_at("code") == "not_open"
    set_faulty("C2", false)

    third = if is_sent_as_a_move {
      lead().post("/moves", the_job().json_at("steps.2.move"))
    } else {
      do_step(lead(), 1, 3)
    }

    expect third.json_at("warnings") == "[]" and steps_done() == [1, 2, 3]
    expect do_step(lead(), 1, 4).text_at("code") == "not_open"
    go_to(9)
    do_steps(1, 4, 6)
  })
}

test "a held part that's moved into a free unit is still held" {
  with_the_job(() => {
    _ = add_part("C3", "camera", bin("bench"))
    expect move(lead(), "L3", at("P3", "lid"), bin("bench")).json_at("warnings") == "[]"
    expect move(lead(), "L2", at("P2", "lid"), at("P3", "lid")).json_at("warnings") == `["held"]`
    expect the_job().text_at("problem")
      == "L2 can't go from P2's lid to the bin bench: it's somewhere else"
    expect plan_for(["P3"], by: 31).json_at("obstacles")
      == `[{"reason":"held","unit":"P3","job":1,"part":"L2"}]`
    expect move(lead(), "L2", at("P3", "lid"), :scrap).json_at("warnings") == `["held"]`
    expect the_job().text_at("problem").ends_with("it has been scrapped")
    expect move(lead(), "L3", bin("bench"), at("P2", "lid")).json_at("warnings") == `["held"]`
  })
}

test "a step that passes a limit is still done, and leaves its job stuck" {
  with_the_job(() => {
    _ = do_step(lead(), 1, 1)
    expect do_step(lead(), 1, 2, `{"extra_unplugs":6}`).body
      == `{"unplugs":11,"warnings":["over_limit"]}`
    expect steps_done() == [1, 2]
    expect the_job().text_at("state") == "stuck" and the_job().text_at("problem").contains("C2")
  })
}

test "when a step is sent by both routes and its job is cancelled, all at once, it's done at most once" {
  with_the_job(() => {
    replies = simulate(only: [], () => tasks.map_index(3, i => match i {
      0 => do_step(lead(), 1, 1)
      1 => move(lead(), "L2", at("P2", "lid"), bin("bench"))
      else => lead().delete("/jobs/1")
    }))

    expect replies.map(reply => reply.status()).sorted() == [201, 204, 409]
    entries = test_db.rows(
      "select unplugs, count(job) from history where event = 'moved' group by serial, number"
    )
    expect entries == [["1", "{steps_done().size}"]]
    expect replies[0].status() == 409 or steps_done() == [1]
    expect the_job().text_at("state") == "cancelled"
  })
}

test "whatever fails during a step, it's marked done just if its move is on record" {
  with_the_job(() => {
    _ = simulate(() => do_step(lead(), 1, 1))
    again = do_step(lead(), 1, 1)
    expect again.status() == 201 or again.text_at("code") == "out_of_order"
    expect steps_done() == [1]
    expect test_db.rows("select serial, job from history where event = 'moved'") == [["L2", "1"]]
  })
}

// Takes a lid off past the server, as a step of job 1, and says how many of its steps are done.
fn forged_step(serial: Str, step: Int, done: Int) -> Text? {
  refused_by("""
    with changed as (
      update part set unit = null, slot = null, bin = 'bench', unplugs = 1 where serial = {serial} returning *),
    marked as (update job set steps_done = {done})
    insert into history (serial, number, event, revision, is_faulty, unplugs,
      bin, is_scrapped, note, account_id, recorded_by, job, step)
    select serial, 2, 'moved', revision, is_faulty, unplugs, bin, false, '', 1, 'forger', 1, {step}
    from changed
    """)
}

test "the database itself keeps a job's steps and their entries together" {
  with_the_job(() => {
    expect refused_by("update job set steps_done = 1") == "done_steps_are_on_record"
    expect forged_step("L2", step: 1, done: 0) == "done_steps_are_on_record"
    expect forged_step("L1", step: 1, done: 1) == "entry_is_its_steps_move"
    expect forged_step("L1", step: 4, done: 4) == "steps_are_done_in_order"
    expect forged_step("L2", step: 1, done: 1) is none
    expect forged_step("L1", step: 1, done: 1) == "step_is_done_once"
    expect refused_by("update job set steps_done = 0") == "done_steps_are_on_record"
  })
}

// ## Loose ends

const lid_to_put_back: Str = `[{"part":"L2","from":{"type":"bin","bin":"bench"},"to":{"type":"unit","unit":"P2","slot":"lid"}}]`

test "a cancelled job holds nothing, and lists the lid that it left off" {
  with_the_job(() => {
    _ = do_step(lead(), 1, 1)
    expect reserve(lead(), "P2", "2027-01-20", "2027-01-20").status() == 201
    expect the_job().text_at("state") == "stuck" and the_job().json_at("loose_ends") == "[]"

    for _ in 0..2 { expect lead().delete("/jobs/1").status() == 204 }
    expect the_job().text_at("state") == "cancelled" and steps_done() == [1] and holds() == ""
    expect the_job().json_at("loose_ends") == lid_to_put_back

    expect lead().post("/moves", the_job().json_at("loose_ends.0")).json_at("warnings") == "[]"
    expect the_job().json_at("loose_ends") == "[]" and steps_done() == [1]
  })
}

test "a job begins and lapses at midnight in the workshop" {
  with_three_units(() => {
    _ = reserve(lead(), "P2", "2027-01-08", "2027-01-10")
    accepted = ask_for_job(lead(), ["P1"])
    expect accepted.text_at("state") == "open" and accepted.text_at("day") == "2027-01-11"

    set_clock(moment("2027-01-11T07:59:59Z"))
    for number in [1, 2] {
      expect do_step(lead(), 1, number).text_at("code") == "too_early"
    }

    expect move(lead(), "L2", at("P2", "lid"), bin("bench")).contains("held")
    expect do_step(lead(), 1, 2).text_at("code") == "not_open"
    _ = move(lead(), "L2", bin("bench"), at("P2", "lid"))

    set_clock(moment("2027-01-11T08:00:00Z"))
    expect do_step(lead(), 1, 1).status() == 201
    set_clock(moment("2027-01-16T07:59:59Z"))
    expect do_step(lead(), 1, 2).status() == 201 and holds() == "P1:1 P2:1 C2:1 L1:1 L2:1"

    set_clock(moment("2027-01-16T08:00:00Z"))
    expect the_job().text_at("state") == "lapsed" and holds() == ""
    expect do_step(lead(), 1, 3).text_at("code") == "not_open"
    expect the_job().json_at("loose_ends") == lid_to_put_back

    // Another job now has P2, and so the lid isn't this one's to put back.
    expect ask_for_job(lead(), ["P2"], by: 20).status() == 201
    expect the_job().json_at("loose_ends") == "[]"
  })
}

// Job 1 is done, and holds P2. On the 9th, job 2 has left off its lid, and has lapsed or been
// cancelled.
fn with_a_held_unit_left_open(is_cancelled: Bool, steps: fn()) {
  with_three_units(() => {
    expect ask_for_job(lead(), ["P2"]).text_at("state") == "done"
    set_faulty("C2")
    expect add_part("C3", "camera", bin("bench")).status() == 201
    expect ask_for_job(lead(), ["P2"], by: if is_cancelled { 15 } else { 8 }).int_at("id") == 2
    do_steps(2, 1, 1)
    if is_cancelled { expect lead().delete("/jobs/2").status() == 204 }
    go_to(9)
    expect lead().get("/jobs/2").text_at("state")
      == if is_cancelled { "cancelled" } else { "lapsed" }
    steps()
  })
}

test "a lid that's left off a unit that a done job holds is a loose end" {
  with_a_held_unit_left_open(each(false, true), () => {
    second = lead().get("/jobs/2")
    expect second.json_at("loose_ends") == lid_to_put_back
    put_back = lead().post("/moves", second.json_at("loose_ends.0"))
    expect put_back.status() == 201 and put_back.json_at("warnings") == `["held"]`
    expect lead().get("/jobs/2").json_at("loose_ends") == "[]"
  })
}

// On the 9th, job 1 has lapsed with P2's lid off, and P2 is reserved. P3 needs a lid, and there's a
// camera for it.
fn with_a_reserved_unit_left_open(steps: fn()) {
  with_three_units(() => {
    expect ask_for_job(lead(), ["P1"], by: 8).int_at("id") == 1
    do_steps(1, 1, 1)
    go_to(9)
    expect reserve(lead(), "P2", "2027-01-11", "2027-01-12").status() == 201
    set_faulty("L3")
    expect add_part("C3", "camera", bin("bench")).status() == 201
    steps()
  })
}

fn expect_p3_to_borrow_l1(proposed: Reply) {
  expect outline_of(proposed) == "borrow L1, replace L3, fit C3, fit L1"
  expect proposed.text_at("day") == "2027-01-09"
  expect proposed.json_at("holes") == `[{"unit":"P1","slot":"lid","part":"L1","was_working":false}]`
}

test "a plan or a job doesn't use the lid that was left off a reserved unit" {
  with_a_reserved_unit_left_open(() => {
    expect_p3_to_borrow_l1(plan_for(["P3"], by: 10))
    expect_p3_to_borrow_l1(ask_for_job(lead(), ["P3"], by: 10))
    expect the_job().json_at("loose_ends") == lid_to_put_back
  })
}

test "a plan doesn't use the lid that was left off a held unit" {
  with_a_held_unit_left_open(each(false, true), () => {
    set_faulty("L3")
    expect_p3_to_borrow_l1(plan_for(["P3"], by: 10))
  })
}

test "a reserved unit's lid isn't waited for, and is a spare once the reservation is over" {
  is_cancelled = each(false, true)
  with_a_reserved_unit_left_open(() => {
    set_faulty("L1")
    for by in [10, 20] {
      expect plan_for(["P3"], by).json_at("obstacles")
        == `[{"reason":"no_part","unit":"P3","slot":"lid"}]`
      expect ask_for_job(lead(), ["P3"], by).text_at("code") == "impossible"
    }

    expect outline_of(plan_for(["P2"], by: 10)) == "fit L2"

    if is_cancelled { expect lead().delete("/reservations/1").status() == 204 } else { go_to(13) }
    freed = plan_for(["P3"], by: 20)
    expect outline_of(freed) == "replace L3, fit C3, fit L2" and freed.json_at("holes") == "[]"
  })
}

test "a job that was accepted before the reservation keeps the lid" {
  with_a_reserved_unit_left_open(() => {
    expect lead().delete("/reservations/1").status() == 204
    expect outline_of(ask_for_job(lead(), ["P3"], by: 9)) == "replace L3, fit C3, fit L2"
    expect reserve(lead(), "P2", "2027-01-11", "2027-01-12").status() == 201
    expect the_job().json_at("loose_ends") == "[]"

    go_to(10)
    expect the_job().json_at("loose_ends") == lid_to_put_back
    expect state_when_moved(2, by: 10) == "open"
    do_steps(2, 1, 3)
  })
}

test "a lid that was taken off by hand is a spare, even after a job has had it off and on" {
  with_the_job(() => {
    do_steps(1, 1, 3)
    expect lead().delete("/jobs/1").status() == 204
    expect move(lead(), "L2", at("P2", "lid"), bin("bench")).status() == 201
    expect reserve(lead(), "P2", "2027-01-11", "2027-01-12").status() == 201
    set_faulty("L3")
    expect outline_of(plan_for(["P3"], by: 10)) == "replace L3, fit C2, fit L2"
  })
}

test "when a job asks for a lid while its unit is reserved, the lid ends up with just one of them" {
  with_a_reserved_unit_left_open(() => {
    expect lead().delete("/reservations/1").status() == 204
    replies = simulate(only: [], () => tasks.map_index(2, i => match i {
      0 => ask_for_job(lead(), ["P3"], by: 10)
      else => reserve(lead(), "P2", "2027-01-11", "2027-01-12")
    }))

    expect replies[1].status() == 201 and lead().get("/jobs/2").text_at("state") == "open"
    if the_job().json_at("loose_ends") == lid_to_put_back {
      expect_p3_to_borrow_l1(replies[0])
    } else {
      expect outline_of(replies[0]) == "replace L3, fit C3, fit L2"
    }
  })
}

// ## Changing the date

test "a job that's put off keeps its place and its holds, and outlasts a kill" {
  with_the_job(() => {
    do_steps(1, 1, 1)
    before = the_job().body
    expect state_when_moved(1, by: 22) == "open"
    expect the_job().body == before.replace("2027-01-15", "2027-01-22") and steps_done() == [1]
    for _ in 0..2 {
      expect lead().get("/jobs").text_at("items.0.by") == "2027-01-22"
      kill()
      start([])
    }

    go_to(16)
    expect the_job().text_at("state") == "open" and holds() == "P1:1 P2:1 C2:1 L1:1 L2:1"
    do_steps(1, 2, 2)
    go_to(23)
    expect the_job().text_at("state") == "lapsed"
  })
}

test "a lapsed job picks up at its next step" {
  with_the_job(() => {
    do_steps(1, 1, 2)
    go_to(16)
    expect the_job().text_at("state") == "lapsed"
    expect the_job().json_at("loose_ends") == lid_to_put_back

    expect state_when_moved(1, by: 20) == "open"
    expect the_job().json_at("loose_ends") == "[]" and holds() == "P1:1 P2:1 C2:1 L1:1 L2:1"
    do_steps(1, 3, 6)
    expect the_job().text_at("state") == "done"
    expect lead().get("/units/P1").json_at("is_working") == "true"
    expect lead().get("/parts/C2").int_at("unplugs") == 5
  })
}

test "a done job holds its unit through the new date, later or earlier" {
  with_the_job(() => {
    do_steps(1, 1, 6)
    expect state_when_moved(1, by: 20) == "done" and holds() == "P1:1"
    expect plan_for(["P3"], by: 20).json_at("obstacles") == none_for_p3
    expect plan_for(["P3"], by: 21).text_at("day") == "2027-01-21"
    expect state_when_moved(1, by: 10) == "done"
    expect plan_for(["P3"], by: 21).text_at("day") == "2027-01-11"
  })
}

test "a date can be brought forward as far as the job's day" {
  with_three_units(() => {
    _ = reserve(lead(), "P2", "2027-01-08", "2027-01-10")
    expect ask_for_job(lead(), ["P1"]).text_at("day") == "2027-01-11"
    expect refusal_when_moved(1, by: 10).text_at("code") == "too_early"
    for _ in 0..2 { expect state_when_moved(1, by: 11) == "open" }
  })
}

test "a lapsed job comes back stuck if its lid was put back" {
  with_the_job(() => {
    do_steps(1, 1, 1)
    go_to(16)
    expect move(lead(), "L2", bin("bench"), at("P2", "lid")).status() == 201
    expect state_when_moved(1, by: 20) == "stuck" and the_job().text_at("problem").contains("C2")
    expect move(lead(), "L2", at("P2", "lid"), bin("bench")).json_at("warnings") == `["held"]`
    expect the_job().text_at("state") == "open" and steps_done() == [1]
  })
}

test "only a lead changes a date, to a real one that isn't past, for a job that isn't cancelled" {
  with_the_job(() => {
    expect change_date(add_engineer("ann"), 1, 20).status() == 403
    expect change_date(lead(), 999, 20).status() == 404
    expect change_date(lead(), 1, 7).text_at("field") == "by"
    for body in [
      `{"by":"2027-01-07"}`,
      `{"by":"2027-02-30"}`,
      `{"by":null}`,
      "\{}",
      `{"by":"2027-01-20","units":["P1"]}`,
    ] {
      expect lead().patch("/jobs/1", body).status() == 400
    }

    expect lead().delete("/jobs/1").status() == 204
    expect refusal_when_moved(1, by: 20).text_at("code") == "cancelled"
    expect change_date(lead(), 1, 7).status() == 400
    expect refused_by("update job set last_day = last_day + 1") == "cancelled_job_keeps_its_date"
    expect the_job().text_at("by") == "2027-01-15"
  })
}

test "a change of date keeps to the quota, even when several are asked for at once" {
  with_three_units(() => {
    for _ in 0..2 {
      expect ask_for_job(lead(), ["P2"], by: 8).text_at("state") == "done"
    }

    go_to(9)
    for _ in 0..200 { expect ask_for_job(lead(), ["P2"]).status() == 201 }
    expect refusal_when_moved(1, by: 15).text_at("code") == "over_quota"
    expect lead().get("/units/P2").int_at("held_by.0") == 3
    expect state_when_moved(3, by: 16) == "done"

    _ = lead().delete("/jobs/3")
    replies = tasks.map_index(3, i => match i {
      0 => ask_for_job(lead(), ["P2"])
      else => change_date(lead(), i, 15)
    })

    expect replies.count(reply => reply.contains("over_quota")) == 2
    expect lead().get("/units/P2").int_at("held_by.size") == 200
  })
}

test "a date can be changed to today until midnight in the workshop" {
  with_the_job(() => {
    expect state_when_moved(1, by: 20) == "open"
    set_clock(moment("2027-01-16T07:59:59Z"))
    expect change_date(lead(), 1, 15).text_at("state") == "open"
    set_clock(moment("2027-01-16T08:00:00Z"))
    expect the_job().text_at("state") == "lapsed" and change_date(lead(), 1, 15).status() == 400
    expect lead().patch("/jobs/1", `{"by":"9999-12-31"}`).text_at("state") == "open"
  })
}

test "a change of date that's sent again doesn't undo a later one" {
  with_the_job(() => {
    client = lead().with_header("idempotency-key", "k")
    first = change_date(client, 1, 20)
    expect state_when_moved(1, by: 22) == "open"
    expect change_date(client, 1, 20).body == first.body and the_job().text_at("by") == "2027-01-22"
  })
}

test "when a date is changed during a step and a cancel, neither is lost" {
  with_the_job(() => {
    replies = simulate(only: [], () => tasks.map_index(3, i => match i {
      0 => change_date(lead(), 1, 20)
      1 => do_step(lead(), 1, 1)
      else => lead().delete("/jobs/1")
    }))

    is_moved = replies[0].status() == 200
    expect is_moved or replies[0].text_at("code") == "cancelled"
    expect the_job().text_at("by") == if is_moved { "2027-01-20" } else { "2027-01-15" }
    expect steps_done().size == if replies[1].status() == 201 { 1 } else { 0 }
    expect the_job().text_at("state") == "cancelled"
  })
}

test "a job from before dates could be changed can have its date changed" {
  old_job: Sql = """
    insert into bin values ('bench');
    insert into job (units, donors, last_day, bin, day, step_count)
    values (array[]::text[], array[]::text[], '2027-01-15', 'bench', '2027-01-08', 0)
    """
  with_old_database(33, old_job, () => {
    expect lead().patch("/jobs/1", `{"by":"2027-03-05"}`).text_at("by") == "2027-03-05"
  })
}

// ## Done jobs whose units don't work

// Job 1 has to be done, and the list has to agree.
fn problem_of_the_done_job() -> Text? {
  shown = the_job()
  expect shown.text_at("state") == "done"
  expect shown.body.starts_with(
    lead().get("/jobs").json_at("items.0").trim_suffix("}") + `,"steps"`
  )
  if shown.contains("problem") { shown.text_at("problem") } else { none }
}

test "a done job says so while it holds a unit that doesn't work" {
  with_three_units(() => {
    expect ask_for_job(lead(), ["P2"], by: 8).status() == 201
    go_to(9)
    expect ask_for_job(lead(), ["P1"], by: 9).status() == 201
    do_steps(2, 1, 6)
    expect problem_of_the_done_job() is none
    expect lead().get("/jobs/2").text_at("state") == "done"
      and not lead().get("/jobs").contains("problem")

    expect state_when_moved(1, by: 12) == "done" and holds() == "P1:2 P2:1"
    expect problem_of_the_done_job() == "P2 doesn't work: its camera is empty"
    expect add_part("C3", "camera", at("P2", "camera")).status() == 201
    expect problem_of_the_done_job() is none

    set_faulty("C3")
    go_to(12)
    expect problem_of_the_done_job()
      == "P2 doesn't work: its camera, C3, is faulty or of the wrong revision"
    go_to(13)
    expect problem_of_the_done_job() is none
  })
}

test "a done job's problem names the first of its units that doesn't work" {
  with_three_units(() => {
    expect add_part("C3", "camera", at("P3", "camera")).status() == 201
    expect not ask_for_job(lead(), ["P3", "P2"]).contains("problem")
    expect problem_of_the_done_job() is none
    for (serial, unit) in [("C3", "P3"), ("C2", "P2")] {
      set_faulty(serial)
      expect problem_of_the_done_job() is some(words) and words.starts_with("{unit} doesn't work")
    }

    expect lead().delete("/jobs/1").status() == 204
    expect not the_job().contains("problem") and not lead().get("/jobs").contains("problem")
  })
}

// ## Dates that clash

fn expect_held(job: Int, by: Int, other: Int) {
  refusal = refusal_when_moved(job, by)
  expect refusal.text_at("code") == "held" and refusal.text_at("error").contains("job {other} ")
}

test "a lapsed job doesn't get back what another has taken, whichever is the older" {
  with_the_job(() => {
    go_to(16)
    expect ask_for_job(lead(), ["P3"], by: 17).status() == 201
    expect_held(1, by: 20, other: 2)

    go_to(18)
    expect state_when_moved(1, by: 20) == "open"
    expect_held(2, by: 18, other: 1)
    expect lead().delete("/jobs/1").status() == 204
    expect state_when_moved(2, by: 18) == "open"
  })
}

test "a lapsed job doesn't get back a spare that another has taken" {
  with_three_units(() => {
    _ = add_part("C3", "camera", bin("bench"))
    expect outline_of(ask_for_job(lead(), ["P1"])).contains("fit C3")
    go_to(16)
    expect outline_of(ask_for_job(lead(), ["P3"], by: 20)).contains("fit C3")
    expect_held(1, by: 20, other: 2)

    // A done job holds no part, and this one's spare has gone.
    do_steps(2, 1, 3)
    expect state_when_moved(1, by: 20) == "stuck" and the_job().text_at("problem").contains("C3")
  })
}

test "a donor that a lapsed job has closed may be a done job's, but not an open one's" {
  with_the_job(() => {
    do_steps(1, 1, 3)
    go_to(16)
    set_faulty("C2")
    _ = add_part("C3", "camera", bin("bench"))
    expect outline_of(ask_for_job(lead(), ["P2"], by: 20)).contains("fit C3")
    set_faulty("C2", false)
    expect_held(1, by: 20, other: 2)
    do_steps(2, 1, 3)
    expect state_when_moved(1, by: 20) == "open"
  })
}

test "a lapsed job doesn't come back to rob a done job's unit" {
  with_the_job(() => {
    go_to(16)
    expect ask_for_job(lead(), ["P2"], by: 17).text_at("state") == "done"
    expect_held(1, by: 20, other: 2)
    go_to(18)
    expect state_when_moved(1, by: 20) == "open"
    expect_held(2, by: 18, other: 1)
  })
}

test "a done job's date can't reach the day of a job that's waiting for its unit" {
  with_the_job(() => {
    do_steps(1, 1, 6)
    expect ask_for_job(lead(), ["P3"], by: 20).text_at("day") == "2027-01-16"
    for by in [16, 20, 31] { expect_held(1, by, other: 2) }
    for by in [15, 10, 15] { expect state_when_moved(1, by) == "done" }
    for by in [16, 25] { expect state_when_moved(2, by) == "open" }

    // Only P1's lid is left to put back, and then nothing in P1.
    go_to(16)
    do_steps(2, 1, 2)
    expect_held(1, by: 16, other: 2)
    do_steps(2, 3, 3)
    expect state_when_moved(1, by: 16) == "done"
      and lead().get("/jobs/2").text_at("state") == "open"
  })
}

test "a done job and one that mends its unit can both be put off" {
  with_the_job(() => {
    do_steps(1, 1, 6)
    set_faulty("C2")
    _ = add_part("C3", "camera", bin("bench"))
    expect ask_for_job(lead(), ["P1"], by: 18).status() == 201
    expect state_when_moved(1, by: 20) == "done"
    go_to(19)
    expect state_when_moved(2, by: 20) == "open"
  })
}

test "a lapsed job can come back to mend a unit that a later job holds for its demonstration" {
  with_the_job(() => {
    go_to(16)
    _ = add_part("C3", "camera", at("P1", "camera"))
    expect ask_for_job(lead(), ["P1"], by: 18).text_at("state") == "done"
    _ = move(lead(), "L1", at("P1", "lid"), bin("bench"))
    _ = move(lead(), "C3", at("P1", "camera"), :scrap)
    _ = move(lead(), "L1", bin("bench"), at("P1", "lid"))

    // It isn't enough for the date to go back.
    go_to(15)
    expect the_job().text_at("problem") == "moving L1 would touch what job 2 has since taken"

    go_to(16)
    expect state_when_moved(1, by: 16) == "open" and state_when_moved(2, by: 20) == "done"
    do_steps(1, 1, 6)
  })
}

test "a done job's date isn't put off if another job is to trade a good part out of its unit" {
  with_the_job(() => {
    do_steps(1, 1, 6)
    slots = `[{"name":"camera","kind":"camera","revisions":["B"]}]`
    _ = lead().post("/designs", `{"name":"dvt","slots":` + slots + "}")
    _ = lead().post("/units", `{"name":"P4","design":"dvt"}`)
    _ = add_part("C3", "camera", bin("bench"))
    _ = lead().patch("/parts/C3", `{"revision":"C"}`)

    trade = ask_for_job(lead(), ["P1", "P4"], by: 20)
    expect trade.text_at("day") == "2027-01-16" and outline_of(trade).contains("borrow C2")
    expect_held(1, by: 16, other: 2)
  })
}

test "a job isn't put off just before midnight if another has taken its things just after" {
  with_the_job(() => {
    set_clock(moment("2027-01-16T08:00:00Z"))
    expect ask_for_job(lead(), ["P3"], by: 20).status() == 201
    set_clock(moment("2027-01-16T07:59:00Z"))
    expect_held(1, by: 16, other: 2)
    expect state_when_moved(1, by: 15) == "stuck" and state_when_moved(2, by: 22) == "open"
  })
}

test "when a job is put off while another asks for its things, only one gets them" {
  (is_done, is_rival_new) = (each(true, false), each(true, false))
  with_the_job(() => {
    if is_done { do_steps(1, 1, 6) }
    go_to(16)
    if not is_rival_new { expect ask_for_job(lead(), ["P3"], by: 16).status() == 201 }
    go_to(17)

    lee = scene.add_account("lee", "lead")
    statuses = simulate(only: [], () => tasks.map_index(2, i => {
      if i == 0 { return change_date(lead(), 1, 20).status() }
      (if is_rival_new {
        ask_for_job(lee, ["P3"], by: 20)
      } else {
        change_date(lee, 2, 20)
      }).status()
    }))

    expect statuses == [200, 409] or statuses == [409, if is_rival_new { 201 } else { 200 }]
    expect holds().contains(":1") == (statuses[0] == 200)
    expect holds().contains(":2") == (statuses[0] == 409)
  })
}

// ## Jobs at random

test "jobs that are accepted, done, upset and cancelled at random are as in the model" (seed: u64) {
  with_server(() => { _ = week.live_through(drawn.case(:deep, seed).0, seed, 50) })
}

test "jobs come to every state and refusal, as in the model" {
  set_time_limit(480s)
  var seen = Set<Text>()
  for seed in 0..12 {
    with_server(
      () => seen.add_all(week.live_through(drawn.case(:deep, u64(seed)).0, u64(seed), 62))
    )
  }

  expect seen.keys().sorted().join(" ")
    == "broken cancelled date_cancelled date_held date_too_early done lapsed loose_ends not_open "
      + "open out_of_order revived stuck too_early"
}

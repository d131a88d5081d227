// Accepting, listing and cancelling jobs.
import keys
import tasks
import server/scenarios { kill, start }
import server/test_db
import ../drawn
import ../january {
  ask_for_job, go_to, none_for_p3, plan_for, state_when_moved, the_job, with_the_job,
  with_three_units,
}
import ../main { with_server }
import ../name { Name }
import ../sample { at, bin }
import ../scene {
  add_engineer, add_part, ask_for_plan, do_steps, holds, lead, moment, no_camera, outline_of,
  refused_by, set_clock, set_faulty,
}
import ../week

with scenarios
with Keys, keys.KeyChecks = scene.server_keys()

test "a job saves the plan and holds what it uses, and outlasts a kill" {
  with_three_units(() => {
    ann = add_engineer("ann")
    asked = plan_for(["P1"])
    accepted = ask_for_job(lead(), ["P1", "P1"])
    expect accepted.status() == 201
    expect accepted.body.starts_with(
      `{"id":1,"units":["P1"],"by":"2027-01-15","bin":"bench","state":"open","day":"2027-01-08",`
    )
    expect outline_of(accepted) == "reach L2, borrow C2, put_back L2, reach L1, fit C2, put_back L1"
    expect accepted.json_at("holes")
      == `[{"unit":"P2","slot":"camera","part":"C2","was_working":true}]`
    for i in 0..6 {
      expect accepted.json_at("steps.{i}.move") == asked.json_at("steps.{i}.move")
      expect accepted.int_at("steps.{i}.number") == i + 1
      expect accepted.json_at("steps.{i}.is_done") == "false"
    }

    for _ in 0..2 {
      expect ann.get("/jobs/1").body == accepted.body
      expect holds() == "P1:1 P2:1 C2:1 L1:1 L2:1"
      expect ann.get("/units/P2").json_at("slots.0.part.held_by") == "[1]"
      expect ask_for_plan(ann, ["P3"], "2027-01-31").json_at("obstacles") == none_for_p3
      expect ask_for_plan(ann, ["P2", "P3"], "2027-01-31").json_at("obstacles")
        == `[{"reason":"held","unit":"P2","job":1}]`

      refusal = ask_for_job(lead(), ["P3"], by: 31)
      expect refusal.status() == 409 and refusal.text_at("code") == "impossible"
      expect ann.get("/jobs/2").status() == 404 and ann.get("/jobs").int_at("items.size") == 1
      expect ask_for_job(ann, ["P1"]).status() == 403 and ann.delete("/jobs/1").status() == 403
      kill()
      start([])
    }
  })
}

test "a job needs known units, a known bin and a date that isn't past" {
  with_three_units(() => {
    for (body, status, field) in [
      (`{"units":[],"by":"2027-01-08","bin":"bench"}`, 400, "units"),
      (`{"units":["P1","P9"],"by":"2027-01-08","bin":"bench"}`, 422, "units"),
      (`{"units":["P1"],"by":"2027-01-07","bin":"bench"}`, 400, "by"),
      (`{"units":["P1"],"by":"2027-01-08","bin":"attic"}`, 422, "bin"),
    ] {
      refusal = lead().post("/jobs", body)
      expect refusal.status() == status and refusal.text_at("field") == field
    }

    expect lead().post("/jobs", `{"units":["P2"],"by":"9999-12-31","bin":"bench"}`).status() == 201
    expect ask_for_plan(lead(), ["P1"], "9999-12-31").body == no_camera
  })
}

test "a job that's asked for again is saved once, even if a reply is lost" {
  with_three_units(() => {
    client = lead().with_header("idempotency-key", "k")
    _ = simulate(only: [:lost_reply], () => ask_for_job(client, ["P1"]))
    again = ask_for_job(client, ["P1"])
    expect again.status() == 201 and again.body == lead().get("/jobs/{again.int_at("id")}").body
    expect test_db.rows("select count(*) from job_step") == [["6"]]
  })
}

test "when two leads ask at once for jobs that need the same thing, only one gets it" {
  rival: Name = each("P1", "P2", "P3")
  with_three_units(() => {
    leads = [lead(), scene.add_account("lee", "lead")]
    wanted: List<Name> = ["P1", rival]
    statuses =
      simulate(only: [], () => tasks.map_index(2, i => ask_for_job(leads[i], [wanted[i]]).status()))
    expect statuses.sorted() == [201, 409]
    expect test_db.rows("select count(*) from job") == [["1"]]
  })
}

test "the database itself keeps a job's plan as it was saved" {
  with_the_job(() => {
    expect lead().post("/bins", `{"name":"shelf"}`).status() == 201
    for refusal in [
      refused_by("update job set units = array[]::text[]"),
      refused_by("update job set donors = array[]::text[]"),
      refused_by("update job set bin = 'shelf'"),
      refused_by("update job set day = day + 1"),
      refused_by("update job set step_count = 5"),
    ] {
      expect refusal == "job_keeps_all_but_its_date"
    }

    expect refused_by("update job_step set to_bin = 'shelf'") == "step_is_never_changed"
    expect refused_by("delete from job_step where number = 6") == "step_is_never_deleted"
    expect refused_by("update job_hole set was_working = false") == "hole_is_never_changed"
    expect refused_by("delete from job_hole") == "hole_is_never_deleted"
  })
}

test "a job with no steps is done at once, and holds its unit until it's cancelled" {
  with_three_units(() => {
    idle = ask_for_job(lead(), ["P2"])
    expect idle.text_at("state") == "done" and idle.json_at("steps") == "[]"
    expect holds() == "P2:1" and lead().get("/units/P2").json_at("is_reserved") == "false"
    expect ask_for_job(lead(), ["P1"]).text_at("code") == "impossible"

    for _ in 0..2 { expect lead().delete("/jobs/1").status() == 204 }
    expect lead().delete("/jobs/2").status() == 404
    expect the_job().text_at("state") == "cancelled" and holds() == ""
    expect refused_by("update job set is_cancelled = false") == "cancelling_is_final"
    expect ask_for_job(lead(), ["P1"]).text_at("state") == "open"
  })
}

test "jobs are listed by id, in pages, each with its state" {
  with_the_job(() => {
    _ = lead().delete("/jobs/1")
    _ = ask_for_job(lead(), ["P2"], by: 8)
    _ = ask_for_job(lead(), ["P1"], by: 9)
    go_to(10)
    _ = ask_for_job(lead(), ["P1"])
    _ = add_part("C3", "camera", bin("bench"))
    _ = ask_for_job(lead(), ["P3"])
    _ = lead().patch("/parts/C3", `{"unplugs":11}`)

    first = lead().get("/jobs?limit=4")
    for i, state in ["cancelled", "done", "lapsed", "open"] {
      expect first.int_at("items.{i}.id") == i + 1 and first.text_at("items.{i}.state") == state
    }

    expect lead().get("/jobs?after={first.text_at("next")}").json_at("items")
      == `[{"id":5,"units":["P3"],"by":"2027-01-15","bin":"bench","state":"stuck",`
        + `"problem":"C3 would end up past its unplugging limit","day":"2027-01-10"}]`
  })
}

test "at most 200 jobs hold anything, even when several are asked for at once" {
  with_three_units(() => {
    expect ask_for_job(lead(), ["P2"], by: 8).status() == 201
    for _ in 0..198 { expect ask_for_job(lead(), ["P2"]).status() == 201 }
    expect tasks.map_index(3, _ => ask_for_job(lead(), ["P2"]).status()).sorted() == [201, 409, 409]

    // One is cancelled, and another's date passes.
    _ = lead().delete("/jobs/2")
    set_clock(moment("2027-01-09T08:00:00Z"))
    for _ in 0..2 { expect ask_for_job(lead(), ["P2"]).status() == 201 }
    refusal = ask_for_job(lead(), ["P2"])
    expect refusal.status() == 409 and refusal.text_at("code") == "over_quota"
  })
}

test "at the quota, a job that has no plan is still impossible" {
  with_three_units(() => {
    for _ in 0..200 { expect ask_for_job(lead(), ["P2"]).status() == 201 }
    (no_plan, one_more) = (ask_for_job(lead(), ["P1"]), ask_for_job(lead(), ["P2"]))
    expect no_plan.status() == 409 and no_plan.text_at("code") == "impossible"
    expect one_more.status() == 409 and one_more.text_at("code") == "over_quota"
  })
}

test "if the date goes back, a lapsed job doesn't get back what a later one has taken" {
  later: Name = each("P2", "P3")
  with_the_job(() => {
    set_clock(moment("2027-01-16T08:00:00Z"))
    expect ask_for_job(lead(), [later], by: 20).status() == 201
    set_clock(moment("2027-01-16T07:59:00Z"))
    expect the_job().text_at("state") == "stuck"
      and lead().get("/jobs/2").text_at("state") != "stuck"
  })
}

// ## Done jobs whose units don't work

// Job 1 has to be done, and the list has to agree.
fn problem_of_the_done_job() -> Text? {
  shown = the_job()
  expect shown.text_at("state") == "done"
  expect shown.body.starts_with(
    lead().get("/jobs").json_at("items.0").trim_suffix("}") + `,"steps"`
  )
  if shown.contains("problem") { shown.text_at("problem") } else { none }
}

test "a done job says so while it holds a unit that doesn't work" {
  with_three_units(() => {
    expect ask_for_job(lead(), ["P2"], by: 8).status() == 201
    go_to(9)
    expect ask_for_job(lead(), ["P1"], by: 9).status() == 201
    do_steps(2, 1, 6)
    expect problem_of_the_done_job() is none
    expect lead().get("/jobs/2").text_at("state") == "done"
      and not lead().get("/jobs").contains("problem")

    expect state_when_moved(1, by: 12) == "done" and holds() == "P1:2 P2:1"
    expect problem_of_the_done_job() == "P2 doesn't work: its camera is empty"
    expect add_part("C3", "camera", at("P2", "camera")).status() == 201
    expect problem_of_the_done_job() is none

    set_faulty("C3")
    go_to(12)
    expect problem_of_the_done_job()
      == "P2 doesn't work: its camera, C3, is faulty or of the wrong revision"
    go_to(13)
    expect problem_of_the_done_job() is none
  })
}

test "a done job's problem names the first of its units that doesn't work" {
  with_three_units(() => {
    expect add_part("C3", "camera", at("P3", "camera")).status() == 201
    expect not ask_for_job(lead(), ["P3", "P2"]).contains("problem")
    expect problem_of_the_done_job() is none
    for (serial, unit) in [("C3", "P3"), ("C2", "P2")] {
      set_faulty(serial)
      expect problem_of_the_done_job() is some(words) and words.starts_with("{unit} doesn't work")
    }

    expect lead().delete("/jobs/1").status() == 204
    expect not the_job().contains("problem") and not lead().get("/jobs").contains("problem")
  })
}

test "a done job's hold keeps a part that turns out good, and it has a problem during a mending" {
  with_three_units(() => {
    expect ask_for_job(lead(), ["P2"]).text_at("state") == "done"
    set_faulty("C2")
    expect add_part("C3", "camera", bin("bench")).status() == 201
    expect ask_for_job(lead(), ["P2"]).status() == 201

    set_faulty("C2", false)
    expect problem_of_the_done_job() is none
    second = lead().get("/jobs/2")
    expect second.text_at("state") == "stuck"
    expect second.text_at("problem")
      == "P2's camera has to be left as it is, for a test or a demonstration"

    set_faulty("C2")
    do_steps(2, 1, 3)
    expect problem_of_the_done_job() == "P2 doesn't work: its lid is empty"
    do_steps(2, 4, 4)
    expect problem_of_the_done_job() is none
  })
}

// ## Jobs at random

test "jobs that are accepted, done, upset and cancelled at random are as in the model" (seed: u64) {
  with_server(() => { _ = week.live_through(drawn.case(:deep, seed).0, seed, 50) })
}

test "jobs come to every state and refusal, as in the model" {
  set_time_limit(480s)
  var seen = Set<Text>()
  for seed in 0..12 {
    with_server(
      () => seen.add_all(week.live_through(drawn.case(:deep, u64(seed)).0, u64(seed), 62))
    )
  }

  expect seen.keys().sorted().join(" ")
    == "broken cancelled date_cancelled date_held date_too_early done lapsed loose_ends not_open "
      + "open out_of_order revived stuck too_early"
}

// Doing a job's steps, and what gets a job stuck.
import keys
import tasks
import server/scenarios
import server/test_db
import ../january {
  ask_for_job, go_to, none_for_p3, plan_for, steps_done, the_job, with_the_job, with_three_units,
}
import ../name { Name }
import ../sample { at, bin }
import ../scene {
  add_engineer, add_part, ask_for_plan, do_step, do_steps, holds, lead, move, outline_of,
  refused_by, reserve, set_faulty,
}

with scenarios
with Keys, keys.KeyChecks = scene.server_keys()

test "a job's steps are done once each and in order, by either route" {
  with_the_job(() => {
    ann = add_engineer("ann")
    expect do_step(ann, 1, 2).text_at("code") == "out_of_order"
    for (job, number) in [(1, 7), (1, 0), (1, Int.min_value()), (2, 1)] {
      expect do_step(ann, job, number).status() == 404
    }

    for _ in 0..2 {
      first = do_step(ann.with_header("idempotency-key", "k"), 1, 1)
      expect first.status() == 201 and first.body == `{"unplugs":1,"warnings":[]}`
    }

    expect do_step(ann, 1, 1).text_at("code") == "out_of_order"
    expect ann.get("/parts/L2").int_at("unplugs") == 1
    expect do_step(ann, 1, 2, `{"extra_unplugs":-1}`).status() == 400
    expect do_step(ann, 1, 2, `{"note":"stiff"}`).body == `{"unplugs":5,"warnings":[]}`
    expect ann.get("/parts/C2/history").text_at("items.1.note") == "stiff"
    expect ann.post("/moves", the_job().json_at("steps.2.move")).json_at("warnings") == "[]"
    expect steps_done() == [1, 2, 3] and holds() == "P1:1 P2:1 C2:1 L1:1 L2:1"

    for number in 4..=6 { expect do_step(ann, 1, number).status() == 201 }
    expect the_job().text_at("state") == "done" and do_step(ann, 1, 6).text_at("code") == "not_open"
    expect ann.get("/units/P1").json_at("is_working") == "true" and holds() == "P1:1"
    for serial in ["C2", "L2"] {
      entries = ann.get("/parts/{serial}/history")
      expect entries.int_at("items.size") == 3 and not entries.json_at("items.0").contains("job")
      expect entries.int_at("items.1.job") == 1 and entries.int_at("items.2.job") == 1
    }

    expect ask_for_plan(ann, ["P3"], "2027-01-15").json_at("obstacles") == none_for_p3
    later = ask_for_plan(ann, ["P3"], "2027-01-16")
    expect later.text_at("day") == "2027-01-16"
    expect later.json_at("holes")
      == `[{"unit":"P1","slot":"camera","part":"C2","was_working":true}]`
  })
}

test "a second job can mend a done job's unit" {
  with_the_job(() => {
    do_steps(1, 1, 6)
    set_faulty("C2")
    _ = add_part("C3", "camera", bin("bench"))
    expect the_job().text_at("state") == "done"

    second = ask_for_job(lead(), ["P1"])
    expect second.text_at("day") == "2027-01-08"
    expect outline_of(second) == "reach L1, replace C2, fit C3, put_back L1"
    expect holds() == "P1:1 P1:2 C2:2 C3:2 L1:2"
    for number in 1..=4 {
      expect do_step(lead(), 2, number).json_at("warnings") == "[]"
    }

    expect move(lead(), "L1", at("P1", "lid"), bin("bench")).json_at("warnings") == `["held"]`
  })
}

test "two jobs that are asked for at once share nothing, and can be done side by side" (
  turns: [Bool; 9],
) {
  with_three_units(() => {
    _ = add_part("C3", "camera", bin("bench"))
    leads = [lead(), scene.add_account("lee", "lead")]
    wanted: List<Name> = ["P1", "P3"]
    accepted = tasks.map_index(2, i => ask_for_job(leads[i], [wanted[i]]))
    expect accepted.map(job => job.int_at("steps.size")).sorted() == [3, 6]
    expect accepted.any(job => outline_of(job).contains("fit C3"))
    expect accepted.any(job => outline_of(job).contains("borrow C2"))

    var done = [0, 0]
    for is_first in turns {
      var i = if is_first { 0 } else { 1 }
      if done[i] == accepted[i].int_at("steps.size") { i = 1 - i }
      done[i] += 1
      expect do_step(leads[i], accepted[i].int_at("id"), done[i]).json_at("warnings") == "[]"
      expect not lead().get("/jobs").contains("stuck")
    }

    expect wanted.all(unit => lead().get("/units/{unit}").json_at("is_working") == "true")
  })
}

// ## Stuck jobs

test "a job is stuck by a move, a fault or a recount, until that's put right" {
  with_the_job(() => {
    expect move(lead(), "L1", at("P1", "lid"), bin("bench")).json_at("warnings") == `["held"]`
    expect the_job().text_at("state") == "stuck" and the_job().text_at("problem").contains("L1")
    expect holds() == "P1:1 P2:1 C2:1 L1:1 L2:1"
    expect do_step(lead(), 1, 1).text_at("code") == "not_open"

    expect move(lead(), "L1", bin("bench"), at("P1", "lid")).json_at("warnings") == `["held"]`
    expect the_job().text_at("state") == "open" and steps_done() == []
    for (change, state) in [
      (`{"is_faulty":true}`, "stuck"),
      (`{"is_faulty":false}`, "open"),
      (`{"unplugs":9}`, "open"),
      (`{"unplugs":10}`, "stuck"),
    ] {
      expect lead().patch("/parts/C2", change).status() == 204
      expect the_job().text_at("state") == state
    }

    // This is step 1's move, but that step wouldn't be accepted.
    _ = reserve(lead(), "P2", "2027-01-20", "2027-01-20")
    expect move(lead(), "L2", at("P2", "lid"), bin("bench")).json_at("warnings")
      == `["reserved_unit","held"]`
    expect steps_done() == []
  })
}

test "a reservation doesn't stop a lid being put back, in a donor or a chosen unit" {
  is_sent_as_a_move = each(false, true)
  with_the_job(() => {
    do_steps(1, 1, 2)
    expect reserve(lead(), "P2", "2027-01-08", "2027-01-20").status() == 201
    expect the_job().text_at("state") == "open"
    third = if is_sent_as_a_move {
      lead().post("/moves", the_job().json_at("steps.2.move"))
    } else {
      do_step(lead(), 1, 3)
    }

    expect third.status() == 201 and third.json_at("warnings") == "[]" and steps_done() == [1, 2, 3]
    do_steps(1, 4, 5)
    expect reserve(lead(), "P1", "2027-01-08", "2027-01-08").status() == 201
    expect the_job().text_at("state") == "open"
    do_steps(1, 6, 6)
    expect the_job().text_at("state") == "done"
    expect lead().get("/units/P1").json_at("is_working") == "true"
    expect lead().get("/parts/L2").int_at("unplugs") == 1
  })
}

test "a reservation still stops any other step in its unit" {
  with_the_job(() => {
    do_steps(1, 1, 1)
    expect reserve(lead(), "P2", "2027-01-20", "2027-01-20").status() == 201
    expect the_job().text_at("state") == "stuck"
    expect do_step(lead(), 1, 2).text_at("code") == "not_open"

    expect lead().delete("/reservations/1").status() == 204
    do_steps(1, 2, 4)
    expect reserve(lead(), "P1", "2027-01-08", "2027-01-08").status() == 201
    expect the_job().text_at("state") == "stuck"
    expect do_step(lead(), 1, 5).text_at("code") == "not_open"
  })
}

test "a donor can be closed while another unit's reservation has the job stuck" {
  is_sent_as_a_move = each(false, true)
  with_the_job(() => {
    do_steps(1, 1, 2)
    expect reserve(lead(), "P1", "2027-01-08", "2027-01-08").status() == 201
    expect the_job().text_at("state") == "stuck"
    expect do_step(lead(), 1, 6).text_at("code") == "not_open"

    // Only a reservation is let off.
    set_faulty("C2")
    expect do_step(lead(), 1, 3).text_at("code") == "not_open"
    set_faulty("C2", false)

    third = if is_sent_as_a_move {
      lead().post("/moves", the_job().json_at("steps.2.move"))
    } else {
      do_step(lead(), 1, 3)
    }

    expect third.json_at("warnings") == "[]" and steps_done() == [1, 2, 3]
    expect do_step(lead(), 1, 4).text_at("code") == "not_open"
    go_to(9)
    do_steps(1, 4, 6)
  })
}

test "a held part that's moved into a free unit is still held" {
  with_the_job(() => {
    _ = add_part("C3", "camera", bin("bench"))
    expect move(lead(), "L3", at("P3", "lid"), bin("bench")).json_at("warnings") == "[]"
    expect move(lead(), "L2", at("P2", "lid"), at("P3", "lid")).json_at("warnings") == `["held"]`
    expect the_job().text_at("problem")
      == "L2 can't go from P2's lid to the bin bench: it's somewhere else"
    expect plan_for(["P3"], by: 31).json_at("obstacles")
      == `[{"reason":"held","unit":"P3","job":1,"part":"L2"}]`
    expect move(lead(), "L2", at("P3", "lid"), :scrap).json_at("warnings") == `["held"]`
    expect the_job().text_at("problem").ends_with("it has been scrapped")
    expect move(lead(), "L3", bin("bench"), at("P2", "lid")).json_at("warnings") == `["held"]`
  })
}

test "a step that passes a limit is still done, and leaves its job stuck" {
  with_the_job(() => {
    _ = do_step(lead(), 1, 1)
    expect do_step(lead(), 1, 2, `{"extra_unplugs":6}`).body
      == `{"unplugs":11,"warnings":["over_limit"]}`
    expect steps_done() == [1, 2]
    expect the_job().text_at("state") == "stuck" and the_job().text_at("problem").contains("C2")
  })
}

// ## Races, faults and what the database itself keeps

test "when a step is sent by both routes and its job is cancelled, all at once, it's done at most once" {
  with_the_job(() => {
    replies = simulate(only: [], () => tasks.map_index(3, i => match i {
      0 => do_step(lead(), 1, 1)
      1 => move(lead(), "L2", at("P2", "lid"), bin("bench"))
      else => lead().delete("/jobs/1")
    }))

    expect replies.map(reply => reply.status()).sorted() == [201, 204, 409]
    entries = test_db.rows(
      "select unplugs, count(job) from history where event = 'moved' group by serial, number"
    )
    expect entries == [["1", "{steps_done().size}"]]
    expect replies[0].status() == 409 or steps_done() == [1]
    expect the_job().text_at("state") == "cancelled"
  })
}

test "whatever fails during a step, it's marked done just if its move is on record" {
  with_the_job(() => {
    _ = simulate(() => do_step(lead(), 1, 1))
    again = do_step(lead(), 1, 1)
    expect again.status() == 201 or again.text_at("code") == "out_of_order"
    expect steps_done() == [1]
    expect test_db.rows("select serial, job from history where event = 'moved'") == [["L2", "1"]]
  })
}

// Takes a lid off past the server, as a step of job 1, and says how many of its steps are done.
fn forged_step(serial: Str, step: Int, done: Int) -> Text? {
  refused_by("""
    with changed as (
      update part set unit = null, slot = null, bin = 'bench', unplugs = 1 where serial = {serial} returning *),
    marked as (update job set steps_done = {done})
    insert into history (serial, number, event, revision, is_faulty, unplugs,
      bin, is_scrapped, note, account_id, recorded_by, job, step)
    select serial, 2, 'moved', revision, is_faulty, unplugs, bin, false, '', 1, 'forger', 1, {step}
    from changed
    """)
}

test "the database itself keeps a job's steps and their entries together" {
  with_the_job(() => {
    expect refused_by("update job set steps_done = 1") == "done_steps_are_on_record"
    expect forged_step("L2", step: 1, done: 0) == "done_steps_are_on_record"
    expect forged_step("L1", step: 1, done: 1) == "entry_is_its_steps_move"
    expect forged_step("L1", step: 4, done: 4) == "steps_are_done_in_order"
    expect forged_step("L2", step: 1, done: 1) is none
    expect forged_step("L1", step: 1, done: 1) == "step_is_done_once"
    expect refused_by("update job set steps_done = 0") == "done_steps_are_on_record"
  })
}

// The covers that cancelled and lapsed jobs left off, and how plans keep clear of them.
import json
import keys
import tasks
import server/scenarios { Reply }
import ../fleet { Move }
import ../january {
  ask_for_job, go_to, lid_to_put_back, plan_for, state_when_moved, steps_done, the_job,
  with_the_job, with_three_units,
}
import ../name { Name }
import ../sample { at, bin }
import ../scene {
  add_part, do_step, do_steps, holds, lead, moment, move, outline_of, reserve, set_clock,
  set_faulty,
}

with scenarios
with Keys, keys.KeyChecks = scene.server_keys()

test "a cancelled job holds nothing, and lists the lid that it left off" {
  with_the_job(() => {
    _ = do_step(lead(), 1, 1)
    expect reserve(lead(), "P2", "2027-01-20", "2027-01-20").status() == 201
    expect the_job().text_at("state") == "stuck" and the_job().json_at("loose_ends") == "[]"

    for _ in 0..2 { expect lead().delete("/jobs/1").status() == 204 }
    expect the_job().text_at("state") == "cancelled" and steps_done() == [1] and holds() == ""
    expect the_job().json_at("loose_ends") == lid_to_put_back

    expect lead().post("/moves", the_job().json_at("loose_ends.0")).json_at("warnings") == "[]"
    expect the_job().json_at("loose_ends") == "[]" and steps_done() == [1]
  })
}

test "a job begins and lapses at midnight in the workshop" {
  with_three_units(() => {
    _ = reserve(lead(), "P2", "2027-01-08", "2027-01-10")
    accepted = ask_for_job(lead(), ["P1"])
    expect accepted.text_at("state") == "open" and accepted.text_at("day") == "2027-01-11"

    set_clock(moment("2027-01-11T07:59:59Z"))
    for number in [1, 2] {
      expect do_step(lead(), 1, number).text_at("code") == "too_early"
    }

    expect move(lead(), "L2", at("P2", "lid"), bin("bench")).contains("held")
    expect do_step(lead(), 1, 2).text_at("code") == "not_open"
    _ = move(lead(), "L2", bin("bench"), at("P2", "lid"))

    set_clock(moment("2027-01-11T08:00:00Z"))
    expect do_step(lead(), 1, 1).status() == 201
    set_clock(moment("2027-01-16T07:59:59Z"))
    expect do_step(lead(), 1, 2).status() == 201 and holds() == "P1:1 P2:1 C2:1 L1:1 L2:1"

    set_clock(moment("2027-01-16T08:00:00Z"))
    expect the_job().text_at("state") == "lapsed" and holds() == ""
    expect do_step(lead(), 1, 3).text_at("code") == "not_open"
    expect the_job().json_at("loose_ends") == lid_to_put_back

    // Another job now has P2, and so the lid isn't this one's to put back.
    expect ask_for_job(lead(), ["P2"], by: 20).status() == 201
    expect the_job().json_at("loose_ends") == "[]"
  })
}

// Job 1 is done, and holds P2. On the 9th, job 2 has left off its lid, and has lapsed or been
// cancelled.
fn with_a_held_unit_left_open(is_cancelled: Bool, steps: fn()) {
  with_three_units(() => {
    expect ask_for_job(lead(), ["P2"]).text_at("state") == "done"
    set_faulty("C2")
    expect add_part("C3", "camera", bin("bench")).status() == 201
    expect ask_for_job(lead(), ["P2"], by: if is_cancelled { 15 } else { 8 }).int_at("id") == 2
    do_steps(2, 1, 1)
    if is_cancelled { expect lead().delete("/jobs/2").status() == 204 }
    go_to(9)
    expect lead().get("/jobs/2").text_at("state")
      == if is_cancelled { "cancelled" } else { "lapsed" }
    steps()
  })
}

test "a lid that's left off a unit that a done job holds is a loose end" {
  with_a_held_unit_left_open(each(false, true), () => {
    second = lead().get("/jobs/2")
    expect second.json_at("loose_ends") == lid_to_put_back
    put_back = lead().post("/moves", second.json_at("loose_ends.0"))
    expect put_back.status() == 201 and put_back.json_at("warnings") == `["held"]`
    expect lead().get("/jobs/2").json_at("loose_ends") == "[]"
  })
}

// On the 9th, job 1 has lapsed with P2's lid off, and P2 is reserved. P3 needs a lid, and there's a
// camera for it.
fn with_a_reserved_unit_left_open(steps: fn()) {
  with_three_units(() => {
    expect ask_for_job(lead(), ["P1"], by: 8).int_at("id") == 1
    do_steps(1, 1, 1)
    go_to(9)
    expect reserve(lead(), "P2", "2027-01-11", "2027-01-12").status() == 201
    set_faulty("L3")
    expect add_part("C3", "camera", bin("bench")).status() == 201
    steps()
  })
}

fn expect_p3_to_borrow_l1(proposed: Reply) {
  expect outline_of(proposed) == "borrow L1, replace L3, fit C3, fit L1"
  expect proposed.text_at("day") == "2027-01-09"
  expect proposed.json_at("holes") == `[{"unit":"P1","slot":"lid","part":"L1","was_working":false}]`
}

test "a plan or a job doesn't use the lid that was left off a reserved unit" {
  with_a_reserved_unit_left_open(() => {
    expect_p3_to_borrow_l1(plan_for(["P3"], by: 10))
    expect_p3_to_borrow_l1(ask_for_job(lead(), ["P3"], by: 10))
    expect the_job().json_at("loose_ends") == lid_to_put_back
  })
}

test "a plan doesn't use the lid that was left off a held unit" {
  with_a_held_unit_left_open(each(false, true), () => {
    set_faulty("L3")
    expect_p3_to_borrow_l1(plan_for(["P3"], by: 10))
  })
}

test "a reserved unit's lid isn't waited for, and is a spare once the reservation is over" {
  is_cancelled = each(false, true)
  with_a_reserved_unit_left_open(() => {
    set_faulty("L1")
    for by in [10, 20] {
      expect plan_for(["P3"], by).json_at("obstacles")
        == `[{"reason":"no_part","unit":"P3","slot":"lid"}]`
      expect ask_for_job(lead(), ["P3"], by).text_at("code") == "impossible"
    }

    expect outline_of(plan_for(["P2"], by: 10)) == "fit L2"

    if is_cancelled { expect lead().delete("/reservations/1").status() == 204 } else { go_to(13) }
    freed = plan_for(["P3"], by: 20)
    expect outline_of(freed) == "replace L3, fit C3, fit L2" and freed.json_at("holes") == "[]"
  })
}

test "a job that was accepted before the reservation keeps the lid" {
  with_a_reserved_unit_left_open(() => {
    expect lead().delete("/reservations/1").status() == 204
    expect outline_of(ask_for_job(lead(), ["P3"], by: 9)) == "replace L3, fit C3, fit L2"
    expect reserve(lead(), "P2", "2027-01-11", "2027-01-12").status() == 201
    expect the_job().json_at("loose_ends") == "[]"

    go_to(10)
    expect the_job().json_at("loose_ends") == lid_to_put_back
    expect state_when_moved(2, by: 10) == "open"
    do_steps(2, 1, 3)
  })
}

test "a lid that was taken off by hand is a spare, even after a job has had it off and on" {
  with_the_job(() => {
    do_steps(1, 1, 3)
    expect lead().delete("/jobs/1").status() == 204
    expect move(lead(), "L2", at("P2", "lid"), bin("bench")).status() == 201
    expect reserve(lead(), "P2", "2027-01-11", "2027-01-12").status() == 201
    set_faulty("L3")
    expect outline_of(plan_for(["P3"], by: 10)) == "replace L3, fit C2, fit L2"
  })
}

test "when a job asks for a lid while its unit is reserved, the lid ends up with just one of them" {
  with_a_reserved_unit_left_open(() => {
    expect lead().delete("/reservations/1").status() == 204
    replies = simulate(only: [], () => tasks.map_index(2, i => match i {
      0 => ask_for_job(lead(), ["P3"], by: 10)
      else => reserve(lead(), "P2", "2027-01-11", "2027-01-12")
    }))

    expect replies[1].status() == 201 and lead().get("/jobs/2").text_at("state") == "open"
    if the_job().json_at("loose_ends") == lid_to_put_back {
      expect_p3_to_borrow_l1(replies[0])
    } else {
      expect outline_of(replies[0]) == "replace L3, fit C3, fit L2"
    }
  })
}

// ## Covers that have moved on

// The same as `with_the_job`, once that has taken off L2 and been cancelled.
fn with_l2_left_off(steps: fn()) {
  with_the_job(() => {
    do_steps(1, 1, 1)
    expect lead().delete("/jobs/1").status() == 204
    steps()
  })
}

fn reserve_for_the_20th(units: [Name]) {
  for unit in units {
    expect reserve(lead(), unit, "2027-01-20", "2027-01-20").status() == 201
  }
}

test "a loose end is listed just while its part is in the job's bin" {
  with_l2_left_off(() => {
    expect lead().post("/bins", `{"name":"shelf"}`).status() == 201
    for (from, to, listed) in [
      (bin("bench"), at("P2", "lid"), "[]"),
      (at("P2", "lid"), bin("bench"), lid_to_put_back),
      (bin("bench"), bin("shelf"), "[]"),
    ] {
      expect move(lead(), "L2", from, to).status() == 201
      expect the_job().json_at("loose_ends") == listed
    }
  })
}

test "a reserved unit's lid is a spare while a second job holds that unit, and not afterward" {
  with_l2_left_off(() => {
    expect outline_of(ask_for_job(lead(), ["P1"])) == "borrow C2, reach L1, fit C2, put_back L1"
    expect the_job().json_at("loose_ends") == "[]"

    reserve_for_the_20th(["P2"])
    set_faulty("L3")
    expect add_part("C3", "camera", bin("bench")).status() == 201
    expect lead().get("/jobs/2").text_at("state") == "stuck"
    meanwhile = plan_for(["P3"])
    expect outline_of(meanwhile) == "replace L3, fit C3, fit L2"
      and meanwhile.json_at("holes") == "[]"

    expect lead().delete("/jobs/2").status() == 204
    expect the_job().json_at("loose_ends") == lid_to_put_back
    expect outline_of(plan_for(["P3"])) == "borrow L1, replace L3, fit C3, fit L1"
  })
}

test "a lid that's in two reserved units' loose ends is only used if both are chosen" {
  with_l2_left_off(() => {
    expect move(lead(), "L3", at("P3", "lid"), :scrap).status() == 201
    expect move(lead(), "L2", bin("bench"), at("P3", "lid")).status() == 201
    expect add_part("C3", "camera", bin("bench")).status() == 201
    expect outline_of(ask_for_job(lead(), ["P3"])) == "reach L2, fit C3, put_back L2"
    do_steps(2, 1, 1)
    expect lead().delete("/jobs/2").status() == 204
    expect the_job().json_at("loose_ends") == lid_to_put_back
    expect lead().get("/jobs/2").json_at("loose_ends") == lid_to_put_back.replace("P2", "P3")

    reserve_for_the_20th(["P2", "P3"])
    expect outline_of(plan_for(["P2"])) == "borrow L1, fit L1"
    both = plan_for(["P2", "P3"])
    expect outline_of(both).split_text(", ").list().sorted()
      == ["borrow L1", "fit C3", "fit L1", "fit L2"]
    expect both.json_at("holes") == `[{"unit":"P1","slot":"lid","part":"L1","was_working":false}]`
  })
}

test "wherever a job is given up, a plan is short of just the lids in its loose ends" {
  done = each(0..=9)
  with_three_units(() => {
    expect add_part("C3", "camera", bin("bench")).status() == 201
    expect outline_of(ask_for_job(lead(), ["P1", "P3"])).replace("C3", "C2")
      == "reach L2, borrow C2, put_back L2, reach L1, reach L3, fit C2, put_back L1, fit C2, put_back L3"
    do_steps(1, 1, done)
    expect lead().delete("/jobs/1").status() == 204

    listed = json.decode<List<Move>>(the_job().json_at("loose_ends")).map(each => copy each.part)
    expect listed.join(" ") == ["", "L2", "L2", "", "L1", "L1 L3", "L1 L3", "L3", "L3", ""][done]

    // The other lids come off by hand, so all three are on the bench, and a new unit needs them.
    lids: List<(Name, Name)> = [("L1", "P1"), ("L2", "P2"), ("L3", "P3")]
    for (lid, unit) in lids {
      if listed.has(lid) { continue }
      expect move(lead(), lid, at(unit, "lid"), bin("bench")).status() == 201
    }

    slots = ["a", "b", "c"].map(name => `{"name":"` + name + `","kind":"lid","revisions":["A"]}`)
    expect lead().post("/designs", `{"name":"rack","slots":[` + slots.join(",") + "]}").status()
      == 201
    expect lead().post("/units", `{"name":"R","design":"rack"}`).status() == 201
    reserve_for_the_20th(["P1", "P2", "P3"])
    expect plan_for(["R"]).body.count("no_part") == listed.size
  })
}

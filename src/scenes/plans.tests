// Asking for a plan, and following it by hand.
import keys
import server/scenarios
import ../drawn
import ../judge
import ../main { with_server }
import ../name { Name }
import ../planner
import ../sample { bin, march }
import ../scene {
  add_catalog, add_part, add_unit, ask_for_plan, lead, no_camera, reserve, set_faulty,
}
import ../workshop

with scenarios
with Keys, keys.KeyChecks = scene.server_keys()

test "a plan's steps can be recorded as they are, and leave the unit working" {
  with_server(() => {
    add_catalog()
    for unit in ["P1", "P2"] { add_unit(unit) }
    for unit in ["P3", "P4"] { add_unit(unit, ["lid", "camera"]) }
    set_faulty("P1-camera")
    _ = lead().patch("/parts/P4-camera", `{"unplugs":2}`)
    _ = reserve(lead(), "P3", "2027-03-08", "2027-03-09")

    by = "2027-03-05"
    answer = ask_for_plan(lead(), ["P1"], by)
    expect answer.text_at("outcome") == "possible" and answer.text_at("day") == "2027-03-01"
    expect answer.json_at("holes")
      == `[{"unit":"P4","slot":"camera","part":"P4-camera","was_working":false}]`
    expect answer.int_at("steps.size") == 9
    expect ask_for_plan(lead(), ["P1"], by).body == answer.body

    for i in 0..9 {
      expect lead().post("/moves", answer.json_at("steps.{i}.move")).json_at("warnings") == "[]"
    }

    expect lead().get("/units/P1").json_at("is_working") == "true"
    expect lead().get("/units/P4").text_at("slots.0.state") == "good"
    expect lead().get("/units/P4").text_at("slots.2.state") == "empty"
    expect lead().get("/parts?bin=bench").int_at("items.size") == 1
    expect lead().get("/parts/P4-camera").int_at("unplugs") == 3
    expect ask_for_plan(lead(), ["P1"], by).body
      == `{"outcome":"possible","day":"2027-03-01","steps":[],"holes":[]}`
  })
}

test "a plan sees today's tests, the limits and the bins" {
  with_server(() => {
    add_catalog()
    add_unit("P1", ["lid", "board"])
    add_unit("P2")
    _ = reserve(lead(), "P2", "2027-02-20", "2027-03-01")

    expect ask_for_plan(lead(), ["P1"], "2027-03-01").body == no_camera

    twice: List<Name> = ["P1", "P1"]
    expect ask_for_plan(lead(), twice, "9999-12-31").text_at("day") == "2027-03-02"
    _ = lead().patch("/parts/P2-camera", `{"unplugs":3}`)
    _ = add_part("dead", "camera", :scrap)
    expect ask_for_plan(lead(), twice, "9999-12-31").body == no_camera
    _ = add_part("spare", "camera", bin("shelf"))
    expect ask_for_plan(lead(), twice, "9999-12-31").text_at("steps.2.move.from.bin") == "shelf"
  })
}

test "every sort of answer is the same through the routes as the model's" {
  set_time_limit(480s)
  var sorts = Set<Text>()
  for seed in 0..1_000 {
    (world, wanted) = drawn.case(:deep, u64(seed))
    sort = judge.sort_of(world, wanted, planner.propose(world.inventory(), wanted))
    if sorts.has(sort) { continue }
    sorts.add(sort)
    with_server(() => workshop.ask_and_follow(world, wanted))
  }

  expect sorts.size == judge.sorts_of_answer
}

test "a drawn fleet is planned for through the routes, after some of its tests have ended" (
  seed: u64,
) {
  var (world, wanted) = drawn.case(:deep, seed)
  wanted.today = min(march(3), wanted.by)
  with_server(() => workshop.ask_and_follow(world, wanted))
}

test "a plan needs known units, a known bin and a date that isn't past" {
  with_server(() => {
    add_catalog()
    add_unit("P1", [])
    for (query, status, field) in [
      ("by=2027-03-01&bin=bench", 400, "unit"),
      ("unit=P1&unit=P9&by=2027-03-01&bin=bench", 422, "unit"),
      ("unit=P1&by=2027-02-28&bin=bench", 400, "by"),
      ("unit=P1&by=2027-03-01&bin=attic", 422, "bin"),
    ] {
      refusal = lead().get("/plan?{query}")
      expect refusal.status() == status and refusal.text_at("field") == field
    }
  })
}

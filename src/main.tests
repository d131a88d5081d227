// How a scene starts the server, and the tests of the program as a whole. The scenes for each
// subject are in src/scenes.
import json
import sql
import server/access_test { Customer }
import server/db { Schema }
import server/scenarios { run_command }
import server/test_db
import ./name { Name }
import ./sample { at, bin }
import ./scene {
  add_catalog, add_engineer, add_part, add_unit, ask_for_plan, do_step, lead, move, reserve,
}

with scenarios
with Keys, KeyChecks = scene.server_keys()

pub fn with_server(settings: [Str] = [], steps: fn()) {
  test_db.run(main, database.Migrations.steps, settings: settings, steps)
}

// The server starts on the database of an older build, which had this many migrations.
pub fn with_old_database(migrations: Int, rows: Sql, steps: fn()) {
  test_db.run(main, database.Migrations.steps[..migrations], inserts: [rows], steps)
}

pub fn with_two_units(setting: Str, steps: fn()) {
  with_server([setting], () => {
    scene.add_two_units()
    steps()
  })
}

test "with a name that isn't a zone, the server says so, and leaves an empty database empty" {
  name = each("Mars/Olympus", "america/los_angeles", "UTC+8", "../UTC")
  test_db.run(main, [], autostart: false, settings: ["TIME_ZONE={name}"], () => {
    ended = run_command("")
    expect ended.exit_code == 2 and ended.stderr.contains("TIME_ZONE")
    expect test_db.rows("select tablename from pg_tables where schemaname = 'public'") == []
  })
}

fn set_up_engineer(name: Str) -> Customer {
  engineer = add_engineer(name)
  unit: Name = "unit-{name}"
  add_unit(unit, ["lid"])
  _ = move(engineer, "{unit}-lid", at(unit, "lid"), bin("bench"))
  _ = ask_for_plan(engineer, [unit], "2027-03-05")
  for kind in ["board", "camera"] { _ = add_part("{unit}-{kind}", kind, bin("shelf")) }
  whole: Name = "whole-{name}"
  add_unit(whole)
  body = json.object().put("units", [unit, whole]).put("by", "2027-03-05").put("bin", "bench")
  expect do_step(engineer, lead().post("/jobs", body.finish()).int_at("id"), 1).status() == 201
  _ = reserve(engineer, unit, "2027-03-02", "2027-03-03")
  _ = lead().put("/designs/evt/slots/lid/revisions", `{"revisions":["A"]}`)
  _ = lead().post("/designs", lead().get("/designs/evt").body.replace("evt", name))
  Customer {
    people: [copy engineer],
    staff: [lead()],
    staff_only: [
      "/accounts/*", "POST /kinds", "POST /designs", "PUT /designs/*", "POST /units", "POST /jobs",
      "PATCH /jobs/*", "DELETE /jobs/*",
    ],
  }
}

test "strangers get nothing, and engineers can't do what's for leads" {
  set_time_limit(5m)
  access_test.run(
    steps => with_server(() => {
      add_catalog()
      steps()
    }),
    set_up_engineer,
    [:shared("/*")],
  )
}

// Steps that the scenes share. A scene runs the real server beside an empty database, on a
// simulated network, with a clock that starts on 2027-03-01.
import json
import keys { FakeKeys }
import sql
import time
import server/db { Db }
import server/scenarios { Reply, TestClient, as_user, checkpoint, move_clock }
import server/test_db
import ./fleet { Move, Place }
import ./name { Name }
import ./rehearsal { Step }
import ./sample { at }

const admin_token: Str = "the admin's token for tests"

// The test database accepts any client, so its password is empty.
pub fn server_keys() -> FakeKeys {
  FakeKeys.with_keys([("DATABASE_URL", "".bytes), ("ADMIN_TOKEN", admin_token.bytes)])
}

pub fn with_token(name: Str, token: Str) -> TestClient {
  as_user(name).with_header("authorization", "Bearer {token}")
}

pub fn lead() -> TestClient { with_token("admin", admin_token) }

pub fn add_engineer(name: Str) -> TestClient { add_account(name, "engineer") }

pub fn add_account(name: Str, role: Str) -> TestClient {
  body = json.object().text("name", name).text("role", role).finish()
  with_new_token(name, lead().post("/accounts", body).int_at("id"))
}

pub fn with_new_token(name: Str, account: Int) -> TestClient {
  with_token(name, lead().post("/accounts/{account}/token", "").text_at("token"))
}

// Adds the bins "shelf" and "bench", and the design "evt". Its camera is behind a board, which is
// behind a lid. A board can be unplugged 5 times, and a camera 3.
pub fn add_catalog() {
  for body in [`{"name":"shelf"}`, `{"name":"bench"}`] {
    expect lead().post("/bins", body).status() == 201
  }

  for body in [
    `{"name":"lid"}`,
    `{"name":"board","unplug_limit":5}`,
    `{"name":"camera","unplug_limit":3}`,
  ] {
    expect lead().post("/kinds", body).status() == 201
  }

  slots = [
    `{"name":"lid","kind":"lid","revisions":["A"]}`,
    `{"name":"board","kind":"board","revisions":["A","B"],"behind":["lid"]}`,
    `{"name":"camera","kind":"camera","revisions":["B"],"behind":["board"]}`,
  ]
  expect lead().post("/designs", `{"name":"evt","slots":[` + slots.join(",") + "]}").status() == 201
}

pub fn add_part(serial: Str, kind: Str, place: Place, unplugs: Int = 0) -> Reply {
  revision = if kind == "camera" { "B" } else { "A" }
  body = json.object().put("serial", serial).put("kind", kind).put("revision", revision)
  lead().post("/parts", body.put("unplugs", unplugs).put("place", place).finish())
}

pub fn set_faulty(serial: Str, is_faulty: Bool = true) {
  body = json.object().put("is_faulty", is_faulty).finish()
  expect lead().patch("/parts/{serial}", body).status() == 204
}

// Adds an "evt" with these of its slots filled, by parts such as "P1-camera".
pub fn add_unit(name: Name, filled: [Name] = ["lid", "board", "camera"]) {
  body = json.object().put("name", name).put("design", "evt").finish()
  expect lead().post("/units", body).status() == 201
  for slot in filled {
    expect add_part("{name}-{slot}", slot, at(name, slot)).status() == 201
  }
}

// README.md's two units. Each has a lid, and only P2 has the camera behind it.
pub fn add_two_units() {
  slots = `{"name":"lid","kind":"lid","revisions":["A"]},`
    + `{"name":"camera","kind":"camera","revisions":["B","C"],"behind":["lid"]}`
  for (path, body) in [
    ("/bins", `{"name":"bench"}`),
    ("/kinds", `{"name":"lid"}`),
    ("/kinds", `{"name":"camera","unplug_limit":10}`),
    ("/designs", `{"name":"evt","slots":[` + slots + "]}"),
    ("/units", `{"name":"P1","design":"evt"}`),
    ("/units", `{"name":"P2","design":"evt"}`),
  ] {
    expect lead().post(path, body).status() == 201
  }

  expect add_part("L1", "lid", at("P1", "lid")).status() == 201
  expect add_part("L2", "lid", at("P2", "lid")).status() == 201
  expect add_part("C2", "camera", at("P2", "camera"), unplugs: 4).status() == 201
}

// The answer to a plan for P1, if there's no camera to be had.
pub const no_camera: Str =
  `{"outcome":"impossible","obstacles":[{"reason":"no_part","unit":"P1","slot":"camera"}]}`

pub fn moment(timestamp: Str) -> Moment { time.parse(timestamp) else panic("it isn't a timestamp") }

pub fn set_clock(to: Moment) { move_clock(to - Moment.from_ms(checkpoint().at)) }

pub fn move(client: TestClient, part: Name, from: Place, to: Place) -> Reply {
  client.post("/moves", json.encode(Move { part, from, to }))
}

pub fn reserve(client: TestClient, unit: Str, first_day: Str, last_day: Str) -> Reply {
  body = json.object().put("unit", unit).put("first_day", first_day).put("last_day", last_day)
  client.post("/reservations", body.finish())
}

pub fn ask_for_plan(client: TestClient, units: [Name], by: Str) -> Reply {
  client.get("/plan?{units.map(unit => "unit={unit}").join("&")}&by={by}&bin=bench")
}

// The steps of a plan or a job, as in "reach L2, borrow C2".
pub fn outline_of(reply: Reply) -> Text {
  sample.outline(json.decode<List<Step>>(reply.json_at("steps"))).join(", ")
}

pub fn do_step(client: TestClient, job: Int, number: Int, body: Str = "") -> Reply {
  client.post("/jobs/{job}/steps/{number}", body)
}

pub fn do_steps(job: Int, first: Int, last: Int) {
  for number in first..=last { expect do_step(lead(), job, number).status() == 201 }
}

data Holdable { name: Name?, serial: Name?, held_by: List<Int> }
data Holdables is json.Json { items: List<Holdable> }

// Each hold on a unit or a part, with its job, as in "P1:1 P1:2 C2:2".
pub fn holds() -> Text {
  var found = List<Text>()
  for path in ["/units", "/parts"] {
    for item in json.decode<Holdables>(lead().get(path).body).items {
      name = item.name else item.serial else panic("it's a unit or a part")
      expect lead().get("{path}/{name}").json_at("held_by") == json.encode(item.held_by)
      for job in item.held_by { found.push("{name}:{job}") }
    }
  }

  found.join(" ")
}

// Sends a statement past the server, and returns the constraint or the rule that refused it.
pub fn refused_by(statement: sql.Statement) -> Text? {
  with db.Pool = db.new_pool(), Db = test_db.of_scene() {
    _ = db.execute(statement) catch e {
      if e.cause is :constraint(name) | :duplicate(name) | :foreign_key(name) { return name }
      return "{e}".trim_prefix("it broke the rule ")
    }
  }

  none
}

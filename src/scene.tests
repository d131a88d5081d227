// Steps that the scenes share. A scene runs the real server beside an empty database, on a
// simulated network, with a clock that starts on 2027-03-01.
import json
import keys { FakeKeys }
import time
import server/scenarios { Reply, TestClient, as_user, checkpoint, move_clock }
import ./fleet { Move, Place }
import ./name { Name }
import ./sample { at }

const admin_token: Str = "the admin's token for tests"

// The test database accepts any client, so its password is empty.
pub fn server_keys() -> FakeKeys {
  FakeKeys.with_keys([("DATABASE_URL", "".bytes), ("ADMIN_TOKEN", admin_token.bytes)])
}

pub fn with_token(name: Str, token: Str) -> TestClient {
  as_user(name).with_header("authorization", "Bearer {token}")
}

pub fn lead() -> TestClient { with_token("admin", admin_token) }

pub fn add_engineer(name: Str) -> TestClient { add_account(name, "engineer") }

pub fn add_account(name: Str, role: Str) -> TestClient {
  body = json.object().text("name", name).text("role", role).finish()
  with_new_token(name, lead().post("/accounts", body).int_at("id"))
}

pub fn with_new_token(name: Str, account: Int) -> TestClient {
  with_token(name, lead().post("/accounts/{account}/token", "").text_at("token"))
}

// Adds the bins "shelf" and "bench", and the design "evt". Its camera is behind a board, which is
// behind a lid. A board can be unplugged 5 times, and a camera 3.
pub fn add_catalog() {
  for body in [`{"name":"shelf"}`, `{"name":"bench"}`] {
    expect lead().post("/bins", body).status() == 201
  }

  for body in [
    `{"name":"lid"}`,
    `{"name":"board","unplug_limit":5}`,
    `{"name":"camera","unplug_limit":3}`,
  ] {
    expect lead().post("/kinds", body).status() == 201
  }

  slots = [
    `{"name":"lid","kind":"lid","revisions":["A"]}`,
    `{"name":"board","kind":"board","revisions":["A","B"],"behind":["lid"]}`,
    `{"name":"camera","kind":"camera","revisions":["B"],"behind":["board"]}`,
  ]
  expect lead().post("/designs", `{"name":"evt","slots":[` + slots.join(",") + "]}").status() == 201
}

pub fn add_part(serial: Str, kind: Str, place: Place, unplugs: Int = 0) -> Reply {
  revision = if kind == "camera" { "B" } else { "A" }
  body = json.object().put("serial", serial).put("kind", kind).put("revision", revision)
  lead().post("/parts", body.put("unplugs", unplugs).put("place", place).finish())
}

// Adds an "evt" with these of its slots filled, by parts such as "P1-camera".
pub fn add_unit(name: Name, filled: [Name] = ["lid", "board", "camera"]) {
  body = json.object().put("name", name).put("design", "evt").finish()
  expect lead().post("/units", body).status() == 201
  for slot in filled {
    expect add_part("{name}-{slot}", slot, at(name, slot)).status() == 201
  }
}

// README.md's two units. Each has a lid, and only P2 has the camera behind it.
pub fn add_two_units() {
  slots = `{"name":"lid","kind":"lid","revisions":["A"]},`
    + `{"name":"camera","kind":"camera","revisions":["B","C"],"behind":["lid"]}`
  for (path, body) in [
    ("/bins", `{"name":"bench"}`),
    ("/kinds", `{"name":"lid"}`),
    ("/kinds", `{"name":"camera","unplug_limit":10}`),
    ("/designs", `{"name":"evt","slots":[` + slots + "]}"),
    ("/units", `{"name":"P1","design":"evt"}`),
    ("/units", `{"name":"P2","design":"evt"}`),
  ] {
    expect lead().post(path, body).status() == 201
  }

  expect add_part("L1", "lid", at("P1", "lid")).status() == 201
  expect add_part("L2", "lid", at("P2", "lid")).status() == 201
  expect add_part("C2", "camera", at("P2", "camera"), unplugs: 4).status() == 201
}

pub fn moment(timestamp: Str) -> Moment { time.parse(timestamp) else panic("it isn't a timestamp") }

pub fn set_clock(to: Moment) { move_clock(to - Moment.from_ms(checkpoint().at)) }

pub fn move(client: TestClient, part: Name, from: Place, to: Place) -> Reply {
  client.post("/moves", json.encode(Move { part, from, to }))
}

pub fn reserve(client: TestClient, unit: Str, first_day: Str, last_day: Str) -> Reply {
  body = json.object().put("unit", unit).put("first_day", first_day).put("last_day", last_day)
  client.post("/reservations", body.finish())
}

// Asks for a job by that day of January 2027.
pub fn ask_for_job(client: TestClient, units: List<Name>, by: Int = 15) -> Reply {
  body = json.object().put("units", units).put("by", "2027-01-{by.zero_pad(2)}").put("bin", "bench")
  client.post("/jobs", body.finish())
}

// Changes a job's date to that day of January 2027.
pub fn change_date(client: TestClient, job: Int, by: Int) -> Reply {
  client.patch("/jobs/{job}", json.object().put("by", "2027-01-{by.zero_pad(2)}").finish())
}

pub fn do_step(client: TestClient, job: Int, number: Int, body: Str = "") -> Reply {
  client.post("/jobs/{job}/steps/{number}", body)
}

data Holdable { name: Name?, serial: Name?, held_by: List<Int> }
data Holdables is json.Json { items: List<Holdable> }

// Each hold on a unit or a part, with its job, as in "P1:1 P1:2 C2:2".
pub fn holds() -> Text {
  var found = List<Text>()
  for path in ["/units", "/parts"] {
    for item in json.decode<Holdables>(lead().get(path).body).items {
      name = item.name else item.serial else panic("it's a unit or a part")
      expect lead().get("{path}/{name}").json_at("held_by") == json.encode(item.held_by)
      for job in item.held_by { found.push("{name}:{job}") }
    }
  }

  found.join(" ")
}

// Steps that the scenes share. A scene runs the real server beside an empty database, on a
// simulated network, with a clock that starts on 2027-03-01.
import json
import keys { FakeKeys }
import server/scenarios { Reply, TestClient, as_user }
import ./fleet { Move, Place }
import ./name { Name }
import ./sample { at }

const admin_token: Str = "the admin's token for tests"

// The test database accepts any client, so its password is empty.
pub fn server_keys() -> FakeKeys {
  FakeKeys.with_keys([("DATABASE_URL", "".bytes), ("ADMIN_TOKEN", admin_token.bytes)])
}

pub fn with_token(name: Str, token: Str) -> TestClient {
  as_user(name).with_header("authorization", "Bearer {token}")
}

pub fn lead() -> TestClient { with_token("admin", admin_token) }

pub fn add_engineer(name: Str) -> TestClient { add_account(name, "engineer") }

pub fn add_account(name: Str, role: Str) -> TestClient {
  body = json.object().text("name", name).text("role", role).finish()
  with_new_token(name, lead().post("/accounts", body).int_at("id"))
}

pub fn with_new_token(name: Str, account: Int) -> TestClient {
  with_token(name, lead().post("/accounts/{account}/token", "").text_at("token"))
}

// Adds the bins "shelf" and "bench", and the design "evt". Its camera is behind a board, which is
// behind a lid. A board can be unplugged 5 times, and a camera 3.
pub fn add_catalog() {
  for body in [`{"name":"shelf"}`, `{"name":"bench"}`] {
    expect lead().post("/bins", body).status() == 201
  }

  for body in [
    `{"name":"lid"}`,
    `{"name":"board","unplug_limit":5}`,
    `{"name":"camera","unplug_limit":3}`,
  ] {
    expect lead().post("/kinds", body).status() == 201
  }

  slots = [
    `{"name":"lid","kind":"lid","revisions":["A"]}`,
    `{"name":"board","kind":"board","revisions":["A","B"],"behind":["lid"]}`,
    `{"name":"camera","kind":"camera","revisions":["B"],"behind":["board"]}`,
  ]
  expect lead().post("/designs", `{"name":"evt","slots":[` + slots.join(",") + "]}").status() == 201
}

pub fn add_part(serial: Str, kind: Str, place: Place, unplugs: Int = 0) -> Reply {
  revision = if kind == "camera" { "B" } else { "A" }
  body = json.object().put("serial", serial).put("kind", kind).put("revision", revision)
  lead().post("/parts", body.put("unplugs", unplugs).put("place", place).finish())
}

// Adds an "evt" with these of its slots filled, by parts such as "P1-camera".
pub fn add_unit(name: Name, filled: [Name] = ["lid", "board", "camera"]) {
  body = json.object().put("name", name).put("design", "evt").finish()
  expect lead().post("/units", body).status() == 201
  for slot in filled {
    expect add_part("{name}-{slot}", slot, at(name, slot)).status() == 201
  }
}

pub fn move(client: TestClient, part: Name, from: Place, to: Place) -> Reply {
  client.post("/moves", json.encode(Move { part, from, to }))
}

pub fn reserve(client: TestClient, unit: Str, first_day: Str, last_day: Str) -> Reply {
  body = json.object().put("unit", unit).put("first_day", first_day).put("last_day", last_day)
  client.post("/reservations", body.finish())
}

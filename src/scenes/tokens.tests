// A token ends when it's replaced or its account is closed, whatever its holder is doing.
import keys
import sql
import tasks
import server/scenarios { Reply, TestClient, anonymous, set_peer, wait }
import ../january { the_job, with_the_job }
import ../main { with_old_database, with_server }
import ../sample { at, bin }
import ../scene { add_engineer, add_part, lead, move, refused_by }

with scenarios
with Keys, keys.KeyChecks = scene.server_keys()

test "only leads hand out tokens, and a new token ends the last one" {
  with_server(() => {
    ann = add_engineer("ann")
    expect ann.get("/bins").status() == 200 and anonymous().get("/bins").status() == 401
    expect ann.post("/accounts/2/token", "").status() == 403
    expect lead().post("/accounts/2/token", "").status() == 201
    expect ann.get("/bins").status() == 401
  })
}

test "when two leads end each other's tokens at once, only one of them does" {
  with_server(() => {
    leads = [scene.add_account("lee", "lead"), scene.add_account("max", "lead")]
    statuses = tasks.map_index(2, i => leads[i].post("/accounts/{3 - i}/token", "").status())
    expect statuses.sorted() == [201, 401]
    expect leads[statuses.find(201) else panic("one has won")].get("/bins").status() == 200
  })
}

test "the admin isn't handed a token that would outlast its setting" {
  with_server(() => {
    refusal = lead().post("/accounts/1/token", "")
    expect refusal.status() == 409 and refusal.text_at("code") == "admin_account"
    expect lead().get("/bins").status() == 200
  })
}

test "the database itself stores no token for the admin, and drops one from an older build" {
  tokens: Sql = """
    insert into account (name, role) values ('lee', 'lead');
    update account set token_hash = sha256(convert_to('token of ' || name, 'utf8'))
    """
  with_old_database(3, tokens, () => {
    expect scene.with_token("lee", "token of lee").get("/bins").status() == 200
    expect scene.with_token("admin", "token of admin").get("/bins").status() == 401
    expect refused_by("update account set token_hash = 'x' where id = 1") == "admin_has_no_token"
  })
}

type Ending = replaced | closed

fn end_token(by: TestClient, account: Int, ending: Ending) {
  match ending {
    :replaced => expect by.post("/accounts/{account}/token", "").status() == 201
    :closed => expect by.delete("/accounts/{account}").status() == 204
  }
}

// Each route that writes, with a body that it would take, in an order that works.
const writes: List<(Text, Text, Text)> = [
  ("POST", "/accounts", `{"name":"bo","role":"lead"}`),
  ("POST", "/accounts/2/token", `{}`),
  ("POST", "/bins", `{"name":"b"}`),
  ("POST", "/kinds", `{"name":"k"}`),
  ("POST", "/designs", `{"name":"d","slots":[{"name":"s","kind":"k","revisions":["A"]}]}`),
  ("PUT", "/designs/d/slots/s/revisions", `{"revisions":["B"]}`),
  ("POST", "/units", `{"name":"u","design":"d"}`),
  ("POST", "/parts", `{"serial":"p","kind":"k","revision":"A","place":{"type":"bin","bin":"b"}}`),
  ("POST", "/parts", `{"serial":"q","kind":"k","revision":"B","place":{"type":"bin","bin":"b"}}`),
  ("POST", "/jobs", `{"units":["u"],"by":"2027-03-02","bin":"b"}`),
  ("PATCH", "/jobs/1", `{"by":"2027-03-03"}`),
  ("POST", "/jobs/1/steps/1", `{}`),
  ("DELETE", "/jobs/1", `{}`),
  ("PATCH", "/parts/p", `{"is_faulty":true}`),
  ("POST", "/moves", `{"part":"p","from":{"type":"bin","bin":"b"},"to":{"type":"scrap"}}`),
  ("POST", "/reservations", `{"unit":"u","first_day":"2027-03-02","last_day":"2027-03-02"}`),
  ("DELETE", "/reservations/1", `{}`),
  ("DELETE", "/accounts/2", `{}`),
]

// Each route that reads, for README.md's two units.
const reads: List<Text> = [
  "/accounts",
  "/bins",
  "/kinds",
  "/designs",
  "/designs/evt",
  "/units",
  "/units/P1",
  "/parts",
  "/parts/L1",
  "/parts/L1/history",
  "/reservations",
  "/plan?unit=P1&by=2027-03-05&bin=bench",
  "/jobs",
  "/jobs/1",
]

// ## Requests that began before the token ended

// Ends the account's token while `call` is still sending its body, and returns the call's status.
fn status_if_ended(account: Int, ending: Ending, call: concurrent fn() -> Reply) -> Int {
  tasks.map_index(2, i => {
    if i == 0 { return call().status() }
    wait(500ms)
    end_token(lead(), account, ending)
    0
  })[0]
}

// The same, for a new lead's request.
fn status_of_late(method: Str, path: Str, body: Str, ending: Ending) -> Int {
  account = lead().post("/accounts", `{"name":"late","role":"lead"}`).int_at("id")
  slow = scene.with_new_token("late", account).with_slow_body(1s)
  status_if_ended(account, ending, () => slow.call(method, path, body))
}

test "a token that has just ended can't be traded for a new one" {
  ending = each(Ending.all)
  with_server(() => {
    thief = scene.add_account("lee", "lead").with_slow_body(1s)
    expect status_if_ended(2, ending, () => thief.post("/accounts/2/token", "\{    }")) == 401
  })
}

test "no write is carried out once its token has ended, even if it began before that" {
  ending = each(Ending.all)
  with_server(() => {
    _ = scene.add_account("lee", "lead")
    var carried_out = List<Text>()
    for (method, path, body) in writes {
      if status_of_late(method, path, body, ending) != 401 {
        carried_out.push("{method} {path}")
        continue
      }

      status = scene.with_new_token("lee", 2).call(method, path, body).status()
      expect if (method, path) == ("PATCH", "/jobs/1") {
        status == 200
      } else {
        status is 201 | 204
      }
    }

    expect carried_out == []
  })
}

test "a job keeps its date if the token ends while the change is still arriving" {
  ending = each(Ending.all)
  with_the_job(() => {
    expect status_of_late("PATCH", "/jobs/1", `{"by":"2027-01-20"}`, ending) == 401
    expect the_job().text_at("by") == "2027-01-15"
  })
}

test "nothing is read once its token has ended, even if the request began before that" {
  ending = each(Ending.all)
  with_server(() => {
    scene.add_two_units()
    lee = scene.add_account("lee", "lead")
    _ = lee.post("/jobs", `{"units":["P1"],"by":"2027-03-05","bin":"bench"}`)
    expect reads.filter(path => lee.get(path).status() != 200) == []
    expect reads.filter(path => status_of_late("GET", path, `{}`, ending) != 401) == []
  })
}

// ## Tokens that keep sending writes

// Ends the account's token while `call` is sent again and again on four connections. Each trip to
// the database takes `delay`, so one of those is always under way. There's time for the ending's
// own trips and for one write's, but not to keep trying.
fn end_while_busy(
  account: Int,
  ending: Ending,
  by: TestClient,
  delay: Duration,
  call: concurrent fn(Int) -> Reply,
) {
  set_peer("sql", :slow(delay))
  deadline = Clock.now() + delay * 50
  _ = tasks.map_index(5, i => {
    if i < 4 {
      wait(delay * 7 * i / 5)
      while Clock.now() < deadline and call(i).status() != 401 {}
      return
    }

    wait(delay * 20)
    end_token(by, account, ending)
    expect Clock.now() < deadline
  })

  set_peer("sql", :ok)
}

test "a token that keeps sending a refused move can be ended" {
  ending = each(Ending.all)
  with_server(() => {
    scene.add_two_units()
    _ = add_part("C3", "camera", bin("bench"))
    bo = add_engineer("bo")
    end_while_busy(2, ending, lead(), 50ms, _ => move(bo, "C2", at("P2", "camera"), bin("bench")))
    expect move(bo, "C3", bin("bench"), :scrap).status() == 401
    expect lead().get("/parts/C3").text_at("place.bin") == "bench"
  })
}

test "whichever write a token keeps sending, it can be ended" {
  set_time_limit(240s)
  ending = each(Ending.all)
  with_server(() => {
    _ = scene.add_account("lee", "lead")
    for (method, path, body) in writes {
      account = lead().post("/accounts", `{"name":"busy","role":"lead"}`).int_at("id")
      busy = scene.with_new_token("busy", account)
      end_while_busy(account, ending, lead(), 50ms, _ => busy.call(method, path, body))
      expect busy.call(method, path, body).status() == 401
    }
  })
}

test "a token that keeps changing other accounts can be ended, though the ending is slow" {
  ending = each(Ending.all)
  with_server(() => {
    (busy, lee) = (scene.add_account("busy", "lead"), scene.add_account("lee", "lead"))
    for _ in 0..4 { _ = add_engineer("bo") }
    expect refused_by("analyze account") is none  // So that a statement reads all of the table.
    end_while_busy(2, ending, lee, 400ms, i => busy.delete("/accounts/{4 + i}"))
    expect busy.get("/bins").status() == 401
  })
}

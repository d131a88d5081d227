// Listing accounts, and closing them.
import keys
import sql
import tasks
import server/scenarios
import ../main { with_old_database, with_server }
import ../sample { at, bin }
import ../scene { add_engineer, ask_for_plan, lead, move, no_camera, refused_by, reserve }

with scenarios
with Keys, keys.KeyChecks = scene.server_keys()

test "accounts are listed by id, in pages, with who added each and no token" {
  with_server(() => {
    zoe = scene.add_account("Zoe", "lead")
    for _ in 0..9 { _ = zoe.post("/accounts", `{"name":"Bo","role":"engineer"}`) }

    first = zoe.get("/accounts?limit=2")
    expect first.json_at("items")
      == `[{"id":1,"name":"admin","role":"lead","is_closed":false},`
        + `{"id":2,"name":"Zoe","role":"lead","is_closed":false,"added_by":1}]`

    rest = zoe.get("/accounts?after={first.text_at("next")}")
    expect rest.int_at("items.size") == 9
    for i in 0..9 {
      expect rest.int_at("items.{i}.id") == 3 + i and rest.int_at("items.{i}.added_by") == 2
    }

    expect scene.with_new_token("Bo", 3).get("/accounts").status() == 403
  })
}

test "an account that shouldn't exist can be found, and closed for good" {
  with_server(() => {
    ann = scene.add_account("Ann", "lead")
    expect ann.post("/accounts", `{"name":"Ann","role":"lead"}`).int_at("id") == 3
    second = scene.with_token("second", ann.post("/accounts/3/token", "").text_at("token"))
    expect second.get("/accounts").json_at("items.2")
      == `{"id":3,"name":"Ann","role":"lead","is_closed":false,"added_by":2}`

    for _ in 0..2 {
      expect lead().delete("/accounts/3").status() == 204
      expect second.get("/units").status() == 401
      expect second.post("/bins", `{"name":"b"}`).status() == 401
      refusal = lead().post("/accounts/3/token", "")
      expect refusal.status() == 409 and refusal.text_at("code") == "account_closed"
      expect ann.get("/accounts").json_at("items.2.is_closed") == "true"
    }
  })
}

test "only a lead closes an account, which may be their own but not the admin's" {
  with_server(() => {
    lee = scene.add_account("lee", "lead")
    bo = scene.with_new_token(
      "bo",
      lee.post("/accounts", `{"name":"bo","role":"engineer"}`).int_at("id"),
    )
    expect bo.delete("/accounts/2").status() == 403 and bo.delete("/accounts/3").status() == 403

    refusal = lee.delete("/accounts/1")
    expect refusal.status() == 409 and refusal.text_at("code") == "admin_account"
    for id in [4, 0, -1, Int.max_value()] {
      expect lee.delete("/accounts/{id}").status() == 404
      expect lee.post("/accounts/{id}/token", "").status() == 404
    }

    expect lee.delete("/accounts/2").status() == 204
    expect lee.get("/bins").status() == 401 and bo.get("/bins").status() == 200
  })
}

test "closing an account loses no record and frees no reserved unit" {
  with_server(() => {
    scene.add_two_units()
    bo = add_engineer("Bo")
    keyed = bo.with_header("idempotency-key", "k")
    expect move(keyed, "L1", at("P1", "lid"), bin("bench")).status() == 201
    reservation = reserve(bo, "P2", "2027-03-01", "2027-03-02").int_at("id")

    paths: List<Text> = ["/parts", "/parts/L1/history", "/reservations", "/units"]
    before = paths.map(path => lead().get(path).body)
    expect lead().delete("/accounts/2").status() == 204
    expect move(keyed, "L1", at("P1", "lid"), bin("bench")).status() == 401
    expect paths.map(path => lead().get(path).body) == before
    expect lead().get("/parts/L1/history").text_at("items.1.recorded_by") == "Bo"
    expect lead().get("/units/P2").json_at("is_reserved") == "true"
    expect ask_for_plan(lead(), ["P1"], "2027-03-02").body == no_camera

    expect lead().delete("/reservations/{reservation}").status() == 204
    expect lead().get("/units/P2").json_at("is_reserved") == "false"
  })
}

test "two accounts can be closed with one idempotency key" {
  with_server(() => {
    engineers = [add_engineer("ann"), add_engineer("bo")]
    keyed = lead().with_header("idempotency-key", "k")
    for id in [2, 3] { expect keyed.delete("/accounts/{id}").status() == 204 }
    for engineer in engineers { expect engineer.get("/bins").status() == 401 }
  })
}

test "when two leads close each other's accounts at once, only one of them does" {
  with_server(() => {
    leads = [scene.add_account("lee", "lead"), scene.add_account("max", "lead")]
    statuses = tasks.map_index(2, i => leads[i].delete("/accounts/{3 - i}").status())
    expect statuses.sorted() == [204, 401]
    expect leads[statuses.find(204) else panic("one has won")].get("/bins").status() == 200
  })
}

test "a token that's asked for while its account closes never works afterward" {
  with_server(() => {
    _ = add_engineer("bo")
    replies = simulate(only: [], () => tasks.map_index(2, i => {
      if i == 0 { lead().delete("/accounts/2") } else { lead().post("/accounts/2/token", "") }
    }))

    expect replies[0].status() == 204
    if replies[1].status() == 201 {
      expect scene.with_token("bo", replies[1].text_at("token")).get("/bins").status() == 401
    } else {
      expect replies[1].text_at("code") == "account_closed"
    }
  })
}

test "the database itself keeps a closed account closed and without a token, and the admin's open" {
  with_server(() => {
    _ = add_engineer("bo")
    expect refused_by("update account set is_closed = true where id = 1") == "admin_stays_open"
    expect refused_by("update account set is_closed = true where id = 2") == "closed_has_no_token"
    expect lead().delete("/accounts/2").status() == 204
    expect refused_by("update account set token_hash = 'x' where id = 2") == "closed_has_no_token"
    expect refused_by("update account set is_closed = false where id = 2") == "closing_is_final"
  })
}

test "accounts from before they could be closed are open, were added by nobody, and keep their tokens" {
  account: Sql =
    "insert into account (name, role, token_hash) values ('lee', 'lead', sha256('token of lee'))"
  with_old_database(19, account, () => {
    expect scene.with_token("lee", "token of lee").get("/accounts").json_at("items")
      == `[{"id":1,"name":"admin","role":"lead","is_closed":false},`
        + `{"id":2,"name":"lee","role":"lead","is_closed":false}]`
  })
}

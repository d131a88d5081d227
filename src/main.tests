import server/db { Schema }
import server/scenarios { anonymous }
import server/test_db
import ./scene { add_engineer, lead }

with scenarios
with Keys, KeyChecks = scene.server_keys()

fn with_server(steps: fn()) { test_db.run(main, database.Migrations.steps, steps) }

test "only leads hand out tokens, and a new token ends the last one" {
  with_server(() => {
    ann = add_engineer("ann")
    expect ann.get("/bins").status() == 200 and anonymous().get("/bins").status() == 401
    expect ann.post("/accounts/2/token", "").status() == 403
    expect lead().post("/accounts/2/token", "").status() == 201
    expect ann.get("/bins").status() == 401
  })
}

test "a bin has a name of its own" {
  with_server(() => {
    ann = add_engineer("ann")
    expect ann.post("/bins", `{"name":"shelf"}`).status() == 201
    expect ann.post("/bins", `{"name":"shelf"}`).text_at("code") == "name_taken"
    expect ann.post("/bins", `{"name":"top/shelf"}`).status() == 400
    expect ann.get("/bins").json_at("items") == `[{"name":"shelf"}]`
  })
}

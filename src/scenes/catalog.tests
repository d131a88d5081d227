// Bins, kinds, designs and units.
import keys
import server/scenarios
import ../main { with_server }
import ../scene { add_catalog, add_engineer, add_unit, lead }

with scenarios
with Keys, keys.KeyChecks = scene.server_keys()

test "a bin has a name of its own" {
  with_server(() => {
    ann = add_engineer("ann")
    expect ann.post("/bins", `{"name":"shelf"}`).status() == 201
    expect ann.post("/bins", `{"name":"shelf"}`).text_at("code") == "name_taken"
    expect ann.post("/bins", `{"name":"top/shelf"}`).status() == 400
    expect ann.get("/bins").json_at("items") == `[{"name":"shelf"}]`
  })
}

test "a design lists all that's in a slot's way, and a lead can change its revisions" {
  with_server(() => {
    add_catalog()
    ann = add_engineer("ann")
    expect ann.get("/kinds").int_at("items.0.unplug_limit") == 5
    expect ann.get("/designs").json_at("items") == `[{"name":"evt"}]`
    expect ann.get("/designs/evt").json_at("slots.2.behind") == `["lid","board"]`
    expect ann.get("/designs/dvt").status() == 404

    (path, body) = ("/designs/evt/slots/camera/revisions", `{"revisions":["B","C"]}`)
    expect ann.put(path, body).status() == 403
    expect lead().put(path, `{"revisions":[]}`).status() == 400
    expect lead().put("/designs/evt/slots/fan/revisions", body).status() == 404
    expect lead().put(path, body).status() == 204
    expect ann.get("/designs/evt").json_at("slots.2.revisions") == `["B","C"]`
    expect ann.get("/designs/evt").json_at("slots.1.revisions") == `["A","B"]`
  })
}

test "a bad kind or design is refused, and leaves nothing behind" {
  with_server(() => {
    add_catalog()
    expect lead().post("/kinds", `{"name":"fan","unplug_limit":-1}`).status() == 400
    expect lead().post("/kinds", `{"name":"camera"}`).text_at("code") == "name_taken"

    lid = `{"name":"a","kind":"lid","revisions":["A"]}`
    for (name, slots, code) in [
      ("evt", copy lid, "name_taken"),
      ("dvt", "{lid},{lid}", "repeated_slot"),
      ("dvt", lid.replace("lid", "fan"), "unknown_name"),
      ("dvt", lid.replace("}", `,"behind":["a"]}`), "unknown_cover"),
    ] {
      expect lead().post("/designs", "\{\"name\":\"{name}\",\"slots\":[{slots}]}").text_at("code")
        == code
    }

    expect lead().get("/designs").int_at("items.size") == 1
  })
}

test "a unit shows what's in each slot, and whether it works" {
  with_server(() => {
    add_catalog()
    add_unit("P1")
    add_unit("P2", ["lid", "board"])
    expect lead().post("/units", `{"name":"P1","design":"evt"}`).text_at("code") == "name_taken"
    expect lead().post("/units", `{"name":"P3","design":"dvt"}`).text_at("field") == "design"
    expect lead().get("/units/P3").status() == 404
    expect lead().get("/units/P1").text_at("slots.2.part.serial") == "P1-camera"

    listed = lead().get("/units")
    expect listed.json_at("items.0")
      == `{"name":"P1","design":"evt","is_working":true,"is_reserved":false,"held_by":[],"slots":[]}`
    expect listed.json_at("items.1.is_working") == "false"
    expect listed.json_at("items.1.slots") == `[{"slot":"camera","state":"empty"}]`

    _ = lead().put("/designs/evt/slots/board/revisions", `{"revisions":["C"]}`)
    expect lead().get("/units/P1").text_at("slots.1.state") == "wrong_revision"
  })
}

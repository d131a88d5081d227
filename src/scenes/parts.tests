// Adding parts, moving them by hand, and their history.
import json
import keys
import tasks
import server/scenarios { kill, start }
import server/test_db
import ../drawn
import ../fleet { Place }
import ../main { with_server }
import ../name { Name }
import ../sample { at, bin }
import ../scene { add_catalog, add_engineer, add_part, add_unit, lead, move, refused_by }
import ../stored
import ../workshop

with scenarios
with Keys, keys.KeyChecks = scene.server_keys()

test "a part is added once, in a place that's there and free" {
  with_server(() => {
    add_catalog()
    add_unit("P1", ["lid"])
    expect add_part("C1", "camera", bin("shelf"), unplugs: 2).status() == 201
    expect add_part("C2", "camera", :scrap).status() == 201
    expect add_part(each("C1", "c1", "C2"), "camera", bin("bench")).text_at("code")
      == "serial_taken"
    expect add_part("X", "fan", bin("shelf")).text_at("field") == "kind"
    expect add_part("X", "lid", bin("attic")).text_at("field") == "place.bin"
    expect add_part("X", "lid", at("P9", "lid")).text_at("code") == "unknown_slot"
    expect add_part("X", "lid", at("P1", "board")).text_at("code") == "wrong_kind"
    expect add_part("X", "lid", at("P1", "lid")).text_at("code") == "slot_taken"
    expect add_part("X", "lid", bin("shelf"), unplugs: -1).status() == 400
    expect lead().get("/parts/X").status() == 404

    part = lead().get("/parts/C1")
    expect part.int_at("unplugs") == 2 and part.int_at("unplug_limit") == 3
    expect part.json_at("place") == `{"type":"bin","bin":"shelf"}`
    for (query, serial) in [
      ("bin=shelf", "C1"),
      ("is_scrapped=true", "C2"),
      ("unit=P1", "P1-lid"),
      ("kind=lid", "P1-lid"),
    ] {
      found = lead().get("/parts?{query}")
      expect found.int_at("items.size") == 1 and found.text_at("items.0.serial") == serial
    }

    next = lead().get("/parts?limit=2").text_at("next")
    expect lead().get("/parts?after={next}").text_at("items.0.serial") == "P1-lid"
  })
}

test "a part's history has each move, who made it and the wear, and outlasts a kill" {
  with_server(() => {
    add_catalog()
    add_unit("P1")
    add_unit("P2", [])
    ann = add_engineer("ann")
    expect move(ann, "P1-board", at("P1", "board"), bin("bench")).text_at("code") == "covered"
    expect move(ann, "P1-lid", at("P1", "lid"), bin("attic")).text_at("field") == "to.bin"
    expect move(ann, "P9-lid", at("P1", "lid"), bin("bench")).text_at("field") == "part"
    expect move(ann, "P1-lid", at("P2", "lid"), bin("bench")).text_at("code") == "not_there"
    expect move(ann, "P1-lid", at("P1", "lid"), bin("bench")).status() == 201
    expect move(ann, "P1-board", at("P1", "board"), at("P2", "board")).body
      == `{"unplugs":1,"warnings":[]}`

    body =
      json.object().put("part", "P1-board").put("from", at("P2", "board")).put("to", Place.scrap)
    burnt = ann.post("/moves", body.put("extra_unplugs", 4).put("note", "burnt").finish())
    expect burnt.body == `{"unplugs":6,"warnings":["over_limit"]}`
    expect move(ann, "P1-board", :scrap, bin("shelf")).text_at("code") == "scrapped"

    kill()
    start([])
    entries = ann.get("/parts/P1-board/history")
    expect entries.int_at("items.size") == 3
    for i, (event, by, unplugs) in [
      ("added", "admin", 0),
      ("moved", "ann", 1),
      ("moved", "ann", 6),
    ] {
      expect entries.text_at("items.{i}.event") == event
      expect entries.text_at("items.{i}.recorded_by") == by
      expect entries.int_at("items.{i}.unplugs") == unplugs
    }

    expect entries.text_at("items.1.place.unit") == "P2"
      and entries.text_at("items.1.revision") == "A"
    expect entries.text_at("items.2.place.type") == "scrap"
      and entries.text_at("items.2.note") == "burnt"
    expect ann.get("/parts/P9-board/history").status() == 404
  })
}

test "a rework, a fault or a recount is recorded, and only a lead lowers a count" {
  with_server(() => {
    add_catalog()
    add_unit("P1")
    (ann, path) = (add_engineer("ann"), "/parts/P1-board")
    expect ann.patch(path, `{"is_faulty":true,"unplugs":4}`).status() == 204
    expect ann.patch(path, `{"revision":"B","note":"reworked"}`).status() == 204
    expect ann.get("/units/P1").text_at("slots.1.state") == "faulty"
    expect ann.get(path).text_at("revision") == "B" and ann.get(path).int_at("unplugs") == 4

    expect ann.patch(path, `{"unplugs":3}`).status() == 403
    expect lead().patch(path, `{"unplugs":0,"is_faulty":false}`).status() == 204
    expect ann.get("/units/P1").json_at("is_working") == "true"

    entries = ann.get("{path}/history")
    expect entries.int_at("items.size") == 4 and entries.text_at("items.2.note") == "reworked"
    expect entries.text_at("items.1.revision") == "A"
      and entries.text_at("items.3.event") == "updated"

    _ = add_part("dead", "lid", :scrap)
    expect ann.patch("/parts/dead", `{"is_faulty":false}`).text_at("code") == "scrapped"
    expect ann.patch("/parts/none", `{"is_faulty":false}`).status() == 404
  })
}

test "moves at random are taken, counted and recorded as in the model" (
  fleet_seed: u64,
  seed: u64,
) {
  with_server(() => workshop.move_at_random(drawn.case(:deep, fleet_seed).0, seed, 60))
}

// ## Races, retries and faults

test "when engineers race for a part or a slot, only one gets it" {
  with_server(() => {
    add_catalog()
    units: List<Name> = ["P1", "P2", "P3"]
    for unit in units {
      add_unit(unit, [])
      _ = add_part("lid-{unit}", "lid", bin("shelf"))
    }

    _ = add_part("B1", "board", bin("shelf"))
    boards =
      tasks.map_index(3, i => move(lead(), "B1", bin("shelf"), at(units[i], "board")).status())
    lids = tasks.map_index(
      3,
      i => move(lead(), "lid-{units[i]}", bin("shelf"), at("P1", "lid")).status(),
    )
    expect boards.sorted() == [201, 409, 409] and lids.sorted() == [201, 409, 409]
    expect lead().get("/parts/B1/history").int_at("items.size") == 2
    expect lead().get("/parts?bin=shelf").int_at("items.size") == 2
  })
}

test "no unplugging or fault is lost when one part is changed in three ways at once" {
  with_server(() => {
    add_catalog()
    add_unit("P1", ["lid"])
    statuses = simulate(only: [], () => tasks.map_index(3, i => match i {
      0 => move(lead(), "P1-lid", at("P1", "lid"), bin("bench")).status()
      1 => lead().patch("/parts/P1-lid", `{"is_faulty":true}`).status()
      else => lead().patch("/parts/P1-lid", `{"revision":"B"}`).status()
    }))

    expect statuses == [201, 204, 204]
    expect test_db.rows("select bin, unplugs, revision from part where is_faulty")
      == [["bench", "1", "B"]]
    expect lead().get("/parts/P1-lid/history").int_at("items.size") == 4
  })
}

test "a removal that's sent again counts once, even if a reply is lost" {
  with_server(() => {
    add_catalog()
    add_unit("P1", ["lid"])
    client = lead().with_header("idempotency-key", "k")
    _ = simulate(only: [:lost_reply], () => move(client, "P1-lid", at("P1", "lid"), bin("bench")))
    expect move(client, "P1-lid", at("P1", "lid"), bin("bench")).int_at("unplugs") == 1
    expect lead().get("/parts/P1-lid/history").int_at("items.size") == 2
  })
}

test "whatever fails during a removal, it's recorded whole and once" {
  with_server(() => {
    add_catalog()
    add_unit("P1", ["lid"])
    _ = simulate(() => move(lead(), "P1-lid", at("P1", "lid"), bin("bench")))

    // Without a key, a second try is refused if the first one was saved.
    again = move(lead(), "P1-lid", at("P1", "lid"), bin("bench"))
    expect again.status() == 201 or again.text_at("code") == "not_there"
    expect test_db.rows("select bin, unplugs from part") == [["bench", "1"]]
    expect test_db.rows("select count(*) from history") == [["2"]]
  })
}

// ## What the database itself keeps

test "the database itself keeps each part in exactly one place" {
  with_server(() => {
    add_catalog()
    add_unit("P1", ["lid"])
    _ = add_part("L2", "lid", bin("shelf"))
    expect refused_by("update part set bin = 'shelf' where serial = 'L2'") is none
    expect refused_by("update part set bin = null where serial = 'L2'") == "in_one_place"
    expect refused_by("update part set is_scrapped = true where serial = 'L2'") == "in_one_place"
    expect refused_by("update part set bin = 'shelf' where serial = 'P1-lid'") == "in_one_place"
    expect refused_by("update part set bin = null, unit = 'P1', slot = 'lid'")
      == "one_part_in_a_slot"
    expect refused_by("update part set slot = 'board' where unit = 'P1'") == "part_fits_its_slot"
    expect refused_by("delete from part where serial = 'L2'") == "history_serial_fkey"
  })
}

test "the database itself keeps a part's history whole, and scrap final" {
  with_server(() => {
    add_catalog()
    _ = add_part("L1", "lid", bin("shelf"))
    _ = add_part("L2", "lid", :scrap)
    expect refused_by("update part set bin = 'bench' where serial = 'L1'") == "part_is_on_record"
    expect refused_by("update part set unplugs = 1 where serial = 'L1'") == "part_is_on_record"
    expect refused_by("update history set note = 'x'") == "history_is_never_changed"
    expect refused_by("update part set revision = 'A' where serial = 'L2'") == "scrap_is_final"

    _ = move(lead(), "L1", bin("shelf"), bin("bench"))
    expect refused_by("delete from history where serial = 'L1' and number = 1")
      == "history_is_never_deleted"
  })
}

// Changes a part past the server, and adds an entry that says the same. Account 1 is a lead.
fn forged(
  serial: Str,
  event: Str,
  place: Place,
  unplugs: Int,
  number: Int = 2,
  account: Int = 1,
) -> Text? {
  to = stored.PlaceRow.of(place)
  refused_by("""
    with changed as (
      update part set unit = {to.unit}, slot = {to.slot}, bin = {to.bin},
        is_scrapped = {to.is_scrapped}, unplugs = {unplugs}
      where serial = {serial} returning *)
    insert into history (serial, number, event, revision, is_faulty, unplugs,
      unit, slot, bin, is_scrapped, note, account_id, recorded_by)
    select serial, {number}, {event}, revision, is_faulty, unplugs,
      unit, slot, bin, is_scrapped, '', {account}, 'forger'
    from changed
    """)
}

test "the database itself counts each removal, even if the history agrees with a wrong count" {
  with_server(() => {
    add_catalog()
    add_unit("P1", ["lid"])
    add_unit("P2", [])
    for to in [bin("bench"), at("P2", "lid"), :scrap] {
      expect forged("P1-lid", "moved", to, 0) == "removal_is_counted"
    }

    expect forged("P1-lid", "moved", bin("bench"), 1) is none
    expect forged("P1-lid", "moved", at("P2", "lid"), 1, number: 3) is none
  })
}

test "the database itself lets only a lead's recount lower a count" {
  with_server(() => {
    add_catalog()
    _ = add_engineer("ann")
    _ = add_part("L1", "lid", bin("shelf"), unplugs: 2)
    expect forged("L1", "moved", bin("bench"), 1) == "only_a_lead_lowers_a_count"
    expect forged("L1", "updated", bin("shelf"), 1, account: 2) == "only_a_lead_lowers_a_count"
    expect forged("L1", "updated", bin("shelf"), 1) is none
  })
}

test "the database itself refuses an entry that's out of turn, misnamed or in two places" {
  with_server(() => {
    add_catalog()
    add_unit("P1", ["lid"])
    lid = at("P1", "lid")
    expect forged("P1-lid", "moved", bin("bench"), 0, number: 3) == "entry_follows_the_last"
    expect forged("P1-lid", "updated", lid, 0, number: 0) == "entry_follows_the_last"
    expect forged("P1-lid", "updated", bin("bench"), 1) == "entry_follows_the_last"
    expect forged("P1-lid", "added", bin("bench"), 1) == "entry_follows_the_last"
    expect forged("P1-lid", "moved", lid, 0) == "entry_follows_the_last"
    expect refused_by("""
      insert into history (serial, number, event, revision, is_faulty, unplugs,
        unit, slot, is_scrapped, note, account_id, recorded_by)
      values ('P1-lid', 2, 'updated', 'A', false, 0, 'P1', 'lid', true, '', 1, 'forger')
      """)
      == "entry_in_one_place"
  })
}

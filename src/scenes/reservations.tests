// Reserving units for tests.
import keys
import server/scenarios { day, kill, start, wait }
import ../main { with_server }
import ../sample { at, bin }
import ../scene { add_catalog, add_engineer, add_unit, lead, move, reserve }

with scenarios
with Keys, keys.KeyChecks = scene.server_keys()

test "a unit is reserved from now through its test's last day, and a removal gets a warning" {
  with_server(() => {
    add_catalog()
    add_unit("P1")
    expect reserve(lead(), "P1", "2027-03-03", "2027-03-02").status() == 400
    expect reserve(lead(), "P1", "2027-02-01", "2027-02-28").status() == 400
    expect reserve(lead(), "P9", "2027-03-02", "2027-03-02").text_at("field") == "unit"
    expect reserve(lead(), "P1", "2027-03-02", "2027-03-02").status() == 201
    expect move(lead(), "P1-lid", at("P1", "lid"), bin("bench")).json_at("warnings")
      == `["reserved_unit"]`
    expect move(lead(), "P1-lid", bin("bench"), at("P1", "lid")).json_at("warnings") == "[]"

    for listed in [1, 1, 0] {
      expect lead().get("/reservations?unit=P1").int_at("items.size") == listed
      expect lead().get("/units/P1").json_at("is_reserved") == "{listed == 1}"
      kill()
      wait(day)
      start([])
    }
  })
}

test "a reservation is canceled only by its maker or a lead" {
  with_server(() => {
    add_catalog()
    add_unit("P1", [])
    (ann, bo) = (add_engineer("ann"), add_engineer("bo"))
    for canceler in [copy ann, lead()] {
      path = "/reservations/{reserve(ann, "P1", "2027-03-01", "9999-12-31").int_at("id")}"
      expect bo.delete(path).status() == 404 and bo.get("/reservations").int_at("items.size") == 1
      expect canceler.delete(path).status() == 204
      expect bo.get("/units/P1").json_at("is_reserved") == "false"
    }
  })
}

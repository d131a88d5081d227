import ./sample { Sample, bin, march, outline, part }

// Also puts the steps through the check.
fn steps_to_fit(units: Sample, chosen: List<Name>, fits: [(Name, Name, Name)]) -> List<Step> {
  wanted = Map.of(fits, ((unit, slot, serial)) => (Position { unit, slot }, copy serial))
  (inventory, request) = (units.inventory(), sample.request(chosen))
  plan.check(inventory, request, march(1), steps_for(inventory.fleet, request, wanted)).steps
}

test "covers come off from the outside in, and go back from the inside out" {
  var units = Sample(["P1", "P2"])
  units.parts["P1-camera"].is_faulty = true
  units.lose(["P2-board"])

  expect outline(steps_to_fit(units, ["P1"], [("P1", "camera", "P2-camera")])) == [
    "reach P2-lid", "borrow P2-camera", "put_back P2-lid",
    "reach P1-lid", "reach P1-board", "replace P1-camera",
    "fit P2-camera", "put_back P1-board", "put_back P1-lid",
  ]
}

test "a cover that's borrowed too comes off once, and a spare comes from its own bin" {
  var units = Sample(["P1", "P2"])
  units.lose(["P1-lid", "P1-board", "P1-fan"])
  units.put(part("spare", "fan", bin("shelf")))

  fits: List<(Name, Name, Name)> = [
    ("P1", "lid", "P2-lid"),
    ("P1", "board", "P2-board"),
    ("P1", "fan", "spare"),
  ]
  steps = steps_to_fit(units, ["P1"], fits)
  expect outline(steps)
    == ["borrow P2-lid", "borrow P2-board", "fit spare", "fit P2-board", "fit P2-lid"]
  expect steps[2].move.from == bin("shelf") and steps[3].move.from == bin("bench")
}

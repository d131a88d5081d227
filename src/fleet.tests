import ./sample { Sample, at, bin, part }

test "a unit works until a part is missing, faulty or of another revision" {
  var units = Sample(["P1", "P2", "P3", "P4"])
  units.lose(["P2-fan"])
  units.parts["P3-camera"].is_faulty = true
  units.parts["P4-lid"].revision = "B"

  fleet = units.fleet()
  expect fleet.works("P1")
  expect not fleet.works(each("P2", "P3", "P4", "P5"))
}

test "a new part needs a serial of its own, and a free slot of its kind" {
  var units = Sample(["P1"])
  units.lose(["P1-camera"])

  var fleet = units.fleet()
  expect fleet.add(part("P1-fan", "fan", bin("shelf"))) fails :serial_taken
  expect fleet.add(part("new", "fan", at("P1", "fan"))) fails :slot_taken
  expect fleet.add(part("new", "fan", at("P1", "camera"))) fails :wrong_kind
  expect fleet.add(part("new", "fan", at("P1", "roof"))) fails :unknown_slot
  expect fleet.add(part("new", "fan", at("P2", "fan"))) fails :unknown_slot

  fleet.add(part("new", "camera", at("P1", "camera")))
  expect fleet.works("P1")
}

import ./drawn
import ./sample { Sample, at, bin, part }

test "a unit works until a part is missing, faulty or of another revision" {
  var units = Sample(["P1", "P2", "P3", "P4"])
  units.lose(["P2-fan"])
  units.parts["P3-camera"].is_faulty = true
  units.parts["P4-lid"].revision = "B"

  fleet = units.fleet()
  expect fleet.works("P1")
  expect not fleet.works(each("P2", "P3", "P4", "P5"))
}

test "a new part needs a serial of its own, and a free slot of its kind" {
  var units = Sample(["P1"])
  units.lose(["P1-camera"])

  var fleet = units.fleet()
  expect fleet.add(part("P1-fan", "fan", bin("shelf"))) fails :serial_taken
  expect fleet.add(part("new", "fan", at("P1", "fan"))) fails :slot_taken
  expect fleet.add(part("new", "fan", at("P1", "camera"))) fails :wrong_kind
  expect fleet.add(part("new", "fan", at("P1", "roof"))) fails :unknown_slot
  expect fleet.add(part("new", "fan", at("P2", "fan"))) fails :unknown_slot

  fleet.add(part("new", "camera", at("P1", "camera")))
  expect fleet.works("P1")
}

test "each removal unplugs a part once, and nothing else does" {
  var units = Sample(["P1", "P2"])
  units.lose(["P2-fan"])

  var fleet = units.fleet(), from = at("P1", "fan")
  for (to, unplugs) in [
    (bin("a"), 1),
    (bin("b"), 1),
    (at("P2", "fan"), 1),
    (at("P1", "fan"), 2),
    (Place.scrap, 3),
  ] {
    fleet.apply(Move { part: "P1-fan", from, to })
    expect fleet.parts["P1-fan"].place == to and fleet.parts["P1-fan"].unplugs == unplugs
    from = to
  }

  expect fleet.apply(Move { part: "P1-fan", from: :scrap, to: bin("a") }) fails :scrapped
}

test "a move that can't have happened is refused" {
  var fleet = Sample(["P1", "P2"]).fleet()
  fan = at("P1", "fan")
  expect fleet.apply(Move { part: "P9-fan", from: fan, to: bin("a") }) fails :unknown_part
  expect fleet.apply(Move { part: "P2-fan", from: fan, to: bin("a") }) fails :not_there
  expect fleet.apply(Move { part: "P1-fan", from: fan, to: fan }) fails :same_place
  expect fleet.apply(Move { part: "P1-fan", from: fan, to: at("P2", "fan") }) fails :slot_taken
  expect fleet.apply(Move { part: "P1-fan", from: fan, to: at("P2", "lid") }) fails :wrong_kind
}

test "a part can't go in or out until all of its covers are off" {
  var units = Sample(["P1"])
  units.lose(["P1-board"])

  var fleet = units.fleet()
  (lid, camera) = (at("P1", "lid"), at("P1", "camera"))
  expect fleet.apply(Move { part: "P1-camera", from: camera, to: bin("a") }) fails :covered
  fleet.apply(Move { part: "P1-lid", from: lid, to: bin("a") })
  fleet.apply(Move { part: "P1-camera", from: camera, to: bin("a") })
  fleet.apply(Move { part: "P1-lid", from: bin("a"), to: lid })
  expect fleet.apply(Move { part: "P1-camera", from: bin("a"), to: camera }) fails :covered
}

test "a cover can go straight into a slot that it covers" {
  var units = Sample(["P1"])
  units.units["P1"].slots["board"].kind = "lid"
  units.lose(["P1-board"])

  var fleet = units.fleet()
  (outer, inner) = (at("P1", "lid"), at("P1", "board"))
  expect fleet.apply(Move { part: "P1-lid", from: outer, to: inner }) succeeds
  expect fleet.parts["P1-lid"].place == inner and fleet.parts["P1-lid"].unplugs == 1
}

// A part is in the engineer's hand between its two places, just as if it had been put down.
test "a part can go straight to a slot just if it can go there by way of a bin" (seed: u64) {
  (world, _) = drawn.case(:deep, seed)
  start = world.fleet()
  slots =
    world.units.keys().flat_map(unit => world.units[unit].slots.map((slot, _) => at(unit, slot)))
  for serial, moved in world.parts {
    for to in slots.filter(slot => slot != moved.place) {
      (from, hand) = (moved.place, bin("hand"))
      expect after_moves(start, [Move { part: serial, from, to }]) == after_moves(start, [
        Move { part: serial, from, to: hand },
        Move { part: serial, from: hand, to },
      ])
    }
  }
}

fn after_moves(start: Fleet, moves: [Move]) -> Map<Name, Part>? {
  var after = copy start
  for move in moves {
    after.apply(move) catch _ { return none }
  }

  after.parts
}

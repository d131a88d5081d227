import ./fleet { Part }
import ./sample { Sample, bin, part }

fn fan(serial: Name, revision: Name) -> Part {
  Part { ..part(serial, "fan", bin("shelf")), revision }
}

// P1 takes either revision of fan, P2 only A, and P3 only B.
fn fussy_units() -> Sample {
  var units = Sample(["P1", "P2", "P3", "P4"])
  units.units["P1"].slots["fan"].revisions = ["A", "B"]
  units.units["P3"].slots["fan"].revisions = ["B"]
  units.lose(["P2-fan", "P3-fan"])
  units
}

fn fits(units: Sample, chosen: [Name], spared: [Name] = []) -> List<Text> {
  found = match_up(Survey(units.fleet(), chosen, Set()), Set.of(spared))
  found.fits.map((at, serial) => "{at.unit} gets {serial}")
    + found.unfilled.map(at => "{at.unit} lacks")
}

test "the only part that suits one unit isn't wasted on another" {
  var units = fussy_units()
  units.lose(["P1-fan"])
  units.put(fan("A1", "A"))
  units.put(fan("B1", "B"))
  expect fits(units, ["P1", "P2"]) == ["P1 gets B1", "P2 gets A1"]
}

test "a chosen unit trades a good part for a spare, rather than have a donor robbed" {
  var units = fussy_units()
  units.put(fan("B1", "B"))
  expect fits(units, ["P1", "P2"]) == ["P1 gets B1", "P2 gets P1-fan"]
  expect fits(units, ["P1", "P2"], spared: ["P1"]) == ["P2 gets P4-fan"]
  expect fits(units, ["P1", "P2"], spared: ["P1", "P4"]) == ["P2 lacks"]
}

test "a unit doesn't trade its part for one just like it" {
  var units = fussy_units()
  units.put(fan("B1", "B"))
  expect fits(units, ["P1", "P2", "P3"]) == ["P2 gets P4-fan", "P3 gets B1"]
}

test "a part of the wrong revision for one chosen unit serves another" {
  var units = Sample(["P1", "P2"])
  units.units["P1"].slots["fan"].revisions = ["B"]
  units.parts["P2-fan"].revision = "B"
  expect fits(units, ["P1", "P2"]) == ["P1 gets P2-fan", "P2 gets P1-fan"]
}

test "a unit keeps its part if a later choice has made its trade needless" {
  var units = fussy_units()
  units.units["P1"].slots["fan"].revisions = ["A", "B", "C"]
  units.units["P2"].slots["fan"].revisions = ["A", "C"]
  units.units["P4"].slots["fan"].revisions = ["C"]
  units.parts["P4-fan"].revision = "C"
  units.put(fan("B1", "B"))
  expect fits(units, ["P1", "P2", "P3"]) == ["P2 gets P4-fan", "P3 gets B1"]
}

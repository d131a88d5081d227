import ./sample { Sample, bin, part }

fn cameras(units: Sample) -> List<Name> {
  survey = Survey(units.fleet(), ["P1"], Set())
  survey.ranked[survey.classes[("camera", "A")]].map(offer => copy survey.offers[offer].serial)
}

test "spares come first, then incomplete units, then fewer steps, then less wear" {
  var units = Sample(["P1", "P2", "P3", "P4", "P5"])
  units.lose(["P3-fan", "P4-fan", "P5-board"])
  units.parts["P3-camera"].unplugs = 1
  units.parts["P5-camera"].unplugs = 2
  units.put(Part { ..part("spare", "camera", bin("shelf")), unplugs: 3 })
  expect cameras(units) == ["spare", "P5-camera", "P4-camera", "P3-camera", "P2-camera"]
}

test "a part isn't offered if it's faulty, scrapped, worn out or behind one that is" {
  var units = Sample(["P1", "P2", "P3", "P4"])
  units.parts["P2-camera"].is_faulty = true
  units.parts["P3-camera"].unplugs = 3
  units.parts["P4-lid"].unplugs = 3
  units.put(Part { ..part("worn", "camera", bin("shelf")), unplugs: 4 })
  units.put(part("dead", "camera", :scrap))
  expect cameras(units).is_empty()
}

test "a slot is worn out only if it needs work behind a worn part" {
  var units = Sample(["P1"])
  units.parts["P1-lid"].unplugs = 3
  units.lose(["P1-camera", "P1-fan"])
  expect Survey(units.fleet(), ["P1"], Set()).worn_out
    == [WornOut { unit: "P1", slot: "camera", part: "P1-lid" }]
}

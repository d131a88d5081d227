// A slow planner that tries every day and every way to fill the chosen units, and small random
// fleets to try it on. It's written from the rules, and calls none of the program's functions.
import random
import time { Date }
import ./design { Revisions, Slot }
import ./fleet { Part, Place, Position, Unit }
import ./name { Name }
import ./plan { Request }
import ./sample { Sample, at, bin }

// Five units, each with a lid, a camera behind it and a camera outside.
pub fn random_case(seed: u64) -> (Sample, Request) {
  var rng = random.new(seed), world = Sample {}
  choices: List<Revisions> = [["A"], ["B"], ["A", "B"], ["B", "C"], ["A", "B", "C"]]
  names: List<Name> = ["P1", "P2", "P3", "P4", "P5"]
  for number, unit in names {
    slots = [
      Slot { name: "lid", kind: "lid", revisions: ["A"] },
      Slot { name: "inner", kind: "camera", revisions: choices[rng.below(5)], behind: ["lid"] },
      Slot { name: "outer", kind: "camera", revisions: choices[rng.below(5)] },
    ]
    world.units[unit] = Unit { slots: Map.of(slots, slot => (copy slot.name, copy slot)) }

    for slot in slots {
      if rng.below(if number < 2 { 3 } else { 12 }) == 0 { continue }
      var part = random_part(edit rng, "{unit}-{slot.name}", slot.kind, at(unit, slot.name))
      if rng.below(8) > 0 {
        part.revision = slot.revisions[rng.below(slot.revisions.size)]
      }

      world.put(part)
    }

    while rng.below(4) == 0 {
      first = 1 + rng.below(4)
      world.reserve(unit, first, first + rng.below(2))
    }
  }

  for n in 0..rng.below(3) {
    kind: Name = if rng.below(4) == 0 { "lid" } else { "camera" }
    world.put(
      random_part(
        edit rng,
        "spare-{n}",
        kind,
        if rng.below(8) == 0 { :scrap } else { bin("shelf") },
      )
    )
  }

  (world, sample.request(copy names[..1 + rng.below(2)], by: 1 + rng.below(4)))
}

fn random_part(edit rng: random.Rng, serial: Name, kind: Name, place: Place) -> Part {
  revisions: List<Name> = ["A", "B", "C"]
  Part {
    serial,
    kind,
    revision: if kind == "lid" { "A" } else { revisions[rng.below(3)] },
    is_faulty: rng.below(12) == 0,
    unplugs: [0, 0, 0, 1, 1, 1, 2, 2, 2, 2, 3, 4][rng.below(12)],
    unplug_limit: if rng.below(3) == 0 { none } else { 3 },
    place,
  }
}

// The working units that are broken, the day, the parts taken from working units, and the holes.
pub type Score = (Int, Date, Int, Int)

pub fn best_score(world: Sample, request: Request) -> Score? {
  var scores = List<Score>(), wanted = List<Position>()
  for unit in request.units {
    for slot, _ in world.units[unit].slots { wanted.push(Position { unit, slot }) }
  }

  working = world.units.keys().filter(unit => works(world, unit))
  for day in request.today.through(request.by) {
    options = wanted.map(
      position => world.parts.values()
        .filter(part => may_end_in(world, request, day, part, position))
    )
    each_choice(options, [], chosen => scores.push(score(working, request, day, chosen)))
  }

  scores.min()
}

fn each_choice(options: [List<Part>], chosen: List<Part>, visit: fn([Part])) {
  if chosen.size == options.size { return visit(chosen) }
  for part in options[chosen.size] {
    if not chosen.has(part) { each_choice(options, chosen + [part], visit) }
  }
}

fn is_good(world: Sample, part: Part, position: Position) -> Bool {
  slot = world.units[position.unit].slots[position.slot]
  part.kind == slot.kind and slot.revisions.has(part.revision) and not part.is_faulty
}

fn occupant(world: Sample, unit: Name, slot: Name) -> Part? {
  world.parts.values().first_where(part => part.place == at(unit, slot)).map(part => copy part)
}

fn works(world: Sample, unit: Name) -> Bool {
  world.units[unit].slots.keys().all(slot => {
    occupant(world, unit, slot) is some(part) and is_good(world, part, Position { unit, slot })
  })
}

// Whether the slot can be emptied on that day, without losing anything that a test needs.
fn can_empty(world: Sample, request: Request, day: Date, position: Position) -> Bool {
  Position { unit, slot } = position
  for held in world.units[unit].reservations {
    if held.last_day < day { continue }
    if not request.units.has(unit) or held.first_day <= day { return false }
    if occupant(world, unit, slot) is some(part) and is_good(world, part, position) { return false }
  }

  (world.units[unit].slots[slot].behind + [slot]).all(name => {
    occupant(world, unit, name) is not some(part)
      or part.unplug_limit is not some(limit)
      or part.unplugs < limit
  })
}

fn may_end_in(world: Sample, request: Request, day: Date, part: Part, position: Position) -> Bool {
  if not is_good(world, part, position) { return false }
  if part.place == :unit(position) { return true }
  can_empty(world, request, day, position) and match part.place {
    :unit(source) => can_empty(world, request, day, source)
    :bin(_) => part.unplug_limit is not some(limit) or part.unplugs <= limit
    :scrap => false
  }
}

fn score(working: [Name], request: Request, day: Date, chosen: [Part]) -> Score {
  var robbed = List<Name>()
  for part in chosen {
    if part.place is :unit(source) and not request.units.has(source.unit) {
      robbed.push(source.unit)
    }
  }

  from_working = robbed.filter(unit => working.has(unit))
  (Set.of(from_working).size, day, from_working.size, robbed.size)
}

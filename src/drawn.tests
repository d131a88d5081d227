// Small random fleets, each with a request, to try the planner on.
import random
import ./design { Revisions, Slot }
import ./fleet { Move, Part, Place, Unit }
import ./name { Name }
import ./plan { Request }
import ./sample { Sample, at, bin }

pub type Shape = shallow | deep

pub fn case(shape: Shape, seed: u64) -> (Sample, Request) {
  match shape {
    :shallow => shallow_case(seed)
    :deep => deep_case(seed)
  }
}

// The same, with holds. Any part may be held, since it can be moved anywhere by hand.
pub fn case_with_holds(shape: Shape, seed: u64) -> (Sample, Request) {
  var (world, request) = case(shape, seed)
  var rng = random.new(~seed)
  for job, unit in world.units.keys() {
    while rng.below(3) == 0 { world.hold(unit, job, 1 + rng.below(5), is_done: true) }
    if rng.below(10) == 0 { world.hold(unit, 10 + job, 1 + rng.below(5)) }
  }

  for _, edit part in world.parts {
    if rng.below(if part.place is :bin(_) { 3 } else { 20 }) == 0 {
      part.held_by = [20 + rng.below(2)]
    }
  }

  (world, request)
}

// The same, with parts that jobs have left off. Some can't go back, since their slot is covered or
// they've been moved, and some were once left off another unit too.
pub fn case_with_loose_ends(shape: Shape, seed: u64) -> (Sample, Request) {
  var (world, request) = case_with_holds(shape, seed)
  var rng = random.new(seed ^ 1)
  for serial, part in copy world.parts {
    :unit(home) = part.place else continue
    if rng.below(if request.units.has(home.unit) { 12 } else { 3 }) > 0 { continue }

    world.leave_off(serial)
    other = world.units.keys()[rng.below(world.units.size)]
    match rng.below(6) {
      0 => world.parts[serial].place = bin("shelf")
      1 => world.left_off.push(Move { part: serial, from: bin("bench"), to: at(other, home.slot) })
      else => {}
    }
  }

  (world, request)
}

// Five units, each with a lid, a camera behind it and a camera outside.
fn shallow_case(seed: u64) -> (Sample, Request) {
  var rng = random.new(seed), world = Sample {}
  choices: List<Revisions> = [["A"], ["B"], ["A", "B"], ["B", "C"], ["A", "B", "C"]]
  names: List<Name> = ["P1", "P2", "P3", "P4", "P5"]
  for number, unit in names {
    slots = [
      Slot { name: "lid", kind: "lid", revisions: ["A"] },
      Slot { name: "inner", kind: "camera", revisions: choices[rng.below(5)], behind: ["lid"] },
      Slot { name: "outer", kind: "camera", revisions: choices[rng.below(5)] },
    ]
    world.units[unit] = Unit { slots: Map.of(slots, slot => (copy slot.name, copy slot)) }

    for slot in slots {
      if rng.below(if number < 2 { 3 } else { 12 }) == 0 { continue }
      var part = random_part(edit rng, "{unit}-{slot.name}", slot.kind, at(unit, slot.name))
      if rng.below(8) > 0 {
        part.revision = slot.revisions[rng.below(slot.revisions.size)]
      }

      world.put(part)
    }

    while rng.below(4) == 0 {
      first = 1 + rng.below(4)
      world.reserve(unit, first, first + rng.below(2))
    }
  }

  for n in 0..rng.below(3) {
    kind: Name = if rng.below(4) == 0 { "lid" } else { "camera" }
    world.put(
      random_part(
        edit rng,
        "spare-{n}",
        kind,
        if rng.below(8) == 0 { :scrap } else { bin("shelf") },
      )
    )
  }

  (world, sample.request(copy names[..1 + rng.below(2)], by: 1 + rng.below(4)))
}

fn random_part(edit rng: random.Rng, serial: Name, kind: Name, place: Place) -> Part {
  revisions: List<Name> = ["A", "B", "C"]
  Part {
    serial,
    kind,
    revision: if kind == "lid" { "A" } else { revisions[rng.below(3)] },
    is_faulty: rng.below(12) == 0,
    unplugs: [0, 0, 0, 1, 1, 1, 2, 2, 2, 2, 3, 4][rng.below(12)],
    unplug_limit: if rng.below(3) == 0 { none } else { 3 },
    place,
  }
}

// A deep fleet's slots, from the outside in, each with its kind.
const deep_slots: List<(Name, Name)> = [
  ("lid", "lid"),
  ("outer", "camera"),
  ("shield", "lid"),
  ("board", "board"),
  ("inner", "camera"),
]

// A deep fleet's limits go by kind, as the database's do.
pub const limits: List<(Name, Int?)> = [("lid", 4), ("board", none), ("camera", 3)]

// Six units, each of its own design, with up to four layers of covers. Up to four are chosen, in
// any order, and have up to five slots that need work.
fn deep_case(seed: u64) -> (Sample, Request) {
  var rng = random.new(seed), world = Sample {}
  names: List<Name> = ["P1", "P2", "P3", "P4", "P5", "P6"]
  chosen = rng.sample(names, 1 + rng.below(4))
  for unit in names {
    world.units[unit] = Unit { slots: random_design(edit rng) }
    for name, slot in copy world.units[unit].slots {
      revision = slot.revisions[rng.below(slot.revisions.size)]
      world.put(worn_part(edit rng, "{unit}-{name}", slot.kind, revision, at(unit, name)))
    }

    while rng.below(5) == 0 {
      first = 1 + rng.below(5)
      world.reserve(unit, first, first + rng.below(3))
    }
  }

  for _ in 0..1 + rng.below(5) { damage(edit rng, edit world, chosen) }
  for _ in 0..rng.below(4) {
    damage(edit rng, edit world, names.filter(unit => not chosen.has(unit)))
  }

  places = [bin("shelf"), bin("shelf"), bin("bench"), Place.scrap]
  for n in 0..rng.below(4) {
    kind = deep_slots[rng.below(deep_slots.size)].1
    world.put(worn_part(edit rng, "spare-{n}", kind, any_revision(edit rng), places[rng.below(4)]))
  }

  (world, sample.request(chosen, by: 1 + rng.below(5)))
}

fn any_revision(edit rng: random.Rng) -> Name {
  revisions: List<Name> = ["A", "B", "C"]
  revisions[rng.below(3)]
}

fn random_design(edit rng: random.Rng) -> Map<Name, Slot> {
  choices: List<Revisions> = [["A"], ["A", "B"], ["B", "C"], ["A", "C"], ["A", "B", "C"]]
  var slots = Map<Name, Slot>()
  for (name, kind) in deep_slots {
    var covers = Set<Name>()
    for _, outer in slots {
      if rng.below(5) < 2 { covers.extend(outer.behind + [outer.name]) }
    }

    behind = slots.keys().filter(outer => covers.has(outer))
    slots[name] = Slot { name, kind, revisions: choices[rng.below(5)], behind }
  }

  slots
}

// One part in fifteen is at its limit or past it, and a third have one unplugging left.
fn worn_part(edit rng: random.Rng, serial: Name, kind: Name, revision: Name, place: Place) -> Part {
  unplug_limit = Map.of_pairs(limits)[kind]
  left = if rng.below(15) == 0 { rng.between(-1, 0) } else { rng.between(1, 3) }
  unplugs = (unplug_limit else 9) - left
  Part { serial, kind, revision, is_faulty: false, unplugs, unplug_limit, place }
}

// A part of one of the units goes missing, fails or is reworked.
fn damage(edit rng: random.Rng, edit world: Sample, units: [Name]) {
  serial: Name = "{units[rng.below(units.size)]}-{deep_slots[rng.below(deep_slots.size)].0}"
  if not world.parts.has(serial) { return }
  match rng.below(4) {
    0 => world.parts[serial].is_faulty = true
    1 => world.parts[serial].revision = any_revision(edit rng)
    else => world.lose([serial])
  }
}

// Something that no plan foresaw happens to a part or a unit.
pub fn mishap(edit rng: random.Rng, edit world: Sample) {
  serial = world.parts.keys()[rng.below(world.parts.size)]
  match rng.below(5) {
    0 => world.parts[serial].is_faulty = not world.parts[serial].is_faulty
    1 => world.parts[serial].revision = any_revision(edit rng)
    2 => world.parts[serial].unplugs += 1
    3 => world.parts[serial].place = [bin("bench"), bin("shelf"), :scrap][rng.below(3)]
    else => {
      first = 1 + rng.below(6)
      world.reserve(world.units.keys()[rng.below(world.units.size)], first, first + rng.below(2))
    }
  }
}

// Takes a drawn fleet through the routes and the database, and holds the replies up to the model.
import json { Json }
import random
import time { Date }
import server/scenarios { day, kill, start, wait }
import ./design { Slot }
import ./drawn
import ./fleet { Part, Place }
import ./judge
import ./model
import ./name { Name }
import ./plan { Request }
import ./planner { Answer }
import ./sample { Sample, at, bin, march }
import ./scene { lead }

fn add(path: Str, body: Str) { expect lead().post(path, body).status() == 201 }

// Takes a deep fleet. Each unit's design has the unit's name.
pub fn enter(world: Sample) {
  for name in ["shelf", "bench"] { add("/bins", json.object().put("name", name).finish()) }
  for (name, limit) in drawn.limits {
    add("/kinds", json.object().put("name", name).put("unplug_limit", limit).finish())
  }

  for name, unit in world.units {
    slots = unit.slots.map((_, slot) => with_nearest_covers(slot, unit.slots))
    add("/designs", json.object().put("name", name).put("slots", slots).finish())
    add("/units", json.object().put("name", name).put("design", name).finish())
    for reservation in unit.reservations {
      expect scene.reserve(lead(), name, "{reservation.first_day}", "{reservation.last_day}")
          .status()
        == 201
    }
  }

  for serial, part in world.parts {
    body = json.object().put("serial", serial).put("kind", part.kind).put("revision", part.revision)
    add(
      "/parts",
      body
        .put("is_faulty", part.is_faulty)
        .put("unplugs", part.unplugs)
        .put("place", part.place)
        .finish(),
    )
  }
}

// The server has to work out the rest.
fn with_nearest_covers(slot: Slot, slots: Map<Name, Slot>) -> Slot {
  behind = slot.behind.filter(far => not slot.behind.any(near => slots[near].behind.has(far)))
  Slot { ..copy slot, behind }
}

data Listed is Json { items: List<Part> }
data UnitState { name: Name, is_working: Bool, is_reserved: Bool, held_by: List<Int> }
data Units is Json { items: List<UnitState> }

fn is_reserved(world: Sample, unit: Name, today: Date) -> Bool {
  world.units[unit].reservations.any(reservation => reservation.last_day >= today)
}

pub fn expect_stored(world: Sample, today: Date) {
  parts = json.decode<Listed>(lead().get("/parts").body).items
  expect parts.size == world.parts.size
  expect Map.of(parts, part => (copy part.serial, copy part)) == world.parts
  expect json.decode<Units>(lead().get("/units").body).items == world.units.map((name, unit) => {
    UnitState {
      name,
      is_working: model.works(world, name),
      is_reserved: is_reserved(world, name, today),
      held_by: unit.holds.map(hold => hold.job),
    }
  })
}

fn let_pass(from: Date, to: Date) {
  if from == to { return }
  kill()
  wait(day * (from.through(to).size - 1))
  start([])
}

// Asks on the request's `today`, and records the steps on the plan's day.
pub fn ask_and_follow(world: Sample, request: Request) {
  enter(world)
  let_pass(march(1), request.today)

  answer = json.decode<Answer>(scene.ask_for_plan(lead(), request.units, "{request.by}").body)
  _ = judge.expect_best(world, request, answer)
  expect_stored(world, request.today)

  :possible(proposed) = answer else return
  let_pass(request.today, proposed.day)
  for step in proposed.steps {
    // Only a chosen unit may be opened while it's reserved.
    is_warned = step.move.from is :unit(source)
      and request.units.has(source.unit)
      and is_reserved(world, source.unit, proposed.day)
    expect lead().post("/moves", json.encode(step.move)).json_at("warnings")
      == if is_warned { `["reserved_unit"]` } else { "[]" }
  }

  expect_stored(judge.after(world, proposed.steps), proposed.day)
}

// ## Moves by hand

data Entry { place: Place, unplugs: Int }
data History is Json { items: List<Entry> }

// Sends moves that may be impossible, and keeps its own record of those that aren't.
pub fn move_at_random(first: Sample, seed: u64, count: Int) {
  enter(first)
  var rng = random.new(seed), world = copy first
  var histories = Map.of(first.parts.values(), part => (copy part.serial, List<Entry>()))
  for serial, part in first.parts {
    histories[serial].push(Entry { place: part.place, unplugs: part.unplugs })
  }

  // With two units, moves often meet.
  var places: List<Place> = [bin("shelf"), bin("bench"), bin("bench"), :scrap]
  for unit in world.units.keys().first_items(2) {
    places.append(world.units[unit].slots.map((slot, _) => at(unit, slot)))
  }

  serials = world.parts.keys().filter(serial => places.has(world.parts[serial].place))
  for _ in 0..count {
    part = copy world.parts[serials[rng.below(serials.size)]]
    from = if rng.below(10) == 0 { places[rng.below(places.size)] } else { part.place }
    likely = places.filter(place => model.has_room(world, part, place) or rng.below(8) == 0)
    (to, extra) = (likely[rng.below(likely.size)], rng.below(3))

    body = json.object().put("part", part.serial).put("from", from).put("to", to)
    reply = lead().post("/moves", body.put("extra_unplugs", extra).finish())
    if from != part.place or not model.can_move(world, part, to) {
      expect 400 <= reply.status() < 500
      continue
    }

    unplugs = part.unplugs + extra + if from is :unit(_) { 1 } else { 0 }
    world.put(Part { ..copy part, place: to, unplugs })
    histories[part.serial].push(Entry { place: to, unplugs })
    expect reply.status() == 201 and reply.int_at("unplugs") == unplugs
    expect reply.contains("over_limit") == (part.unplug_limit is some(limit) and unplugs > limit)
    expect reply.contains("reserved_unit")
      == (from is :unit(source) and is_reserved(world, source.unit, march(1)))
  }

  expect_stored(world, march(1))
  for serial in serials {
    expect json.decode<History>(lead().get("/parts/{serial}/history").body).items
      == histories[serial]
  }
}

// Takes a drawn fleet through the routes and the database, and holds the replies up to the model.
import json { Json }
import time { Date }
import server/scenarios { day, kill, start, wait }
import ./design { Slot }
import ./drawn
import ./fleet { Part }
import ./judge
import ./model
import ./name { Name }
import ./plan { Request }
import ./planner { Answer }
import ./sample { Sample, march }
import ./scene { lead }

fn add(path: Str, body: Str) { expect lead().post(path, body).status() == 201 }

// Takes a deep fleet. Each unit's design has the unit's name.
pub fn enter(world: Sample) {
  for bin in ["shelf", "bench"] { add("/bins", json.object().put("name", bin).finish()) }
  for (name, limit) in drawn.limits {
    add("/kinds", json.object().put("name", name).put("unplug_limit", limit).finish())
  }

  for name, unit in world.units {
    slots = unit.slots.map((_, slot) => with_nearest_covers(slot, unit.slots))
    add("/designs", json.object().put("name", name).put("slots", slots).finish())
    add("/units", json.object().put("name", name).put("design", name).finish())
    for held in unit.reservations {
      expect scene.reserve(lead(), name, "{held.first_day}", "{held.last_day}").status() == 201
    }
  }

  for serial, part in world.parts {
    body = json.object().put("serial", serial).put("kind", part.kind).put("revision", part.revision)
    add(
      "/parts",
      body
        .put("is_faulty", part.is_faulty)
        .put("unplugs", part.unplugs)
        .put("place", part.place)
        .finish(),
    )
  }
}

// The server has to work out the rest.
fn with_nearest_covers(slot: Slot, slots: Map<Name, Slot>) -> Slot {
  behind = slot.behind.filter(far => not slot.behind.any(near => slots[near].behind.has(far)))
  Slot { ..copy slot, behind }
}

data Listed is Json { items: List<Part> }
data UnitState { name: Name, is_working: Bool, is_reserved: Bool }
data Units is Json { items: List<UnitState> }

fn is_reserved(world: Sample, unit: Name, today: Date) -> Bool {
  world.units[unit].reservations.any(held => held.last_day >= today)
}

fn expect_stored(world: Sample, today: Date) {
  parts = json.decode<Listed>(lead().get("/parts").body).items
  expect parts.size == world.parts.size
  expect Map.of(parts, part => (copy part.serial, copy part)) == world.parts
  expect json.decode<Units>(lead().get("/units").body).items == world.units.map((name, _) => {
    UnitState {
      name,
      is_working: model.works(world, name),
      is_reserved: is_reserved(world, name, today),
    }
  })
}

fn let_pass(from: Date, to: Date) {
  if from == to { return }
  kill()
  wait(day * (from.through(to).size - 1))
  start([])
}

// Asks on the request's `today`, and records the steps on the plan's day.
pub fn ask_and_follow(world: Sample, request: Request) {
  enter(world)
  let_pass(march(1), request.today)

  units = request.units.map(unit => "unit={unit}").join("&")
  answer = json.decode<Answer>(lead().get("/plan?{units}&by={request.by}&bin={request.bin}").body)
  _ = judge.expect_best(world, request, answer)
  expect_stored(world, request.today)

  :possible(proposed) = answer else return
  let_pass(request.today, proposed.day)
  for step in proposed.steps {
    // Only a chosen unit may be opened while it's reserved.
    is_warned = step.move.from is :unit(source)
      and request.units.has(source.unit)
      and is_reserved(world, source.unit, proposed.day)
    expect lead().post("/moves", json.encode(step.move)).json_at("warnings")
      == if is_warned { `["reserved_unit"]` } else { "[]" }
  }

  expect_stored(judge.after(world, proposed.steps), proposed.day)
}

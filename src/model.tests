// A slow planner that tries every day and every way to fill the chosen units. It's written from the
// rules, and calls none of the program's functions.
import time { Date }
import ./fleet { Part, Place, Position }
import ./name { Name }
import ./plan { Request }
import ./rehearsal { Step }
import ./sample { Sample, at }

// The working units that are broken, the day, the parts taken from working units, and the holes.
pub type Score = (Int, Date, Int, Int)

// A slot of a chosen unit, and the part that it gets.
pub data Fit { position: Position, part: Part }

// The least harm that any plan does, and the fewest steps of those that do no more.
pub data Best { score: Score, steps: Int }
Best is Ordered

pub fn best(world: Sample, request: Request) -> Best? {
  if request.units.any(unit => world.units[unit].holds.any(hold => not hold.is_done)) {
    return none
  }

  var found: Best? = none
  working = world.units.keys().filter(unit => works(world, unit))
  for day in request.today.through(request.by) {
    if not can_fill(world, request, day, needs(world, request)) { continue }

    each_filling(options_on(world, request, day), needs(world, request), [], (fits, is_whole) => {
      (removals, put_backs) = count_work(world, fits)
      so_far = Best {
        score: score(working, request, day, fits),
        steps: removals + fits.size + if is_whole { put_backs } else { 0 },
      }

      // More fits never do less harm, or take fewer removals.
      if found is some(other) and other <= so_far { return false }
      if is_whole { found = so_far }
      true
    })
  }

  found
}

// Whether there are parts for all of these slots at once. Slots of different kinds don't compete.
pub fn can_fill(world: Sample, request: Request, day: Date, slots: [Position]) -> Bool {
  options = options_on(world, request, day)
  slots.group_by(slot => copy world.units[slot.unit].slots[slot.slot].kind).all((_, alike) => {
    var found = false
    each_filling(options, alike, [], (_, is_whole) => {
      if is_whole { found = true }
      not found
    })

    found
  })
}

// Whether some of these fits' parts would do the whole job, and the others could stay where they
// are.
pub fn could_move_fewer(world: Sample, request: Request, day: Date, fits: [Fit]) -> Bool {
  var options = options_on(world, request, day), found = false
  for _, edit each in options {
    each.retain(option => fits.any(fit => fit.part == option.part))
  }

  each_filling(options, needs(world, request), [], (fewer, is_whole) => {
    if is_whole and fewer.size < fits.size { found = true }
    not found
  })

  found
}

// The removals and the put-backs. Each part that changes place or is in the way comes out once.
pub fn count_work(world: Sample, fits: [Fit]) -> (Int, Int) {
  var changed = Set<Position>()
  for fit in fits {
    changed.add(fit.position)
    if fit.part.place is :unit(source) { changed.add(source) }
  }

  var opened = copy changed
  for Position { unit, slot } in changed {
    for cover in world.units[unit].slots[slot].behind { opened.add(Position { unit, slot: cover }) }
  }

  removed = opened.filter(position => occupant(world, position.unit, position.slot) is not none)
  (removed.size, removed.difference(changed).size)
}

fn chosen_slots(world: Sample, request: Request) -> List<Position> {
  request.units.flat_map(unit => world.units[unit].slots.map((slot, _) => Position { unit, slot }))
}

// The chosen units' slots that have no good part.
pub fn needs(world: Sample, request: Request) -> List<Position> {
  chosen_slots(world, request).filter(position => not has_good_part(world, position))
}

// A part that a slot could get. If it's good where it is, in a chosen unit, it `leaves` a need
// there.
data Option { part: Part, leaves: List<Position> }

fn options_on(world: Sample, request: Request, day: Date) -> Map<Position, List<Option>> {
  slots = chosen_slots(world, request)
  free = world.parts.values()
    .filter(part => may_take(world, request, day, part))
    .map(part => Option {
      part,
      leaves: slots.filter(source => part.place == :unit(source) and is_good(world, part, source)),
    })

  Map.of(slots, position => {
    if not can_empty(world, request, day, position) { return (copy position, List<Option>()) }

    // Nothing is gained by trading a good part for one just like it.
    own = if has_good_part(world, position) {
      occupant(world, position.unit, position.slot)
    } else {
      none
    }

    (
      copy position,
      free.filter(
        option => is_good(world, option.part, position) and own?.revision != option.part.revision
      ),
    )
  })
}

// Shows `visit` each list of fits as it grows, and whether it's whole. False skips the longer ones.
fn each_filling(
  options: Map<Position, List<Option>>,
  unfilled: [Position],
  fits: List<Fit>,
  visit: fn([Fit], Bool) -> Bool,
) {
  if not visit(fits, unfilled.is_empty()) { return }
  position = unfilled.first() else return
  for option in options[position] {
    if fits.any(fit => fit.part.serial == option.part.serial) { continue }
    fit = Fit { position, part: option.part }
    each_filling(options, option.leaves + unfilled[1..], fits + [fit], visit)
  }
}

fn is_good(world: Sample, part: Part, position: Position) -> Bool {
  slot = world.units[position.unit].slots[position.slot]
  part.kind == slot.kind and slot.revisions.has(part.revision) and not part.is_faulty
}

fn occupant(world: Sample, unit: Name, slot: Name) -> Part? {
  place = at(unit, slot)
  for _, part in world.parts {
    if part.place == place { return part }
  }

  none
}

pub fn has_good_part(world: Sample, position: Position) -> Bool {
  occupant(world, position.unit, position.slot) is some(part) and is_good(world, part, position)
}

pub fn works(world: Sample, unit: Name) -> Bool {
  world.units[unit].slots.keys().all(slot => has_good_part(world, Position { unit, slot }))
}

// Whether the slot can be emptied on that day, without losing anything that a test or a job needs.
fn can_empty(world: Sample, request: Request, day: Date, position: Position) -> Bool {
  Position { unit, slot } = position
  for reservation in world.units[unit].reservations {
    if reservation.last_day < day { continue }
    if not request.units.has(unit) or reservation.first_day <= day { return false }
    if occupant(world, unit, slot) is some(part) and is_good(world, part, position) { return false }
  }

  for hold in world.units[unit].holds {
    if not hold.is_done { return false }
    if hold.last_day < day { continue }
    if not request.units.has(unit) or has_good_part(world, position) { return false }
  }

  fixed_parts(world, position).is_empty()
}

// The parts that would have to come out to empty the slot and can't, from the outside in.
pub fn fixed_parts(world: Sample, position: Position) -> List<Part> {
  Position { unit, slot } = position
  (world.units[unit].slots[slot].behind + [slot])
    .filter_map(name => occupant(world, unit, name))
    .filter(part => is_worn(part) or part.held_by != [])
}

pub fn is_worn(part: Part) -> Bool { part.unplug_limit is some(limit) and part.unplugs >= limit }

fn may_take(world: Sample, request: Request, day: Date, part: Part) -> Bool {
  part.held_by == [] and match part.place {
    :unit(source) => can_empty(world, request, day, source)
    :bin(_) => (part.unplug_limit is not some(limit) or part.unplugs <= limit)
      and not is_set_aside(world, request, part)
    :scrap => false
  }
}

// Whether it's in a loose end of a unit that's reserved or held today, and isn't chosen.
fn is_set_aside(world: Sample, request: Request, part: Part) -> Bool {
  world.left_off.any(move => {
    :unit(Position { unit, .. }) = move.to else return false
    move.part == part.serial
      and move.from == part.place
      and is_spoken_for(world, unit, request.today)
      and not request.units.has(unit)
      and world.units[unit].holds.all(hold => hold.is_done)
      and can_move(world, part, move.to)
  })
}

fn score(working: [Name], request: Request, day: Date, fits: [Fit]) -> Score {
  var robbed = List<Name>()
  for fit in fits {
    if fit.part.place is :unit(source) and not request.units.has(source.unit) {
      robbed.push(source.unit)
    }
  }

  from_working = robbed.filter(unit => working.has(unit))
  (Set.of(from_working).size, day, from_working.size, robbed.size)
}

// ## Moves by hand

pub fn has_room(world: Sample, part: Part, place: Place) -> Bool {
  :unit(Position { unit, slot }) = place else return true
  world.units[unit].slots[slot].kind == part.kind and occupant(world, unit, slot) is none
}

fn is_covered(world: Sample, place: Place) -> Bool {
  :unit(Position { unit, slot }) = place else return false
  world.units[unit].slots[slot].behind.any(cover => occupant(world, unit, cover) is not none)
}

pub fn can_move(world: Sample, part: Part, to: Place) -> Bool {
  var lifted = copy world
  lifted.lose([part.serial])
  part.place != :scrap
    and part.place != to
    and has_room(world, part, to)
    and not is_covered(world, part.place)
    and not is_covered(lifted, to)
}

// ## Jobs

// Whether a job that has these steps left could do them on that day, and so isn't stuck.
pub fn can_finish(world: Sample, chosen: [Name], day: Date, steps: [Step]) -> Bool {
  var now = copy world
  for Step { reason, move } in steps {
    var part = copy now.parts[move.part]
    if part.place != move.from or not can_move(now, part, move.to) { return false }
    if reason != :put_back
        and not [move.from, move.to].all(place => may_touch(world, chosen, day, place)) {
      return false
    }

    if move.from is :unit(_) { part.unplugs += 1 }
    if part.unplug_limit is some(limit) and part.unplugs > limit { return false }
    part.place = move.to
    now.put(part)
  }

  for serial, part in world.parts {
    :unit(home) = part.place else continue
    if now.parts[serial].place == part.place or not is_good(world, part, home) { continue }
    if is_spoken_for(world, home.unit, day) { return false }
  }

  chosen.all(unit => works(now, unit))
}

// Whether the first of those steps may be done. If it's a `put_back`, no reservation stops it.
pub fn can_go_on(world: Sample, chosen: [Name], day: Date, steps: [Step]) -> Bool {
  if steps[0].reason != :put_back { return can_finish(world, chosen, day, steps) }

  var free = copy world
  for _, edit unit in free.units {
    unit.reservations = []
    unit.holds = []
  }

  can_finish(free, chosen, day, steps)
}

fn is_spoken_for(world: Sample, unit: Name, day: Date) -> Bool {
  world.units[unit].reservations.any(reservation => reservation.last_day >= day)
    or world.units[unit].holds.any(hold => hold.is_done and hold.last_day >= day)
}

fn may_touch(world: Sample, chosen: [Name], day: Date, place: Place) -> Bool {
  :unit(Position { unit, .. }) = place else return true
  if not chosen.has(unit) { return not is_spoken_for(world, unit, day) }
  world.units[unit].reservations.all(
    reservation => day < reservation.first_day or reservation.last_day < day
  )
}

// Units, parts, and where each part is. Recorded moves and planned ones both follow these rules.
import json { Json }
import time { Date }
import ./design { Slot }
import ./name { Name }

pub data Position { unit: Name, slot: Name }
pub data InBin { bin: Name }

pub type Place = unit(Position) | bin(InBin) | scrap
pub Place is Json { tag = :member("type") }

pub data Part is Json {
  serial: Name,
  kind: Name,
  revision: Name,
  is_faulty: Bool,
  unplugs: Int,
  unplug_limit: Int?,
  place: Place,
  held_by: List<Int> = [],  // The ids of the jobs that hold it, in order.
}

pub fn Part.suits(self, slot: Slot) -> Bool {
  not @is_faulty and @kind == slot.kind and slot.revisions.has(@revision)
}

// Whether its connector would still be within its limit after this many more unpluggings.
pub fn Part.can_unplug(self, times: Int) -> Bool {
  limit = @unplug_limit else return true
  @unplugs + times <= limit
}

// A test has its unit on both of these days, and all between.
pub data Reservation { first_day: Date, last_day: Date }

// A job's hold on a unit. `day` is its plan's, and `last_day` is the day of the demonstration.
pub data Hold { job: Int, is_done: Bool, day: Date, last_day: Date }

// The slots are in their design's order, from the outside in, and the holds in their jobs' order.
pub data Unit {
  slots: Map<Name, Slot>,
  reservations: List<Reservation> = [],
  holds: List<Hold> = [],
}

// A unit is reserved until its last test is over, even if that test hasn't begun.
pub fn Unit.is_reserved(self, day: Date) -> Bool {
  @reservations.any(reservation => day <= reservation.last_day)
}

pub fn Unit.is_under_test(self, day: Date) -> Bool {
  @reservations.any(reservation => reservation.first_day <= day <= reservation.last_day)
}

pub fn Unit.held_by(self) -> List<Int> { @holds.map(hold => hold.job) }

// Whether plans treat it as reserved, for a test or for a done job's demonstration.
pub fn Unit.is_kept(self, day: Date) -> Bool {
  @is_reserved(day) or @holds.any(hold => hold.is_done and day <= hold.last_day)
}

// Whether an unfinished job holds it, which is an open or stuck one. No plan touches such a unit,
// or waits for it.
pub fn Unit.has_unfinished_job(self) -> Bool { @holds.any(hold => not hold.is_done) }

// A removal, an installation, both at once, or a trip between bins or to scrap.
pub data Move is Json { part: Name, from: Place, to: Place }

pub fn Move.is_removal(self) -> Bool { @from is :unit(_) }

pub type Refusal =
  | serial_taken
  | unknown_part
  | unknown_slot
  | wrong_kind
  | slot_taken
  | not_there
  | same_place
  | scrapped
  | covered

pub type Fleet {
  pub readonly units: Map<Name, Unit>,
  pub readonly parts: Map<Name, Part>,
  pub readonly occupants: Map<Position, Name>,
}
  claim every serial, part in @parts { part.serial == serial }

  // The slots and the parts agree on what's where, so no slot has two parts, and no part two slots.
  claim every serial, part in @parts {
    if part.place is :unit(position) { @occupants.get(position) == some(serial) }
  }
  claim every position, serial in @occupants {
    @parts.get(serial) is some(part) and part.place == :unit(position)
  }

pub fn Fleet.new(take units: Map<Name, Unit>) -> Fleet {
  Fleet { units, parts: Map(), occupants: Map() }
}

pub fn Fleet.slot_at(self, position: Position) -> read Slot? {
  (try @units.get(position.unit)).slots.get(position.slot)
}

pub fn Fleet.part_at(self, position: Position) -> read Part? {
  @parts.get(try @occupants.get(position))
}

pub fn Fleet.is_good_at(self, part: Part, position: Position) -> Bool {
  @slot_at(position) is some(slot) and part.suits(slot)
}

// A unit works if each of its slots has a sound part, of a revision that the slot accepts.
pub fn Fleet.works(self, unit: Name) -> Bool {
  found = @units.get(unit) else return false
  found.slots.all(
    (name, slot) => @part_at(Position { unit, slot: name }) is some(part) and part.suits(slot)
  )
}

// The jobs that hold the move's part, or a unit at either end. One may be listed more than once.
pub fn Fleet.holders_of(self, move: Move) -> List<Int> {
  @parts[move.part].held_by + @holders_at(move.from) + @holders_at(move.to)
}

fn Fleet.holders_at(self, place: Place) -> List<Int> {
  :unit(position) = place else return []
  @units[position.unit].held_by()
}

// Whether an unfinished job holds the move's part, or a unit at either end.
pub fn Fleet.touches_unfinished_job(self, move: Move) -> Bool {
  not @parts[move.part].held_by.is_empty()
    or (move.from is :unit(from) and @units[from.unit].has_unfinished_job())
    or (move.to is :unit(to) and @units[to.unit].has_unfinished_job())
}

pub spec fn has_room(fleet: Fleet, kind: Name, place: Place) -> Bool {
  :unit(position) = place else return true
  fleet.slot_at(position) is some(slot) and slot.kind == kind and not fleet.occupants.has(position)
}

// A faulty part, or one of another revision, still goes in.
fn Fleet.check_room(self, kind: Name, position: Position) {
  slot = @slot_at(position) else fail Refusal.unknown_slot
  if slot.kind != kind { fail Refusal.wrong_kind }
  if @occupants.has(position) { fail Refusal.slot_taken }
}

// Takes stock of a part where it already is, so nothing has to come off to reach it.
pub fn Fleet.add(edit self, take part: Part) {
  claim succeeds
    == (not (old @parts).has(old part.serial) and has_room(old self, old part.kind, old part.place))
  claim if fails { identical(self, old self) }
  claim identical(@units, old @units)
  claim if succeeds {
    every serial: Name {
      @parts.get(serial)
        == if serial == old part.serial { some(old part) } else { (old @parts).get(serial) }
    }
  }

  if @parts.has(part.serial) { fail Refusal.serial_taken }

  if part.place is :unit(position) {
    @check_room(part.kind, position)
    @occupants[position] = part.serial
  }

  @parts[part.serial] = part
}

// Whether no other part is in this one's way at that place.
pub spec fn is_uncovered(fleet: Fleet, serial: Name, place: Place) -> Bool {
  :unit(position) = place else return true
  slot = fleet.slot_at(position) else return false
  every cover in slot.behind {
    if fleet.occupants.get(Position { unit: position.unit, slot: cover }) is some(other) {
      other == serial
    }
  }
}

fn Fleet.is_in_reach(self, serial: Name, place: Place) -> Bool {
  claim result == is_uncovered(self, serial, place)

  :unit(position) = place else return true
  slot = @slot_at(position) else return false
  slot.behind.all(
    cover => @occupants.get(Position { unit: position.unit, slot: cover }) is not some(other)
      or other == serial
  )
}

pub spec fn could_happen(fleet: Fleet, move: Move) -> Bool {
  fleet.parts.get(move.part) is some(before)
    and before.place == move.from
    and move.from != :scrap
    and move.to != move.from
    and has_room(fleet, before.kind, move.to)
    and is_uncovered(fleet, move.part, move.from)
    and is_uncovered(fleet, move.part, move.to)
}

fn Fleet.check_move(self, move: Move) {
  claim succeeds == could_happen(self, move)

  part = @parts.get(move.part) else fail Refusal.unknown_part
  if part.place == :scrap { fail Refusal.scrapped }
  if part.place != move.from { fail Refusal.not_there }
  if move.to == move.from { fail Refusal.same_place }
  if move.to is :unit(position) { @check_room(part.kind, position) }
  if not (@is_in_reach(move.part, move.from) and @is_in_reach(move.part, move.to)) {
    fail Refusal.covered
  }
}

// Whether a cover that a cancelled or lapsed job left off can now be put back by this move.
pub fn Fleet.is_loose_end(self, move: Move) -> Bool {
  @check_move(move) catch _ { return false }
  not @touches_unfinished_job(move)
}

// Refuses only what can't have happened. Limits and reservations are for plans to keep.
pub fn Fleet.apply(edit self, move: Move) {
  claim if fails { identical(self, old self) }
  claim identical(@units, old @units)

  // The part goes from where it was to where it's sent, and a removal unplugs it once.
  claim if succeeds {
    (old @parts).get(move.part) is some(before)
      and @parts.get(move.part) is some(after)
      and before.place == move.from
      and after.place == move.to
      and after.unplugs == before.unplugs + (if move.from is :unit(_) { 1 } else { 0 })
      and after == Part { ..before, place: after.place, unplugs: after.unplugs }
  }

  // No other part moves, wears, appears or vanishes.
  claim every other: Name {
    other == move.part or @parts.get(other) == (old @parts).get(other)
  }

  // Every move that could have happened is accepted, and no other. So nothing passes through a
  // cover, or comes back from scrap.
  claim succeeds == could_happen(old self, move)

  @check_move(move)

  part = @parts[move.part]
  unplugs = part.unplugs + if move.is_removal() { 1 } else { 0 }
  @parts[move.part] = Part { ..copy part, place: move.to, unplugs }
  if move.from is :unit(position) { _ = @occupants.swap_remove(position) }
  if move.to is :unit(position) { @occupants[position] = move.part }
}

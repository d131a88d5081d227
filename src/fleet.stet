// Units, parts, and where each part is. Recorded moves and planned ones both follow these rules.
import json { Json }
import ./design { Slot }
import ./name { Name }

pub data Position { unit: Name, slot: Name }
pub data InBin { bin: Name }

pub type Place = unit(Position) | bin(InBin) | scrap
pub Place is Json { tag = :member("type") }

pub data Part is Json {
  serial: Name,
  kind: Name,
  revision: Name,
  is_faulty: Bool,
  unplugs: Int,
  unplug_limit: Int?,
  place: Place,
}

pub fn Part.suits(self, slot: Slot) -> Bool {
  not @is_faulty and @kind == slot.kind and slot.revisions.has(@revision)
}

// The slots are in their design's order, from the outside in.
pub data Unit { slots: Map<Name, Slot> }

pub type Refusal = serial_taken | unknown_slot | wrong_kind | slot_taken

pub type Fleet {
  pub readonly units: Map<Name, Unit>,
  pub readonly parts: Map<Name, Part>,
  pub readonly occupants: Map<Position, Name>,
}
  // The slots and the parts agree on what's where, so no slot has two parts, and no part two slots.
  claim every serial, part in @parts {
    if part.place is :unit(position) { @occupants.get(position) == some(serial) }
  }
  claim every position, serial in @occupants {
    @parts.get(serial) is some(part) and part.place == :unit(position)
  }

pub fn Fleet.new(take units: Map<Name, Unit>) -> Fleet {
  Fleet { units, parts: Map(), occupants: Map() }
}

pub fn Fleet.slot_at(self, position: Position) -> read Slot? {
  (try @units.get(position.unit)).slots.get(position.slot)
}

pub fn Fleet.part_at(self, position: Position) -> read Part? {
  @parts.get(try @occupants.get(position))
}

// A unit works if each of its slots has a sound part, of a revision that the slot accepts.
pub fn Fleet.works(self, unit: Name) -> Bool {
  found = @units.get(unit) else return false
  found.slots.all(
    (name, slot) => @part_at(Position { unit, slot: name }) is some(part) and part.suits(slot)
  )
}

// A faulty part, or one of another revision, still goes in.
fn Fleet.check_room(self, kind: Name, position: Position) {
  slot = @slot_at(position) else fail Refusal.unknown_slot
  if slot.kind != kind { fail Refusal.wrong_kind }
  if @occupants.has(position) { fail Refusal.slot_taken }
}

// Takes stock of a part where it already is, so nothing has to come off to reach it.
pub fn Fleet.add(edit self, take part: Part) {
  if @parts.has(part.serial) { fail Refusal.serial_taken }

  if part.place is :unit(position) {
    @check_room(part.kind, position)
    @occupants[position] = part.serial
  }

  @parts[part.serial] = part
}

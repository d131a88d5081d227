// Turns a choice of parts into steps, in an order that an engineer can follow.
import ./fleet { Fleet, InBin, Move, Place, Position }
import ./name { Name }
import ./plan { Request }
import ./rehearsal { Reason, Step }

// The part that each slot is to get, for the chosen units' slots that change.
pub type Fits = Map<Position, Name>

type Draft {
  start: read Fleet,
  request: read Request,
  fits: read Fits,
  changed: Set<Position> = Set(),  // These gain or lose a part.
  opened: Set<Position> = Set(),   // Those, and all that are in their way.
  steps: List<Step> = [],
}

// Each unit is opened once, so no part is unplugged twice. A donor is closed again straight away.
// The chosen units are all opened before any is closed, since they may trade parts.
pub fn steps_for(start: Fleet, request: Request, fits: Fits) -> List<Step> {
  var draft = Draft { start, request, fits }
  for position, serial in fits {
    draft.change(position)
    if start.parts[serial].place is :unit(source) { draft.change(source) }
  }

  touched = Set.of(draft.changed.map(position => copy position.unit)).keys().sorted()
  for donor in touched.filter(unit => not request.units.has(unit)) {
    draft.open(donor)
    draft.close(donor)
  }

  chosen = touched.filter(unit => request.units.has(unit))
  for unit in chosen { draft.open(unit) }
  for unit in chosen { draft.close(unit) }
  draft.steps
}

fn Draft.change(edit self, position: Position) {
  @changed.add(position)
  @opened.add(position)
  for cover in @start.units[position.unit].slots[position.slot].behind {
    @opened.add(Position { unit: position.unit, slot: cover })
  }
}

fn Draft.bench(self) -> Place { :bin(InBin { bin: @request.bin }) }

fn Draft.add(edit self, reason: Reason, part: Name, from: Place, to: Place) {
  @steps.push(Step { reason, move: Move { part, from, to } })
}

fn Draft.open(edit self, unit: Name) {
  for name, slot in @start.units[unit].slots {
    position = Position { unit, slot: name }
    if not @opened.has(position) { continue }
    part = @start.part_at(position) else continue

    is_replaced = @fits.has(position) and not part.suits(slot)
    reason: Reason = if is_replaced {
      :replace
    } else if @changed.has(position) {
      :borrow
    } else {
      :reach
    }

    @add(reason, part.serial, :unit(position), @bench())
  }
}

fn Draft.close(edit self, unit: Name) {
  for slot in reverse @start.units[unit].slots.keys() {
    position = Position { unit, slot }
    if @fits.get(position) is some(serial) {
      source = @start.parts[serial].place
      @add(:fit, serial, if source is :bin(_) { source } else { @bench() }, :unit(position))
    } else if @opened.has(position) and not @changed.has(position) {
      cover = @start.occupants.get(position) else continue
      @add(:put_back, cover, @bench(), :unit(position))
    }
  }
}

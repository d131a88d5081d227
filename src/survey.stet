// What a request needs, and which free parts could be moved to meet it, leaving reservations aside.
import json { Json }
import ./design { Slot }
import ./fleet { Fleet, Part, Position }
import ./name { Name }
import ./plan { has_good_part }

// Where a part would come from, with the most welcome first.
pub type Source =
  | spare            // It's in a bin, or it has to come out of a chosen unit anyway.
  | incomplete_unit  // Its unit already doesn't work.
  | working_unit
  | chosen_unit  // It's good where it is, so it only moves if another takes its place.

// Parts of one kind and revision are a class, and suit the same slots. Classes are numbered.
pub data Offer {
  serial: Name,
  class: Int,
  source: Source,
  donor: Name?,  // The unit that would lose a good part or get a hole.
  steps: Int,    // To get it out, and put back what was in the way.
  unplugs: Int,
}

pub fn Offer.rank(self) -> (Int, Int, Int) { (Int(@source), @steps, @unplugs) }

// A chosen unit's slot whose part may change. `own` is the offer of its good part, if it has one.
pub data Socket { position: Position, classes: List<Int>, own: Int? }

// A slot that needs work, but `part` would have to come out, and its connector can't take that.
pub data WornOut is Json { unit: Name, slot: Name, part: Name }

// An open or stuck job holds a chosen unit. If there's a `part`, it holds just that, which has been
// put in the unit by hand and would have to come out.
pub data Held is Json { unit: Name, job: Int, part: Name? = none }

pub data Survey {
  offers: List<Offer> = [],
  sockets: List<Socket> = [],
  worn_out: List<WornOut> = [],
  held: List<Held> = [],
  classes: Map<(Name, Name), Int> = Map(),
  ranked: List<List<Int>> = [],  // Each class's offers from the best on, apart from sockets' own.
}

// Whether it's a slot of a chosen unit, and has no good part.
pub spec fn needs_work(start: Fleet, chosen: [Name], position: Position) -> Bool {
  chosen.has(position.unit)
    and start.slot_at(position) is not none
    and not has_good_part(start, position)
}

// Whether the part is in the unit, in that slot or in its way, and has no unplugging left.
spec fn is_worn_in_way(start: Fleet, serial: Name, unit: Name, slot: Slot) -> Bool {
  start.parts.get(serial) is some(part)
    and part.place is :unit(position)
    and position.unit == unit
    and (position.slot == slot.name or slot.behind.has(position.slot))
    and part.unplug_limit is some(limit)
    and part.unplugs >= limit
}

pub spec fn is_worn_out(start: Fleet, chosen: [Name], worn: WornOut) -> Bool {
  position = Position { unit: worn.unit, slot: worn.slot }
  needs_work(start, chosen, position)
    and start.slot_at(position) is some(slot)
    and is_worn_in_way(start, worn.part, worn.unit, slot)
}

pub spec fn is_held(start: Fleet, chosen: [Name], held: Held) -> Bool {
  chosen.has(held.unit) and match held.part {
    none => start.units.get(held.unit) is some(unit)
      and any hold in unit.holds { hold.job == held.job and not hold.is_done }
    some(serial) => holds_part_in(start, held.job, serial, held.unit)
  }
}

spec fn holds_part_in(start: Fleet, job: Int, serial: Name, unit: Name) -> Bool {
  start.parts.get(serial) is some(part)
    and part.held_by.has(job)
    and part.place is :unit(position)
    and position.unit == unit
}

spec fn Survey.is_true(self, start: Fleet, chosen: [Name]) -> Bool {
  (every worn in @worn_out { is_worn_out(start, chosen, worn) })
    and (every held in @held { is_held(start, chosen, held) })
    and every socket in @sockets {
      socket.own is not none or needs_work(start, chosen, socket.position)
    }
}

// The `owed` parts are in bins, but aren't spares.
pub fn Survey.new(start: Fleet, chosen: [Name], owed: Set<Name>) -> Survey {
  claim result.is_true(start, chosen)

  var survey = Survey {}
  for unit in chosen { survey.add_chosen(start, unit) }
  for name, unit in start.units {
    if not chosen.has(name) and not unit.has_unfinished_job() { survey.add_donor(start, name) }
  }

  for _, part in start.parts {
    if not part.held_by.is_empty() or owed.has(part.serial) { continue }
    if part.place is :bin(_) and part.can_unplug(0) and survey.could_use(part) {
      _ = survey.offer(part, :spare, none, 0)
    }
  }

  for edit best in survey.ranked { best.sort_by(offer => survey.offers[offer].rank()) }
  survey
}

fn Survey.could_use(self, part: Part) -> Bool { @classes.has((part.kind, part.revision)) }

fn Survey.class_of(edit self, kind: Name, revision: Name) -> Int {
  class = copy @classes.get_or_insert((kind, revision), @ranked.size)
  if class == @ranked.size { @ranked.push([]) }
  class
}

// Returns the new offer's number. A faulty part isn't offered.
fn Survey.offer(edit self, part: Part, source: Source, donor: Name?, steps: Int) -> Int? {
  if part.is_faulty { return none }

  class = @class_of(part.kind, part.revision)
  if source != :chosen_unit { @ranked[class].push(@offers.size) }
  @offers.push(Offer { serial: part.serial, class, source, donor, steps, unplugs: part.unplugs })
  @offers.size - 1
}

// How many parts have to come out to empty a slot, counting its own, or the first that can't.
type Access = removals(Int) | worn(Name) | held(part: Name, job: Int)

fn access_to(start: Fleet, unit: Name, slot: Slot) -> Access {
  claim if result is :worn(serial) { is_worn_in_way(start, serial, unit, slot) }
  claim if result is :held(serial, job) { holds_part_in(start, job, serial, unit) }

  var count = 0
  for name in slot.behind + [slot.name] {
    position = Position { unit, slot: name }
    part = start.part_at(position) else continue
    if not part.can_unplug(1) { return :worn(part.serial) }
    if part.held_by.first() is some(job) { return :held(part.serial, job) }
    count += 1
  }

  :removals(count)
}

fn Survey.add_donor(edit self, start: Fleet, unit: Name) {
  source: Source = if start.works(unit) { :working_unit } else { :incomplete_unit }
  for name, slot in start.units[unit].slots {
    part = start.part_at(Position { unit, slot: name }) else continue
    if @could_use(part) and access_to(start, unit, slot) is :removals(count) {
      _ = @offer(part, source, unit, 2 * count - 1)
    }
  }
}

fn Survey.add_chosen(edit self, start: Fleet, unit: Name) {
  claim every chosen: List<Name> {
    if chosen.has(unit) and (old self).is_true(start, chosen) { @is_true(start, chosen) }
  }

  for name, slot in start.units[unit].slots {
    position = Position { unit, slot: name }
    occupant = start.part_at(position)
    is_good = occupant is some(part) and part.suits(slot)
    count = match access_to(start, unit, slot) {
      :removals(needed) => needed
      :worn(serial) => {
        if not is_good { @worn_out.push(WornOut { unit, slot: name, part: serial }) }
        continue
      }
      :held(serial, job) => {
        if not is_good { _ = @held.push_unique(Held { unit, job, part: serial }) }
        continue
      }
    }

    var own: Int? = none
    if occupant is some(part) {
      if is_good {
        own = @offer(part, :chosen_unit, unit, 2 * count)
      } else {
        _ = @offer(part, :spare, none, 0)
      }
    }

    var classes = List<Int>()
    for revision in slot.revisions { classes.push(@class_of(slot.kind, revision)) }
    @sockets.push(Socket { position, classes, own })
  }
}

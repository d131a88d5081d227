// What can be wrong with a job, now that the fleet may have changed, and how to say it.
import ./fleet { Fleet, Place, Position, Refusal }
import ./name { Name }
import ./plan { is_whole }
import ./rehearsal { Refused }

// A slot that's empty, or has a part that doesn't suit it.
pub data Fault { unit: Name, slot: Name, part: Name? }

// The last is a done job's, and the others keep a job's remaining steps from being done.
pub type Problem =
  | refused(Refused)
  | over_limit(part: Name)
  | reserved(Place)
  | not_working(Fault)
  | taken(part: Name, job: Int)
  | broken(Fault)

pub fn Problem.in_words(self) -> Text {
  match self {
    :refused(Refused { move, why }) => "{move.part} can't go from {place_in_words(move.from)} to {place_in_words(move.to)}: {refusal_in_words(why)}"
    :over_limit(part) => "{part} would end up past its unplugging limit"
    :reserved(place) =>
      "{place_in_words(place)} has to be left as it is, for a test or a demonstration"
    :not_working(fault) => "{fault.unit} wouldn't work: {fault.in_words("would be")}"
    :taken(part, job) => "moving {part} would touch what job {job} has since taken"
    :broken(fault) => "{fault.unit} doesn't work: {fault.in_words("is")}"
  }
}

fn Fault.in_words(self, verb: Str) -> Text {
  part = @part else return "its {@slot} {verb} empty"
  "its {@slot}, {part}, is faulty or of the wrong revision"
}

fn place_in_words(place: Place) -> Text {
  match place {
    :unit(position) => "{position.unit}'s {position.slot}"
    :bin(in_bin) => "the bin {in_bin.bin}"
    :scrap => "scrap"
  }
}

// Slots and kinds never change, so any other refusal of a planned move is about where its part is.
table refusal_in_words(why: Refusal) -> Str {
  :slot_taken => "that slot has a part in it"
  :covered    => "another part is in the way"
  :scrapped   => "it has been scrapped"
  else        => "it's somewhere else"
}

pub spec fn is_first_broken(now: Fleet, units: [Name], name: Name) -> Bool {
  not is_whole(now, name) and any at, unit in units {
    unit == name and every earlier in 0..at { is_whole(now, units[earlier]) }
  }
}

// A fault in the first of these units that doesn't work.
pub fn first_fault(now: Fleet, units: [Name]) -> Fault? {
  claim (result is none) == every unit in units { is_whole(now, unit) }
  claim if result is some(fault) { is_first_broken(now, units, fault.unit) }

  unit = try units.first_where(each => not now.works(each))
  for name, slot in now.units[unit].slots {
    part = now.part_at(Position { unit, slot: name })
    if part is not some(found) or not found.suits(slot) {
      return Fault { unit, slot: name, part: part?.serial }
    }
  }

  panic("a unit that doesn't work has a slot that needs work")
}

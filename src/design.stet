// A design says which slots a unit has, what belongs in each, and which are in the way of which.
import json { Json }
import sql { Row }
import ./name { Name }

pub type Revisions = List<Name> where 1 <= it.size <= 50

// A slot holds one part of its kind, and works if that's one of its revisions. The slots that it's
// `behind` have to be empty before a part can go in or come out.
pub data Slot is Json, Row { name: Name, kind: Name, revisions: Revisions, behind: List<Name> = [] }

pub type DesignError = repeated_slot | unknown_cover

// Takes slots from the outside in, where each may only be behind earlier ones. Returns them with
// all that's in their way, so a board behind a shield behind a lid is behind both.
pub fn with_all_covers(slots: [Slot]) -> List<Slot> {
  var done = Map<Name, Slot>()
  for slot in slots {
    if done.has(slot.name) { fail DesignError.repeated_slot }

    var covers = Set<Name>()
    for cover in slot.behind {
      covers.extend((done.get(cover) else fail DesignError.unknown_cover).behind)
      covers.add(cover)
    }

    done[slot.name] = Slot { ..copy slot, behind: done.keys().filter(name => covers.has(name)) }
  }

  done.values()
}

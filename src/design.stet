// A design says which slots a unit has, what belongs in each, and which are in the way of which.
import json { Json }
import sql { Row }
import ./name { Name }

pub type Revisions = List<Name> where 1 <= it.size <= 50

// A slot holds one part of its kind, and works if that's one of its revisions. The slots that it's
// `behind` have to be empty before a part can go in or come out.
pub data Slot is Json, Row { name: Name, kind: Name, revisions: Revisions, behind: List<Name> = [] }

pub type DesignError = repeated_slot | unknown_cover

// Whether `full` is the given slot, behind just its own covers and all that those are behind.
spec fn has_all_covers(full: Slot, given: Slot, outer: [Slot]) -> Bool {
  full == Slot { ..given, behind: full.behind } and every name: Name {
    full.behind.has(name) == any cover in outer {
      given.behind.has(cover.name) and (name == cover.name or cover.behind.has(name))
    }
  }
}

spec fn are_among(names: [Name], slots: [Slot]) -> Bool {
  every name in names {
    any slot in slots { slot.name == name }
  }
}

// Takes slots from the outside in, where each may only be behind earlier ones. Returns them with
// all that's in their way, so a board behind a shield behind a lid is behind both.
pub fn with_all_covers(slots: [Slot]) -> List<Slot> {
  claim if succeeds {
    result.size == slots.size and every at in 0..slots.size {
      are_among(slots[at].behind, result[..at])
        and has_all_covers(result[at], slots[at], result[..at])
    }
  }

  var done = List<Slot>()
  for slot in slots {
    if done.any(other => other.name == slot.name) { fail DesignError.repeated_slot }
    done.push(behind_all(slot, done))
  }

  done
}

fn behind_all(slot: Slot, outer: [Slot]) -> Slot {
  proved require every each in outer { are_among(each.behind, outer) }
  claim if succeeds {
    are_among(slot.behind, outer)
      and are_among(result.behind, outer)
      and has_all_covers(result, slot, outer)
  }

  names = outer.map(each => copy each.name)
  if not slot.behind.all(cover => names.has(cover)) { fail DesignError.unknown_cover }

  var covers = Set<Name>()
  for seen, cover in outer {
    invariant every name: Name {
      covers.has(name) == any each in outer[..seen] {
        slot.behind.has(each.name) and (name == each.name or each.behind.has(name))
      }
    }

    if not slot.behind.has(cover.name) { continue }
    covers.extend(cover.behind)
    covers.add(cover.name)
  }

  Slot { ..copy slot, behind: names.filter(name => covers.has(name)) }
}

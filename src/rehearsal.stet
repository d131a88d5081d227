// Tries a plan's steps on a copy of the fleet.
import json { Json }
import sql { Row }
import ./fleet { Fleet, Move, Part, Place, Refusal }
import ./name { Name }

// The first three are for removals, and the others for installations.
pub type Reason =
  | reach     // It's in the way of another slot.
  | borrow    // A chosen unit needs it.
  | replace   // It's faulty or of the wrong revision, and its unit is a chosen one.
  | fit       // It goes into a chosen unit.
  | put_back  // It was only in the way.

pub Reason is Row

pub data Step is Json { reason: Reason, move: Move }

pub spec fn removals(steps: [Step], serial: Name) -> Int {
  steps.count(step => step.move.part == serial and step.move.from is :unit(_))
}

// Where a part is after the first `count` steps.
pub spec fn place_after(start: Fleet, steps: [Step], count: Int, serial: Name) -> Place? {
  if not 0 < count <= steps.size { return start.parts.get(serial)?.place }
  if steps[count - 1].move.part == serial { return steps[count - 1].move.to }
  place_after(start, steps, count - 1, serial)
}

// Whether a part in one place would be in the way of the other.
pub spec fn covers(start: Fleet, outer: Place?, inner: Place) -> Bool {
  outer is some(:unit(front))
    and inner is :unit(back)
    and front.unit == back.unit
    and start.slot_at(back) is some(slot)
    and slot.behind.has(front.slot)
}

// Whether a step finds its part where it says and room for it, with no other part in the way at
// either end.
pub spec fn can_be_done(start: Fleet, steps: [Step], at: Int) -> Bool {
  0 <= at < steps.size
    and place_after(start, steps, at, steps[at].move.part) == some(steps[at].move.from)
    and every serial: Name {
      (move, place) = (steps[at].move, place_after(start, steps, at, serial))
      (serial == move.part
          or not (covers(start, place, move.from) or covers(start, place, move.to)))
        and (move.to is not :unit(_) or place != some(move.to))
    }
}

// Whether `after` is what the first `count` steps make of `start`.
pub spec fn is_outcome(start: Fleet, steps: [Step], count: Int, after: Fleet) -> Bool {
  0 <= count <= steps.size and identical(after.units, start.units) and every serial: Name {
    after.parts.get(serial)?.place == place_after(start, steps, count, serial)
      and match (start.parts.get(serial), after.parts.get(serial)) {
        (some(was), some(now)) => now.unplugs == was.unplugs + removals(steps[..count], serial)
          and now == Part { ..was, place: now.place, unplugs: now.unplugs }
        (none, none) => true
        else => false
      }
  }
}

pub data Refused { move: Move, why: Refusal }

// Returns the fleet as the steps would leave it, or fails if one of them can't be done.
pub fn rehearse(start: Fleet, steps: [Step]) -> Fleet {
  claim if succeeds { is_outcome(start, steps, steps.size, result) }
  claim if succeeds {
    every at in 0..steps.size { can_be_done(start, steps, at) }
  }

  var after = copy start
  for at, step in steps {
    invariant is_outcome(start, steps, at, after)
    invariant every done in 0..at { can_be_done(start, steps, done) }

    after.apply(step.move) catch why { fail Refused { move: step.move, why } }
  }

  after
}

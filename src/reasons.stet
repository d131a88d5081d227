// Whether a plan's steps are what they say they are, and whether they're needed.
import ./fleet { Fleet, InBin, Move, Place, Position }
import ./plan { Request, end_of, is_right_for }
import ./rehearsal { Step, covers }

pub spec fn has_true_reason(start: Fleet, request: Request, steps: [Step], step: Step) -> Bool {
  part = start.parts.get(step.move.part) else return false
  end = end_of(start, steps, step.move.part) else return false
  (from, to) = (step.move.from, step.move.to)

  is_taken_out = from is :unit(_)
    and from == part.place
    and (to == end or (to is :bin(waiting) and waiting.bin == request.bin))
  is_put_in = from is :bin(_) and to is :unit(_) and to == end
  was_bad = part.place is :unit(home)
    and request.units.has(home.unit)
    and not is_right_for(start, part, home)
  is_needed = end != part.place
    and end is :unit(goal)
    and request.units.has(goal.unit)
    and is_right_for(start, part, goal)

  match step.reason {
    :reach => is_taken_out and end == part.place
    :borrow => is_taken_out and is_needed and not was_bad
    :replace => is_taken_out and was_bad and end != part.place
    :fit => is_put_in and is_needed
    :put_back => is_put_in and end == part.place
  }
}

// `after` is what all of the steps make of `start`.
pub fn is_truthful(start: Fleet, request: Request, after: Fleet, step: Step) -> Bool {
  part = start.parts[step.move.part]
  end = after.parts[step.move.part].place
  Move { from, to, .. } = step.move

  is_sound_move = match step.reason {
    :reach | :borrow | :replace => from is :unit(_)
      and from == part.place
      and (to == end or to == :bin(InBin { bin: request.bin }))
    :fit | :put_back => from is :bin(_) and to is :unit(_) and to == end
  }

  if not is_sound_move { return false }
  if step.reason is :reach | :put_back { return end == part.place }
  if end == part.place { return false }

  was_bad =
    part.place is :unit(home) and request.units.has(home.unit) and not start.is_good_at(part, home)
  is_needed = end is :unit(goal) and request.units.has(goal.unit) and start.is_good_at(part, goal)
  match step.reason {
    :replace => was_bad
    :borrow => is_needed and not was_bad
    else => is_needed
  }
}

// Whether a part in this place would be in the way of a step that changes what a slot holds.
pub spec fn hides_work(start: Fleet, steps: [Step], place: Place) -> Bool {
  any work in steps {
    work.reason is :borrow | :replace | :fit
      and (covers(start, place, work.move.from) or covers(start, place, work.move.to))
  }
}

pub fn reaches_only_for_work(start: Fleet, steps: [Step]) -> Bool {
  claim if result {
    every step in steps {
      step.reason != :reach or hides_work(start, steps, step.move.from)
    }
  }

  var in_the_way = Set<Position>()
  for step in steps {
    invariant every position in in_the_way { hides_work(start, steps, :unit(position)) }

    if step.reason is :reach | :put_back { continue }
    add_covers(edit in_the_way, start, step.move.from)
    add_covers(edit in_the_way, start, step.move.to)
  }

  steps.all(
    step => step.reason != :reach
      or (step.move.from is :unit(position) and in_the_way.has(position))
  )
}

fn add_covers(edit found: Set<Position>, start: Fleet, place: Place) {
  claim every position in found {
    (old found).has(position) or covers(start, some(:unit(position)), place)
  }

  :unit(inner) = place else return
  slot = start.slot_at(inner) else return
  for cover in slot.behind { found.add(Position { unit: inner.unit, slot: cover }) }
}

// Picks the day and the donors for a request.
import json { Json }
import time { Date }
import ./fleet { Fleet, Position }
import ./matching { Matching }
import ./name { Name }
import ./plan { Inventory, Plan, Request, is_whole }
import ./rehearsal { Step }
import ./survey { Held, Survey, WornOut, is_held, is_worn_out, needs_work }
import ./swaps

pub data UnderTest is Json { unit: Name }

pub type Obstacle =
  | no_part(Position)  // There aren't enough parts that suit the slot and may be taken.
  | worn_out(WornOut)
  | under_test(UnderTest)  // It needs work, and tests leave no day for all of the work.
  | held(Held)

pub Obstacle is Json { tag = :member("reason") }

pub data Obstacles is Json { obstacles: List<Obstacle> }
pub type Answer = possible(Plan) | impossible(Obstacles)
pub Answer is Json { tag = :member("outcome") }

// That parts are short, or that tests leave no day, is for the model in the tests to confirm.
spec fn is_true_of(start: Fleet, request: Request, obstacle: Obstacle) -> Bool {
  match obstacle {
    :no_part(position) => needs_work(start, request.units, position)
    :worn_out(worn) => is_worn_out(start, request.units, worn)
    :held(held) => is_held(start, request.units, held)
    :under_test(named) => request.units.has(named.unit)
      and not is_whole(start, named.unit)
      and start.units.get(named.unit) is some(unit)
      and any reservation in unit.reservations {
        reservation.first_day <= request.by and request.today <= reservation.last_day
      }
  }
}

// For each day that's searched. Breaking the fewest units is a set cover, so a large fleet needs a
// limit. Past it the plan is still sound, and is the best of those that were tried.
const default_effort = 30_000_000

// The chosen units have to be in the fleet, and listed once each.
pub fn propose(inventory: Inventory, request: Request, effort: Int = default_effort) -> Answer {
  require request.today <= request.by
  claim if result is :possible(proposed) {
    plan.check(inventory, request, proposed.day, proposed.steps) returns checked
      and checked == proposed
  }

  claim if result is :impossible(found) {
    found.obstacles.size > 0
      and every obstacle in found.obstacles { is_true_of(inventory.fleet, request, obstacle) }
  }

  start = inventory.fleet
  on_hold = held_among(start, request)
  if not on_hold.is_empty() { return :impossible(Obstacles { obstacles: on_hold }) }

  survey = Survey(start, request.units, plan.owed_parts(inventory, request))
  needy = request.units.filter(unit => not start.works(unit))
  days = days_to_try(start, request, needy)

  // Units only come free as the days pass, so what can't be had on the last day can't be had at
  // all.
  var obstacles = survey.worn_out.map(worn => Obstacle.worn_out(worn))
  for held in survey.held { obstacles.push(:held(held)) }
  last_chance = matching.match_up(survey, kept_on(start, days.last() else request.by))
  for position in last_chance.unfilled { obstacles.push(:no_part(position)) }
  if days.is_empty() {
    for unit in needy {
      tests = start.units[unit].reservations
      if tests.any(
        reservation => reservation.first_day <= request.by and request.today <= reservation.last_day
      ) {
        obstacles.push(:under_test(UnderTest { unit }))
      }
    }
  }

  if not obstacles.is_empty() { return :impossible(Obstacles { obstacles }) }

  // For the same reason, the last day breaks the fewest units. Find the first that does as well.
  var first = 0, last = days.size - 1
  var best =
    best_on(start, request, survey, days[last], effort) else panic("the last day has a plan")
  while first < last {
    middle = (first + last) / 2
    if best_on(start, request, survey, days[middle], effort) is some(earlier)
        and earlier.cost.broken_units <= best.cost.broken_units {
      best = earlier
      last = middle
    } else {
      first = middle + 1
    }
  }

  :possible(plan.check(inventory, request, days[last], best.steps) catch flaw {
    panic("the planner proposed steps with the flaw {flaw}")
  })
}

fn held_among(start: Fleet, request: Request) -> List<Obstacle> {
  claim every obstacle in result { is_true_of(start, request, obstacle) }

  var obstacles = List<Obstacle>()
  for unit in request.units {
    hold = start.units[unit].holds.last_where(each => not each.is_done) else continue
    obstacles.push(:held(Held { unit, job: hold.job }))
  }

  obstacles
}

fn kept_on(start: Fleet, day: Date) -> Set<Name> {
  Set.of(start.units.keys().filter(unit => start.units[unit].is_kept(day)))
}

// The days on which the `needy` units can all be opened. Of those that have the same units
// kept, only the first is of use.
fn days_to_try(start: Fleet, request: Request, needy: [Name]) -> List<Date> {
  var days: List<Date> = [request.today]
  for _, unit in start.units {
    demonstrations = unit.holds.filter(hold => hold.is_done).map(hold => hold.last_day)
    for last_day in unit.reservations.map(reservation => reservation.last_day) + demonstrations {
      if request.today <= last_day < request.by {
        days.push(last_day.plus_days(1) else panic("it's before another day"))
      }
    }
  }

  days.sort()
  days.dedup()
  days.retain(day => not needy.any(unit => start.units[unit].is_under_test(day)))
  days.dedup_by(day => start.units.count((_, unit) => unit.is_kept(day)))
  days
}

// One day's plans are compared by these fields, in this order.
data Cost { broken_units: Int, parts_from_working_units: Int, steps: Int }
Cost is Ordered

data Proposal { cost: Cost, steps: List<Step> }

type Search {
  start: read Fleet,
  request: read Request,
  survey: read Survey,
  working: Set<Name>,  // The working units that weren't chosen.
  effort_left: Int,
  best: Proposal? = none,
}

fn best_on(start: Fleet, request: Request, survey: Survey, day: Date, effort: Int) -> Proposal? {
  others = start.units.keys().filter(unit => not request.units.has(unit))
  working = Set.of(others.filter(unit => start.works(unit)))

  var search = Search { start, request, survey, working, effort_left: effort }
  search.explore(kept_on(start, day), Set())
  search.best
}

// Finds a plan that leaves the `spared` units alone, and then tries to do without each of its
// donors in turn. Plans that do without one of the `settled` donors are for another call to find.
// allow(may-not-terminate): each level spares one more unit, and a spared unit is never a donor.
fn Search.explore(edit self, spared: Set<Name>, take settled: Set<Name>) {
  found = matching.match_up(@survey, spared)
  @effort_left -= found.work
  if not found.unfilled.is_empty() { return }
  @consider(found)

  donors = found.donors.filter(unit => not settled.has(unit) and not @request.units.has(unit))
  for donor in donors.keys().sorted_by(unit => not @working.has(unit)) {
    broken = settled.count(unit => @working.has(unit))
    if @effort_left <= 0 or @best is some(best) and broken > best.cost.broken_units { return }

    @explore(Set.of([donor]).union(spared), copy settled)
    settled.add(donor)
  }
}

fn Search.consider(edit self, found: Matching) {
  steps = swaps.steps_for(@start, @request, found.fits)
  @effort_left -= 50 * steps.size
  cost = Cost {
    broken_units: found.donors.count(unit => @working.has(unit)),
    parts_from_working_units: steps.count(step => {
      step.reason == :borrow and step.move.from is :unit(position) and @working.has(position.unit)
    }),
    steps: steps.size,
  }

  if @best is not some(other) or cost < other.cost { @best = Proposal { cost, steps } }
}

// The route that asks for a plan. It changes nothing, and engineers record each step as they do it.
import error
import time { Date }
import server/db
import server/http { SignedIn }
import server/verbs { Verbs }
import ./access { Login }
import ./calendar
import ./catalog
import ./name { Name }
import ./plan { Request }
import ./planner { Answer }
import ./stored
import ./units

pub fn add_routes(edit router: http.Router<Login>) {
  router.with(units.reading_the_fleet, group => group.read("GET /plan", show_plan))
}

// This reads ?unit=P1&unit=P2&by=2027-03-05&bin=bench.
data Wish is http.Query { unit: List<Name>, by: Date, bin: Name }

// It opens its own snapshot, so as not to hold a connection while it plans.
fn show_plan(signed_in: SignedIn<Login>, call: http.Request, wish: Wish) -> Answer {
  request = Request {
    units: Set.of(wish.unit).keys().sorted(),
    today: calendar.today(),
    by: wish.by,
    bin: wish.bin,
  }

  if request.units.is_empty() {
    fail error.with_field(error.bad_request("is needed"), "unit")
  }

  if request.by < request.today {
    fail error.with_field(error.bad_request("is in the past"), "by")
  }

  start = db.snapshot(tx => {
    caller = access.check_token(edit tx, signed_in)
    catalog.check_bin(edit tx, caller, request.bin, "bin")
    stored.load_fleet(edit tx, caller, request.today)
  })

  if not request.units.all(unit => start.units.has(unit)) { fail catalog.unknown("unit") }

  call.compute(() => planner.propose(start, request))
}

// The route that asks for a plan. It changes nothing, and holds nothing.
import error
import time { Date }
import server/db { Tx }
import server/http { SignedIn }
import server/verbs { Verbs }
import ./access { Login, Reader }
import ./calendar
import ./catalog
import ./loose_ends
import ./name { Name }
import ./plan { Inventory, Request }
import ./planner { Answer }
import ./stored
import ./units

pub fn add_routes(edit router: http.Router<Login>) {
  router.with(units.reading_the_fleet, group => group.read("GET /plan", show_plan))
}

// This reads ?unit=P1&unit=P2&by=2027-03-05&bin=bench.
pub data Wish is http.Query { unit: List<Name>, by: Date, bin: Name }

fn show_plan(signed_in: SignedIn<Login>, call: http.Request, wish: Wish) -> Answer {
  answer(signed_in, call, wish, "unit").1
}

// It opens its own snapshot, so as not to hold a connection while it plans. `field` is where the
// caller named the units.
pub fn answer(
  signed_in: SignedIn<Login>,
  call: http.Request,
  wish: Wish,
  field: Str,
) -> (Request, Answer) {
  request = Request {
    units: Set.of(wish.unit).keys().sorted(),
    today: calendar.today(),
    by: wish.by,
    bin: wish.bin,
  }

  if request.units.is_empty() { fail error.with_field(error.bad_request("is needed"), field) }

  check_date(request.by, request.today)

  inventory = db.snapshot(tx => {
    caller = access.check_token(edit tx, signed_in)
    catalog.check_bin(edit tx, caller, request.bin, "bin")
    load_inventory(edit tx, caller, request.today)
  })

  if not request.units.all(unit => inventory.fleet.units.has(unit)) { fail catalog.unknown(field) }

  (request, call.compute(() => planner.propose(inventory, request)))
}

pub fn load_inventory(edit tx: Tx, caller: Reader, today: Date) -> Inventory {
  Inventory {
    fleet: stored.load_fleet(edit tx, caller, today),
    left_off: loose_ends.left_off_by_all(edit tx, caller, today),
  }
}

pub fn check_date(by: Date, today: Date) {
  if by < today {
    fail error.with_field(error.bad_request("is in the past"), "by")
  }
}

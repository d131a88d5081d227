// Today is the date in the workshop's time zone.
import keys
import random
import time { Date }
import tzdata
import server/scenarios { set_peer }
import ../main { with_two_units }
import ../sample { at, bin, march }
import ../scene { ask_for_plan, lead, moment, move, no_camera, outline_of, reserve, set_clock }

with scenarios
with Keys, keys.KeyChecks = scene.server_keys()

test "in California, a test still has its unit on the evening of its last day" {
  with_two_units("TIME_ZONE=America/Los_Angeles", () => {
    set_clock(moment("2027-01-09T01:00:00Z"))
    expect reserve(lead(), "P2", "2027-01-08", "2027-01-08").status() == 201
    expect lead().get("/reservations").text_at("items.0.last_day") == "2027-01-08"
    expect lead().get("/units/P2").json_at("is_reserved") == "true"
    expect ask_for_plan(lead(), ["P1"], "2027-01-08").body == no_camera

    later = ask_for_plan(lead(), ["P1"], "2027-01-09")
    expect later.text_at("day") == "2027-01-09"
    expect outline_of(later) == "reach L2, borrow C2, put_back L2, reach L1, fit C2, put_back L1"
    expect move(lead(), "L2", at("P2", "lid"), bin("bench")).json_at("warnings")
      == `["reserved_unit"]`
    expect lead()
      .get("/parts/L2/history")
      .text_at("items.1.recorded_at")
      .starts_with("2027-01-09T01:00")
  })
}

test "in Shanghai, an early plan doesn't open a unit whose test has begun" {
  with_two_units("TIME_ZONE=Asia/Shanghai", () => {
    set_clock(moment("2027-01-08T23:00:00Z"))
    expect reserve(lead(), "P1", "2027-01-09", "2027-01-09").status() == 201
    expect ask_for_plan(lead(), ["P1"], "2027-01-09").body
      == `{"outcome":"impossible","obstacles":[{"reason":"under_test","unit":"P1"}]}`
    expect ask_for_plan(lead(), ["P1"], "2027-01-08").status() == 400
    expect ask_for_plan(lead(), ["P1"], "2027-01-10").text_at("day") == "2027-01-10"
    expect reserve(lead(), "P2", "2027-01-08", "2027-01-08").status() == 400
  })
}

fn days_after(date: Date, count: Int) -> Date {
  date.plus_days(count) else panic("it's before 9999")
}

// Tries every use of today's date in the last second of `last_day`, and again at `midnight`.
fn expect_day_to_end(last_day: Date, midnight: Moment) {
  next_day = days_after(last_day, 1)
  for (now, today) in [(midnight - 1s, last_day), (midnight, next_day)] {
    set_clock(now)
    is_last_day = today == last_day
    expect reserve(lead(), "P2", "{last_day}", "{last_day}").status()
      == if is_last_day { 201 } else { 400 }
    expect lead().get("/reservations").int_at("items.size") == if is_last_day { 1 } else { 0 }
    expect lead().get("/units/P2").json_at("is_reserved") == "{is_last_day}"
    expect lead().get("/units").json_at("items.1.is_reserved") == "{is_last_day}"

    by_then = ask_for_plan(lead(), ["P1"], "{last_day}")
    expect if is_last_day { by_then.body == no_camera } else { by_then.status() == 400 }
    expect ask_for_plan(lead(), ["P1"], "{next_day}").text_at("day") == "{next_day}"
    expect ask_for_plan(lead(), ["P2"], "{next_day}").text_at("day") == "{today}"

    expect move(lead(), "L2", at("P2", "lid"), bin("bench")).contains("reserved_unit")
      == is_last_day
    expect move(lead(), "L2", bin("bench"), at("P2", "lid")).status() == 201
  }
}

test "a day ends at midnight in the workshop, or in UTC if its zone isn't set" {
  (setting, last_day, midnight) = each(
    ("TIME_ZONE=America/Los_Angeles", "2027-01-08", "2027-01-09T08:00:00Z"),
    ("TIME_ZONE=America/Los_Angeles", "2027-07-08", "2027-07-09T07:00:00Z"),
    ("TIME_ZONE=America/Los_Angeles", "2027-03-14", "2027-03-15T07:00:00Z"),  // 23 hours long
    ("TIME_ZONE=America/Los_Angeles", "2027-11-07", "2027-11-08T08:00:00Z"),  // 25 hours long
    ("TIME_ZONE=America/Santiago", "2027-04-03", "2027-04-04T04:00:00Z"),  // 11 pm comes twice.
    ("TIME_ZONE=America/Santiago", "2027-09-04", "2027-09-05T04:00:00Z"),  // Midnight is skipped.
    ("TIME_ZONE=Asia/Kathmandu", "2028-02-29", "2028-02-29T18:15:00Z"),
    ("TIME_ZONE=Pacific/Kiritimati", "2027-12-31", "2027-12-31T10:00:00Z"),
    ("TIME_ZONE=", "2027-01-08", "2027-01-09T00:00:00Z"),
    ("TZ=America/Los_Angeles", "2027-01-08", "2027-01-09T00:00:00Z"),
  )
  with_two_units(setting, () => {
    expect_day_to_end(Date.parse(last_day) else panic("it's a date"), moment(midnight))
  })
}

test "in any zone and on any day, a test has its unit until the next day begins" (seed: u64) {
  var rng = random.new(seed)
  names = tzdata.names()
  name = names[rng.below(names.size)]
  local = tzdata.load(name) else panic("it's listed")
  last_day = days_after(march(1), rng.below(3_650))
  midnight = local.start_of_day(days_after(last_day, 1))
  with_two_units("TIME_ZONE={name}", () => expect_day_to_end(last_day, midnight))
}

test "a plan that's asked for just before midnight sees the tests of the day that it's dated" {
  with_two_units("TIME_ZONE=UTC", () => {
    expect reserve(lead(), "P2", "2027-03-01", "2027-03-01").status() == 201
    set_peer("sql", :slow(300ms))
    set_clock(moment("2027-03-01T23:59:59.900Z"))
    expect ask_for_plan(lead(), ["P1"], "2027-03-02").text_at("day") == "2027-03-02"
  })
}

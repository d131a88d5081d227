// The workshop's own days. A stored day has no zone, so only today's date depends on one.
import settings
import time { Date }
import tzdata
import zone { Zone }

pub fn zone_from_settings() -> Zone {
  settings.parsed("TIME_ZONE", tzdata.load, "an IANA name such as America/Los_Angeles")
    else Zone.new_utc()
}

pub fn today() -> Date { settings.Given<Zone>.get().to_local(Clock.now()).date }

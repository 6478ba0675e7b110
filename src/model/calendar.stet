// Dates and times as a home's own clocks show them.
import calls
import time { Date }
import tzdata
import zone { Zone }

pub fn check_zone(name: Str) {
  if tzdata.load(name) is none { fail calls.invalid("We don't know that time zone.") }
}

fn saved_zone(name: Str) -> Zone {
  tzdata.load(name) else panic("a zone is checked before it's saved")
}

pub fn date_at(zone_name: Str, moment: Moment) -> Date {
  saved_zone(zone_name).to_local(moment).date
}

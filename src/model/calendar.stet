// Dates and times as a home's own clocks show them.
import calls
import tzdata

pub fn check_zone(name: Str) {
  if tzdata.load(name) is none { fail calls.invalid("We don't know that time zone.") }
}

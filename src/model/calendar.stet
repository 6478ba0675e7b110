// Dates and times as a home's own clocks show them.
import calls
import time { Date, TimeOfDay }
import tzdata
import zone { LocalTime, Zone }

pub fn check_zone(name: Str) {
  if tzdata.load(name) is none { fail calls.invalid("We don't know that time zone.") }
}

fn saved_zone(name: Str) -> Zone {
  tzdata.load(name) else panic("a zone is checked before it's saved")
}

pub fn date_at(zone_name: Str, moment: Moment) -> Date {
  saved_zone(zone_name).to_local(moment).date
}

// When the clocks change, a time that they repeat is taken the first time, and one that they skip
// moves forward.
pub fn moment_at(zone_name: Str, date: Date, time: TimeOfDay) -> Moment {
  match saved_zone(zone_name).to_moment(LocalTime { date, time }) {
    :unique(moment) | :ambiguous(moment, _) | :skipped(_, moment) => moment
  }
}

// Whether a home's pins and basics fit in its visit. This goes by the chores as they now are, even
// once the visit is under way, since its start may be undone.
part of home

fn Home.pinned_minutes(self, visit: Visit) -> Int { @minutes_where(it => visit.pins.has(it.id)) }

fn Home.basic_minutes(self) -> Int { @minutes_where(it => it.details.is_basic) }

fn Home.minutes_where(self, counts: fn(Chore) -> Bool) -> Int {
  @chores.sum(it => if counts(it) { Int(it.details.minutes) } else { 0 })
}

// The shortest that the visit could be.
fn Home.minutes_needed(self, visit: Visit) -> Int { @pinned_minutes(visit) + @basic_minutes() }

// Refuses a change that has left the visit too short. `is_locked` says whether the pins were locked
// before it.
fn Home.check_fit(self, is_locked: Bool, field: Str) {
  visit = @visit else return
  needed = @minutes_needed(visit)
  if needed <= visit.booking.minutes { return }

  basics = @basic_minutes()
  what = if needed == basics {
    "The basics"
  } else if basics == 0 {
    "The pinned chores"
  } else {
    "The pinned chores and the basics"
  }

  advice = if is_locked or basics > visit.booking.minutes { "" } else { " Unpin a chore first." }
  fail calls.invalid(
    "{what} would need {needed} minutes, in a visit of {visit.booking.minutes}.{advice}",
    field,
  )
}

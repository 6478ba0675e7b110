// Booking a home's next visit.
part of home

// A screen may have been open since last week, so a change has to say which visit it's for.
pub fn Home.visit_with_id(self, id: Str) -> Visit {
  if @visit is some(visit) and visit.id == id { return visit }
  fail calls.invalid("That visit has been finished or canceled.")
}

// Books the next visit, or moves it if there already is one.
pub fn Home.book(edit self, new_id: Str, booking: Booking, now: Moment) {
  claim identical(self, Home { ..old self, visit: @visit })
  claim if succeeds and rules.can_be_planned(old self) { rules.can_be_planned(self) }

  if booking.day < @date_at(now) and @visit?.booking.day != booking.day {
    fail calls.invalid("That day has already passed.", field: "day")
  }

  if @visit is some(begun) and begun.work is not none and begun.booking.day != booking.day {
    fail calls.invalid("This visit is under way. To move it, undo its start.", field: "day")
  }

  before = copy self
  starts_at = @start_of(booking)
  @visit = match @visit {
    some(visit) => Visit { ..visit, booking, starts_at }
    none => Visit { id: new_id, booking, starts_at }
  }

  @check_fit(before, now, field: "minutes")
}

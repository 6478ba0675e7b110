// A home, and who belongs to it. All that's needed to plan a visit is in this one value, so the
// rules that tie its parts together can be stated on its type.
part home_basics
part home_carry_over
part home_carry_over_proofs
part home_chores
part home_clients
part home_finish
part home_fit
part home_pins
part home_proofs
part home_upgrade
part home_visits
part home_work

import calls
import time { Date }
import unicode
import server/store
import /share/pin_limits { PinRefusal, max_pins }
import ../rules
import ./calendar
import ./chore { Chore, ChoreDetails, Minutes, most_overdue_first }
import ./fixed_plan { FixedPlan }
import ./plan
import ./report { Report }
import ./shortage { Advice, Cause, Shortage }
import ./visit { Booking, CarriedPin, DayMeant, Visit, Work, are_names_of }

pub type HomeName = Text
  where not it.is_blank() and it.char_count() <= 60, "Name the home, in up to 60 characters."

pub type Address = Text where it.char_count() <= 200, "Keep the address to 200 characters."
pub type Note = Text where it.char_count() <= 1_000, "Keep this to 1,000 characters."

pub data HomeDetails {
  name: HomeName,
  address: Address = "",
  notes: Note = "",
  zone: Text = "UTC",  // Its name in the tz database. All of the home's dates and times are in it.
}

pub type Role = cleaner | client

pub data Home {
  cleaner_id: Text,
  details: HomeDetails,
  client_ids: List<Text> = [],
  invitations: List<Invitation> = [],
  chores: List<Chore> = [],  // In the order that they were added.
  visit: Visit? = none,      // The next one. Only one is booked at a time.

  // The days of the last few that were finished, newest first.
  latest_visit_days: List<Date> = [],
}

pub fn Home.date_at(self, now: Moment) -> Date { calendar.date_at(@details.zone, now) }

fn Home.start_of(self, booking: Booking) -> Moment {
  calendar.moment_at(@details.zone, booking.day, booking.time)
}

pub fn Home.role_of(self, user_id: Str) -> Role? {
  claim (result is some(:cleaner)) == (user_id == @cleaner_id)
  claim (result is none) == (user_id != @cleaner_id and not @client_ids.has(user_id))

  if user_id == @cleaner_id { return :cleaner }
  if @client_ids.has(user_id) { :client } else { none }
}

pub fn Home.set_details(edit self, details: HomeDetails) {
  claim identical(self, Home { ..old self, details: @details, visit: @visit })
  claim (@visit is none) == (old @visit is none)
  claim if @visit is some(new) {
    old @visit is some(was) and identical(new, Visit { ..was, starts_at: new.starts_at })
  }

  calendar.check_zone(details.zone)
  @details = details
  @visit = @visit.map(it => Visit { ..it, starts_at: @start_of(it.booking) })
}

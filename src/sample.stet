// A sample home, so that a new cleaner can look around before typing in their own. Its past visits
// are played through the same code as real ones.
import time { Date, TimeOfDay }
import server/backend { Tx, User }
import ../share/common_chores { CommonChore }
import ./homes
import ./model/chore { ChoreDetails }
import ./model/home { Home, HomeDetails, Note }
import ./model/report { Report }
import ./model/visit { Booking }
import ./state { State }
import ./rules

const notes: List<Note> = [
  "The limescale took longer than usual, so I ran out of time.",
  "You're nearly out of dish soap. Biscuit supervised.",
]

export mutation add(user: User, edit db: State, edit tx: Tx, zone: Text) -> Text {
  var home = homes.new_home(user, db, HomeDetails {
    name: "Sample home",
    address: "14 Alder Street",
    notes: "The mop is under the stairs. Don't let Biscuit the cat out.",
    zone,
  })

  home_id = tx.new_id()
  for report in furnish(edit home, tx.now, [tx.new_id(), tx.new_id(), tx.new_id()]) {
    db.add_report(home_id, report)
  }

  db.add_home(home_id, home)
  home_id
}

// Gives the home its chores and visits, and returns the reports of those that are past.
fn furnish(edit home: Home, now: Moment, visit_ids: [Text]) -> List<Report> {
  proved require home.visit is none

  claim has_same_people(home, old home)
  claim if succeeds and rules.can_be_planned(old home) { rules.can_be_planned(home) }
  claim if succeeds {
    rules.starts_as_booked(home) and rules.pins_stay_locked(now, none, home) and is_fresh(home)
  }

  // This puts the next visit tomorrow.
  first_day = days_before(home.date_at(now), 7 * notes.size - 1)
  for common in CommonChore.all {
    invariant home.visit is none
    invariant if rules.can_be_planned(old home) { rules.can_be_planned(home) }

    home.add_chore(common.name, details_of(common, first_day), now)
  }

  booking = Booking { day: first_day, time: TimeOfDay.of(14, 0, 0) else never }
  home.book(visit_ids[0], booking, first_day.start_of_day() - 24h)
  var reports = List<Report>()
  for i, note in notes {
    invariant rules.starts_as_booked(home) and is_fresh(home) and home.pins().is_empty()
    invariant if rules.can_be_planned(old home) { rules.can_be_planned(home) }

    reports.push(play_visit(edit home, note, visit_ids[i + 1]))
  }

  _ = home.pin(home.visit?.id else never, CommonChore.fridge.name, now)
  reports
}

fn days_before(day: Date, count: Int) -> Date {
  day.plus_days(-count) else panic("the clock is far off")
}

// The chores fall due on different days around `day`.
fn details_of(common: CommonChore, day: Date) -> ChoreDetails {
  ChoreDetails {
    name: common.title,
    room: common.room,
    minutes: common.minutes,
    every_days: common.every_days,
    last_done: days_before(day, common.every_days + 12 - 2 * Int(common)),
    is_basic: common.is_basic,
  }
}

// Does all but the last of the planned chores.
fn play_visit(edit home: Home, note: Note, next_id: Str) -> Report {
  claim has_same_people(home, old home)
  claim if succeeds and rules.can_be_planned(old home) { rules.can_be_planned(home) }
  claim if succeeds { rules.starts_as_booked(home) }
  claim if succeeds and (old home).pins().is_empty() { is_fresh(home) and home.pins().is_empty() }

  visit = copy (home.visit else panic("the sample's visits repeat"))
  var planned = visit.chores_to_do(home.chores)
  _ = planned.pop()
  home.start(visit.id, none, visit.starts_at)
  for done in planned {
    invariant home.pins() == visit.pins
    invariant if rules.can_be_planned(old home) { rules.can_be_planned(home) }
    invariant has_same_people(home, old home)

    home.tick(visit.id, done.id, true)
  }

  home.finish(visit.id, note, next_id, visit.starts_at)
}

spec fn has_same_people(home: Home, other: Home) -> Bool {
  home.cleaner_id == other.cleaner_id and identical(home.client_ids, other.client_ids)
}

spec fn is_fresh(home: Home) -> Bool {
  visit = home.visit else return true
  visit.aside_ids.is_empty() and visit.carried.is_empty() and visit.work is none
}

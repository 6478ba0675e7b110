// What the page is told about a home's next visit.
import time { Date }
import server/backend { Now, User }
import ./access
import ./chores { ListedChore, listed }
import ./model/chore { Chore, most_overdue_first }
import ./model/plan
import ./model/visit { Booking, Visit }
import ./state { State }

// How overdue the chore is, is counted to the day of the visit.
pub data VisitChore { chore: ListedChore }

pub data NextVisit {
  id: Text,
  booking: Booking,
  today: Date,
  planned: List<VisitChore>,
  left_out: List<VisitChore>,
}

export query show(user: User, db: State, now: Now, home_id: Text) -> NextVisit? {
  home = access.home_for(db, user, home_id, :see)
  visit = try home.visit
  queue = most_overdue_first(home.chores)
  planned = plan.suggest(queue, [], visit.booking.minutes)
  NextVisit {
    id: visit.id,
    booking: visit.booking,
    today: home.date_at(now),
    planned: planned.map(it => describe(it, visit)),
    left_out: plan.without(queue, planned).map(it => describe(it, visit)),
  }
}

fn describe(chore: Chore, visit: Visit) -> VisitChore {
  VisitChore { chore: listed(chore, visit.booking.day) }
}

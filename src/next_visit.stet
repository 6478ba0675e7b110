// What the page is told about a home's next visit.
import time { Date }
import server/backend { Now, User }
import ../share/pin_limits { PinRefusal }
import ./access
import ./chores { ListedChore, listed }
import ./model/chore { Chore, most_overdue_first }
import ./model/home { Home }
import ./model/plan
import ./model/visit { Booking, Visit }
import ./state { State }

pub data VisitChore {
  chore: ListedChore,  // Its days overdue are counted to the day of the visit.
  is_pinned: Bool,
  is_done: Bool,
  pushes_out: List<Text>,
  pin_refusal: PinRefusal?,
}

pub data NextVisit {
  id: Text,
  booking: Booking,
  today: Date,
  has_started: Bool,  // Either its time has come, or it's under way.
  is_under_way: Bool,
  done_ids: List<Text>,
  planned: List<VisitChore>,
  left_out: List<VisitChore>,
}

export query show(user: User, db: State, now: Now, home_id: Text) -> NextVisit? {
  home = access.home_for(db, user, home_id, :see)
  visit = try home.visit
  queue = most_overdue_first(home.chores)
  planned = plan.suggest(queue, visit.pins, visit.booking.minutes)
  NextVisit {
    id: visit.id,
    booking: visit.booking,
    today: home.date_at(now),
    has_started: visit.has_started(now),
    is_under_way: visit.work is not none,
    done_ids: visit.done_ids(),
    planned: planned.map(it => describe(it, home, visit, queue)),
    left_out: plan.without(queue, planned).map(it => describe(it, home, visit, queue)),
  }
}

fn describe(chore: Chore, home: Home, visit: Visit, queue: [Chore]) -> VisitChore {
  is_pinned = visit.pins.has(chore.id)
  pin_refusal = if is_pinned { none } else { home.pin_refusal(visit, chore.details.minutes) }
  VisitChore {
    chore: listed(chore, visit.booking.day),
    is_pinned,
    is_done: visit.is_ticked(chore.id),
    pushes_out: if pin_refusal is none { visit.cost_of_pin(queue, chore.id) } else { [] },
    pin_refusal,
  }
}

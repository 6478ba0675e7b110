// A glance at each of the user's homes.
import time { Date }
import server/backend { Now, User }
import ./access
import ./chores { ListedChore, listed }
import ./homes { HomeSummary }
import ./model/chore { most_overdue_first }
import ./model/home { Home }
import ./model/plan
import ./model/visit { Booking }
import ./state { State }

pub data Glance {
  home: HomeSummary,
  today: Date,
  booking: Booking?,
  is_under_way: Bool,
  planned: List<ListedChore>,
  pinned: List<Text>,
  most_overdue: ListedChore?,
}

// The home with the soonest visit comes first, and those with none come last.
export query list(user: User, db: State, now: Now) -> List<Glance> {
  claim if succeeds {
    every shown in result {
      db.saved_home(shown.home.id) is some(saved) and is_true_to(shown, saved)
    }
  }

  var mine = access.home_ids(db, user).map(id => (id, access.home_for(db, user, id, :see)))
  mine.sort_by(((_, home)) => (home.visit is none, home.visit?.starts_at else now))
  mine.map(((id, home)) => glance(home, homes.summary(user, db, id, home), home.date_at(now)))
}

fn glance(home: Home, summary: HomeSummary, today: Date) -> Glance {
  claim is_true_to(result, home) and result.home.id == summary.id

  queue = most_overdue_first(home.chores)
  planned = home.visit.map(it => plan.suggest(queue, it.pins, it.booking.minutes)) else []
  Glance {
    home: summary,
    today,
    booking: home.visit?.booking,
    is_under_way: home.visit?.work is not none,
    planned: planned.map(it => listed(it, today)),
    pinned: plan.pinned(queue, home.pins()).map(it => Text(it.details.name)),
    most_overdue: queue.first_where(it => it.days_overdue(today) > 0).map(it => listed(it, today)),
  }
}

// The plan is the one for this home's chores, pins and minutes.
spec fn is_true_to(shown: Glance, home: Home) -> Bool {
  opaque
  visit = home.visit else return shown.booking is none and shown.planned.is_empty()
  planned = visit.planned(most_overdue_first(home.chores))
  shown.booking == visit.booking
    and shown.planned.size == planned.size
    and every i, chore in planned {
      shown.planned[i].id == chore.id and shown.planned[i].details == chore.details
    }
}

// A glance at each of the user's homes.
import time { Date }
import server/backend { Now, User }
import ./access
import ./chores { ListedChore, listed }
import ./homes { HomeSummary }
import ./model/home { Home }
import ./model/plan
import ./model/visit { Booking }
import ./state { State }

pub data Glance {
  home: HomeSummary,
  today: Date,
  booking: Booking?,
  is_under_way: Bool,
  counts_for: Date?,
  planned: List<ListedChore>,
  pinned: List<Text>,
  most_overdue: ListedChore?,
}

// The home with the soonest visit comes first, and those with none come last.
export query list(user: User, db: State, now: Now) -> List<Glance> {
  claim if succeeds {
    every shown in result {
      db.saved_home(shown.home.id) is some(saved) and is_true_to(shown, saved)
    }
  }

  claim if succeeds {
    every shown in result {
      timed_glance(user, db, shown.home.id, now) returns own and identical(own.1, shown)
    }
  }

  claim if succeeds {
    is_permutation(result.map(it => it.home.id), access.home_ids(db, user))
  }

  ids = access.home_ids(db, user)
  mine = ids.map(id => timed_glance(user, db, id, now))
  prove identical(mine.map(it => it.1).map(it => it.home.id), ids)
  soonest_first(mine, now)
}

// Also returns when the home's next visit starts.
pub fn timed_glance(user: User, db: State, id: Str, now: Moment) -> (Moment?, Glance) {
  claim if succeeds {
    result.1.home.id == id and db.saved_home(id) is some(saved) and is_true_to(result.1, saved)
  }

  home = access.home_for(db, user, id, :see)
  (home.visit?.starts_at, glance(home, homes.summary(user, db, id, home), home.date_at(now)))
}

fn soonest_first(take mine: List<(Moment?, Glance)>, now: Moment) -> List<Glance> {
  claim is_permutation(result, (old mine).map(it => it.1))
  claim every shown in result {
    any timed in old mine { identical(timed.1, shown) }
  }

  mine.sorted_by(((start, _)) => (start is none, start else now)).map(((_, shown)) => shown)
}

fn glance(home: Home, summary: HomeSummary, today: Date) -> Glance {
  claim is_true_to(result, home) and result.home.id == summary.id

  planned = home.visit.map(it => it.chores_to_do(home.chores)) else []
  longest = home.chores.min_by(it => -it.days_overdue(today))
  Glance {
    home: summary,
    today,
    booking: home.visit?.booking,
    is_under_way: home.visit?.work is not none,
    counts_for: home.visit?.counts_for(),
    planned: planned.map(it => listed(it, today)),
    pinned: plan.pinned(planned, home.pins()).map(it => Text(it.details.name)),
    most_overdue: if longest is some(chore) and chore.days_overdue(today) > 0 {
      listed(chore, today)
    } else {
      none
    },
  }
}

// The plan is that of this home's next visit.
spec fn is_true_to(shown: Glance, home: Home) -> Bool {
  opaque
  visit = home.visit else return shown.booking is none and shown.planned.is_empty()
  planned = visit.planned(home.chores)
  shown.booking == visit.booking
    and shown.planned.size == planned.size
    and every i, chore in planned {
      shown.planned[i].id == chore.id and shown.planned[i].details == chore.details
    }
}

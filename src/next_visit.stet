// What the page is told about a home's next visit.
import time { Date }
import server/backend { Now, User }
import ../share/pin_limits { PinRefusal }
import ./access
import ./chores { ListedChore, listed }
import ./model/chore { Chore, most_overdue_first }
import ./model/home { Home, Load, pins_to_carry, plan_fits }
import ./model/plan
import ./model/visit { Booking, Visit, are_names_of }
import ./rules
import ./state { State }

pub data VisitChore {
  chore: ListedChore,  // Its days overdue are counted to the day of the visit.
  is_pinned: Bool,
  skipped_on: Date?,  // If its pin was carried over, the date of the report that skipped it.
  is_basic: Bool,     // In this visit, which after Start may not be as the chore is now marked.
  is_set_aside: Bool,
  is_done: Bool,
  pushes_out: List<Text>,
  pin_refusal: PinRefusal?,
}

pub data NextVisit {
  id: Text,
  booking: Booking,
  today: Date,
  counts_for: Date,
  has_started: Bool,  // Either its time has come, or it's under way.
  is_under_way: Bool,
  done_ids: List<Text>,
  ids_to_carry: List<Text>,  // The pins that the next visit would get, if this one ended now.
  planned: List<VisitChore>,
  left_out: List<VisitChore>,
}

export query show(user: User, db: State, now: Now, home_id: Text) -> NextVisit? {
  claim if succeeds {
    db.saved_home(home_id) is some(saved) and match (result, saved.visit) {
      (some(shown), some(visit)) => is_true_to(shown, saved, visit, now)
      (none, none) => true
      else => false
    }
  }

  home = access.home_for(db, user, home_id, :see)
  describe_visit(home, try home.visit, now)
}

fn describe_visit(home: Home, visit: Visit, now: Moment) -> NextVisit {
  claim is_true_to(result, home, visit, now)
  claim if visit.work is none
      or (identical(home.visit, some(visit)) and rules.can_be_planned(home)) {
    result.planned.sum(it => it.chore.details.minutes) <= result.booking.minutes
  }

  queue = plan.line_up(home.chores, visit.aside_ids)
  load = home.load_of(visit)
  planned = visit.chores_to_do(home.chores)
  proof if identical(home.visit, some(visit)) and rules.can_be_planned(home) {
    plan_fits(home, visit)
  }

  rows = planned.map(it => describe(it, home, visit, queue, load))
  prove rows.sum(it => it.chore.details.minutes) == plan.total_minutes(planned)
  left_out = plan.without(most_overdue_first(home.chores), planned)
  today = home.date_at(now)
  NextVisit {
    id: visit.id,
    booking: visit.booking,
    today,
    counts_for: visit.counts_for(),
    has_started: visit.has_started(now),
    is_under_way: visit.work is not none,
    done_ids: visit.done_ids(),
    ids_to_carry: pins_to_carry(home.chores, visit, today),
    planned: rows,
    left_out: left_out.map(it => describe(it, home, visit, queue, load)),
  }
}

fn describe(chore: Chore, home: Home, visit: Visit, queue: [Chore], load: Load) -> VisitChore {
  proved require identical(queue, plan.basics_first(home.chores, visit.aside_ids))
  proved require load == home.load_of(visit)

  claim is_row_for(result, chore, home, visit)

  is_pinned = visit.pins.has(chore.id)
  pin_refusal = if is_pinned { none } else { home.pin_refusal(visit, load, chore) }
  VisitChore {
    chore: listed(chore, visit.booking.day),
    is_pinned,
    skipped_on: visit.skipped_on(chore.id),
    is_basic: visit.has_as_basic(chore),
    is_set_aside: visit.aside_ids.has(chore.id),
    is_done: visit.is_ticked(chore.id),
    pushes_out: if pin_refusal is none {
      visit.cost_of_pin(home.chores, queue, chore.id)
    } else {
      []
    },
    pin_refusal,
  }
}

// The plan is this visit's own, and every other chore is left out.
spec fn is_true_to(shown: NextVisit, home: Home, visit: Visit, now: Moment) -> Bool {
  queue = most_overdue_first(home.chores)
  shown.id == visit.id
    and shown.booking == visit.booking
    and shown.has_started == visit.has_started(now)
    and (if home.date_at(now) returns today {
      shown.ids_to_carry == pins_to_carry(home.chores, visit, today)
    })
    and are_rows_for(shown.planned, visit.planned(home.chores), home, visit)
    and are_rows_for(shown.left_out, plan.lost(queue, visit.planned(home.chores)), home, visit)
}

spec fn are_rows_for(rows: [VisitChore], chores: [Chore], home: Home, visit: Visit) -> Bool {
  rows.size == chores.size and every i, chore in chores { is_row_for(rows[i], chore, home, visit) }
}

spec fn is_row_for(row: VisitChore, chore: Chore, home: Home, visit: Visit) -> Bool {
  opaque
  row.chore.id == chore.id
    and row.chore.details == chore.details
    and row.chore.days_overdue == chore.days_overdue(visit.booking.day)
    and row.is_pinned == visit.pins.has(chore.id)
    and row.skipped_on == visit.skipped_on(chore.id)
    and row.is_basic == visit.has_as_basic(chore)
    and row.is_set_aside == visit.aside_ids.has(chore.id)
    and row.is_done == visit.is_ticked(chore.id)
    and (row.pin_refusal is none) == (row.is_pinned or home.has_room_for(visit, chore))
    and (row.pin_refusal is not none
      or are_names_of(row.pushes_out, visit.displaced_by(home.chores, chore.id)))
}

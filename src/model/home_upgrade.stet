// Reads the homes that were saved before Start fixed a visit's plan.
part of home

pub Home is store.Row {
  version = 2

  fn upgrade(take old: HomeV1) -> Home {
    Home {
      cleaner_id: old.cleaner_id,
      details: old.details,
      client_ids: old.client_ids,
      invitations: old.invitations,
      chores: old.chores,
      visit: old.visit.map(it => upgrade_visit(it, old.chores)),
      latest_visit_days: old.latest_visit_days,
    }
  }
}

// One that's under way keeps the plan that it was last shown with. That release had no basics, and
// planned by `most_overdue_first` alone. `plan.line_up` would give the same order today, but this
// mustn't follow it if it changes.
fn upgrade_visit(visit: VisitV1, chores: [Chore]) -> Visit {
  VisitV1 { id, booking, starts_at, pins, work } = visit
  Visit {
    id,
    booking,
    starts_at,
    pins,
    work: work.map(it => Work {
      day: it.day,
      plan: FixedPlan(most_overdue_first(chores), pins, booking.minutes),
      done_ids: it.done_ids,
    }),
  }
}

data HomeV1 {
  cleaner_id: Text,
  details: HomeDetails,
  client_ids: List<Text> = [],
  invitations: List<Invitation> = [],
  chores: List<Chore> = [],
  visit: VisitV1? = none,
  latest_visit_days: List<Date> = [],
}

pub HomeV1 is store.Row

data VisitV1 {
  id: Text,
  booking: Booking,
  starts_at: Moment,
  pins: List<Text> = [],
  work: WorkV1? = none,
}

data WorkV1 { day: Date, done_ids: List<Text> = [] }

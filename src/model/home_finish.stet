// The end of a visit.
part of home

// Records what was done, and books the next visit if this one repeats, with the pins it skipped.
pub fn Home.finish(edit self, visit_id: Str, note: Note, next_id: Str, now: Moment) -> Report {
  // Any visit that's under way can be finished, whatever is pinned.
  claim succeeds == (old @visit is some(ended) and ended.id == visit_id and ended.work is not none)

  // What it does to the chores, the report, the next visit and the skipped pins.
  claim if succeeds {
    old @visit is some(ended)
      and ended.work is some(done)
      and @has_dated_ticks(old @chores, done)
      and is_report_on(result, old self, ended, done)
      and @has_booked_after(ended, result.day)
      and @has_carried_as_reported(old self, ended, result, now)
  }

  // What it leaves as it was.
  claim @has_left_unticked_chores(old self)
  claim if succeeds and rules.can_be_planned(old self) { rules.can_be_planned(self) }
  claim identical(self, Home {
    ..old self,
    chores: @chores,
    visit: @visit,
    latest_visit_days: @latest_visit_days,
  })

  if next_id == visit_id { panic("each visit has an id of its own") }
  visit = @visit_with_id(visit_id)
  work = work_of(visit)
  today = @date_at(now)
  pins = pins_to_carry(@chores, visit, today)
  finished = Report(@chores, visit, work, pins, note)
  @count_visit(work.day)
  @date_ticks(work)
  @book_after(visit, next_id, pins, today)

  proof if rules.can_be_planned(old self) { pins_are_honored(old self, visit) }
  proof carrying_is_sound(old self, self, visit)
  finished
}

// `Home.start` limits the visits in a day by these.
fn Home.count_visit(edit self, day: Date) {
  @latest_visit_days.insert(0, day)
  @latest_visit_days.truncate(max_visits_a_day)
}

fn Home.date_ticks(edit self, work: Work) {
  claim differ_only_in_dates(old @chores, @chores)

  @chores = @chores.map(it => if work.done_ids.has(it.id) { it.done_on(work.day) } else { it })
}

// This leaves no visit booked if `ended` doesn't repeat.
fn Home.book_after(edit self, ended: Visit, id: Str, pins: List<Text>, today: Date) {
  day = ended.counts_for()
  carried = pins.map(chore_id => CarriedPin { chore_id, skipped_on: day })
  @visit = ended.booking.next(day, today).map(booking => {
    Visit { id, booking, starts_at: @start_of(booking), pins, carried }
  })
}

// ## What Finish claims

spec fn Home.has_dated_ticks(self, before: [Chore], work: Work) -> Bool {
  @chores.size == before.size and every i, chore in before {
    if work.done_ids.has(chore.id) { identical(@chores[i], chore.done_on(work.day)) }
  }
}

spec fn Home.has_left_unticked_chores(self, before: Home) -> Bool {
  @chores.size == before.chores.size and every i, chore in before.chores {
    (before.visit is some(ended) and ended.is_ticked(chore.id)) or identical(@chores[i], chore)
  }
}

// "Carried over" and "Not carried over" are drawn on skipped lines, so each pin that wasn't ticked
// needs one.
spec fn is_report_on(finished: Report, home: Home, ended: Visit, work: Work) -> Bool {
  has_lines_for_pins = every pin in ended.pins {
    ended.is_ticked(pin) or finished.skipped.any(it => it.chore_id == pin and it.was_pinned)
  }

  has_lines_for_carried = every id in finished.carried_ids {
    finished.skipped.any(it => it.chore_id == id)
  }

  finished.visit_id == ended.id
    and finished.is_true_to(home.chores, ended, work)
    and if rules.can_be_planned(home) { has_lines_for_pins and has_lines_for_carried }
}

// Any visit that's now booked is a new one, for a later day than the report's.
spec fn Home.has_booked_after(self, ended: Visit, report_day: Date) -> Bool {
  next = @visit else return true
  next.id != ended.id
    and next.aside_ids.is_empty()
    and next.work is none
    and next.booking.day > report_day
    and rules.starts_as_booked(self)
}

// The next visit, the report and the Finish dialog agree on which pins carry over. The dialog was
// sent `pins_to_carry`.
spec fn Home.has_carried_as_reported(
  self,
  before: Home,
  ended: Visit,
  finished: Report,
  now: Moment,
) -> Bool {
  @has_carried_over(ended)
    and @has_labeled_pins(finished.day)
    and @pins().size <= ended.pins.size
    and finished.carried_ids == (@visit?.pins else [])
    and if before.date_at(now) returns today {
      finished.carried_ids == pins_to_carry(before.chores, ended, today)
    }
}

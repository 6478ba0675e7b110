// A visit that's under way.
part of home

// Each visit leaves a report for good, so without a limit one account could fill the server.
const max_visits_a_day = 5

pub fn Home.start(edit self, visit_id: Str, meant: DayMeant?, now: Moment) {
  claim identical(self, Home { ..old self, visit: @visit })
  claim if succeeds and rules.can_be_planned(old self) { rules.can_be_planned(self) }
  claim if succeeds { rules.start_is_held(old self, self) }

  visit = @visit_with_id(visit_id)
  today = @date_at(now)
  day = if meant is some(:booked(named)) { named } else { today }
  if visit.work is some(work) {
    if meant is none or day == work.day { return }
    fail calls.invalid("This visit is under way for another day. To change that, undo its start.")
  }

  if meant is none and today > visit.booking.day {
    fail calls.invalid("This visit's day has passed, so say which day it's for.")
      .with_code("day_needed")
  }

  if meant is some(:booked(_)) and (day != visit.booking.day or day > today) {
    fail calls.invalid("This visit's day has changed. Check it, and start again.")
  }

  // This is refused now and not at the end, when it would cost the cleaner their ticks.
  if @latest_visit_days.get(max_visits_a_day - 1) is some(oldest) and oldest >= day {
    fail calls.invalid(
      "A home can have up to {max_visits_a_day} visits in a day. Keep this one for another day."
    )
  }

  fixed = FixedPlan(plan.line_up(@chores, visit.aside_ids), visit.pins, visit.booking.minutes)
  proof if rules.can_be_planned(self) { pins_are_honored(self, visit) }
  proof if rules.can_be_planned(self) { basics_are_honored(self, visit) }
  prove rules.minutes_left(fixed.chores, @chores) <= visit.booking.minutes
  prove if rules.can_be_planned(self) { fixed.chores.all_distinct(it => it.id) }
  prove if rules.can_be_planned(self) { rules.ids_differ(fixed.chores) }
  prove if rules.can_be_planned(self) { visit.pins.all(pin => rules.has_id(fixed.chores, pin)) }
  @visit = Visit { ..visit, work: Work { day, plan: fixed } }
  prove if rules.can_be_planned(old self) { rules.fixed_plan_is_sound(self) }
}

pub fn Home.undo_start(edit self, visit_id: Str) {
  claim identical(self, Home { ..old self, visit: @visit })
  claim if succeeds and rules.can_be_planned(old self) { rules.can_be_planned(self) }

  visit = @visit_with_id(visit_id)
  if not visit.done_ids().is_empty() {
    fail calls.invalid("Some chores are ticked. Untick them first, or finish the visit.")
  }

  @visit = Visit { ..visit, work: none }
  @keep_only_basics_aside()
}

pub fn Home.tick(edit self, visit_id: Str, chore_id: Str, is_done: Bool) {
  claim identical(self, Home { ..old self, visit: @visit })
  claim if succeeds and rules.can_be_planned(old self) { rules.can_be_planned(self) }
  claim if succeeds {
    old @visit is some(was)
      and @visit is some(new)
      and identical(new, Visit { ..was, work: new.work })
      and every id: Text {
        new.is_ticked(id) == if id == chore_id { is_done } else { was.is_ticked(id) }
      }
  }

  visit = @visit_with_id(visit_id)
  var work = work_of(visit)
  work.done_ids.retain(id => id != chore_id)
  if is_done { work.done_ids.push(@chore(chore_id).id) }
  @visit = Visit { ..visit, work }
}

fn work_of(visit: Visit) -> Work { visit.work else fail calls.invalid("Start the visit first.") }

// Records what was done, and books the next visit if this one repeats, with the pins it skipped.
pub fn Home.finish(edit self, visit_id: Str, note: Note, next_id: Str, now: Moment) -> Report {
  claim @chores.size == (old @chores).size
  claim every i, chore in old @chores {
    (old @visit is some(ended) and ended.is_ticked(chore.id)) or identical(@chores[i], chore)
  }

  claim if succeeds {
    old @visit is some(ended) and ended.work is some(done) and every i, chore in old @chores {
      if done.done_ids.has(chore.id) { identical(@chores[i], chore.done_on(done.day)) }
    }
  }

  claim identical(self, Home {
    ..old self,
    chores: @chores,
    visit: @visit,
    latest_visit_days: @latest_visit_days,
  })

  claim if succeeds { old @visit is some(ended) and ended.id == visit_id }
  claim if succeeds {
    old @visit is some(ended)
      and ended.work is some(done)
      and result.visit_id == visit_id
      and result.is_true_to(old @chores, ended, done)
  }

  claim if succeeds and @visit is some(next) {
    next.id != visit_id and next.aside_ids.is_empty() and next.work is none
  }

  claim if succeeds {
    old @visit is some(ended) and @has_carried_over(ended) and @has_labeled_pins(result.day)
  }

  claim if succeeds { @pins().size <= (old self).pins().size }
  claim if succeeds { result.carried_ids == (@visit?.pins else []) }

  // That's what the Finish dialog was told.
  claim if succeeds {
    old @visit is some(ended)
      and if (old self).date_at(now) returns day {
        result.carried_ids == pins_to_carry(old @chores, ended, day)
      }
  }

  // The marks are drawn on skipped lines, so each pin that wasn't ticked needs one.
  claim if succeeds and rules.can_be_planned(old self) {
    old @visit is some(ended) and every pin in ended.pins {
      ended.is_ticked(pin) or result.skipped.any(it => it.chore_id == pin and it.was_pinned)
    }
  }

  claim if succeeds and rules.can_be_planned(old self) {
    every id in result.carried_ids { result.skipped.any(it => it.chore_id == id) }
  }

  // No pin keeps a visit from being finished.
  claim succeeds == (old @visit is some(ended) and ended.id == visit_id and ended.work is not none)
  claim if succeeds and @visit is some(next) { next.booking.day > result.day }
  claim if succeeds { rules.starts_as_booked(self) }
  claim if succeeds and rules.can_be_planned(old self) { rules.can_be_planned(self) }

  if next_id == visit_id { panic("each visit has an id of its own") }
  visit = @visit_with_id(visit_id)
  work = work_of(visit)
  finished = Report(@chores, visit, work, note)
  proof if rules.can_be_planned(self) { pins_are_honored(self, visit) }
  prove if rules.can_be_planned(self) {
    every pin in visit.pins {
      visit.is_ticked(pin) or finished.skipped.any(it => it.chore_id == pin)
    }
  }

  today = @date_at(now)
  pins = pins_to_carry(@chores, visit, today)
  @latest_visit_days.insert(0, work.day)
  @latest_visit_days.truncate(max_visits_a_day)
  @chores = @chores.map(it => if work.done_ids.has(it.id) { it.done_on(work.day) } else { it })
  prove differ_only_in_dates(old @chores, @chores)
  prove @load_of(visit).all_basics == (old self).load_of(visit).all_basics
  carried = pins.map(chore_id => CarriedPin { chore_id, skipped_on: work.day })
  @visit = visit.booking.next(work.day, today).map(booking => {
    Visit { id: next_id, booking, starts_at: @start_of(booking), pins, carried }
  })

  prove if rules.chore_ids_differ(old self) { rules.chore_ids_differ(self) }
  prove if rules.pins_are_on_chores(old self) { rules.pins_are_on_chores(self) }
  prove if rules.basics_fit(old self) { rules.basics_fit(self) }
  prove if rules.no_basic_is_pinned(old self) { rules.no_basic_is_pinned(self) }
  proof if @visit is some(next) { carried_pins_fill(self, old @chores, visit, next) }
  Report { ..finished, carried_ids: pins }
}

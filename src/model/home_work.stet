// A visit that's under way.
part of home

// Each visit leaves a report for good, so without a limit one account could fill the server.
const max_visits_a_day = 5

pub fn Home.start(edit self, visit_id: Str, meant: DayMeant?, now: Moment) {
  claim identical(self, Home { ..old self, visit: @visit })
  claim if succeeds and rules.can_be_planned(old self) { rules.can_be_planned(self) }
  claim if succeeds { rules.start_is_held(old self, self) }

  visit = @visit_with_id(visit_id)
  today = @date_at(now)
  day = if meant is some(:booked(named)) { named } else { today }
  if visit.work is some(work) {
    if meant is none or day == work.day { return }
    fail calls.invalid("This visit is under way for another day. To change that, undo its start.")
  }

  if meant is none and today > visit.booking.day {
    fail calls.invalid("This visit's day has passed, so say which day it's for.")
      .with_code("day_needed")
  }

  if meant is some(:booked(_)) and (day != visit.booking.day or day > today) {
    fail calls.invalid("This visit's day has changed. Check it, and start again.")
  }

  // This is refused now and not at the end, when it would cost the cleaner their ticks.
  if @latest_visit_days.get(max_visits_a_day - 1) is some(oldest) and oldest >= day {
    fail calls.invalid(
      "A home can have up to {max_visits_a_day} visits in a day. Keep this one for another day."
    )
  }

  fixed = FixedPlan(plan.line_up(@chores, visit.aside_ids), visit.pins, visit.booking.minutes)
  proof if rules.can_be_planned(self) { pins_are_honored(self, visit) }
  proof if rules.can_be_planned(self) { basics_are_honored(self, visit) }
  prove rules.minutes_left(fixed.chores, @chores) <= visit.booking.minutes
  prove if rules.can_be_planned(self) { fixed.chores.all_distinct(it => it.id) }
  prove if rules.can_be_planned(self) { rules.ids_differ(fixed.chores) }
  prove if rules.can_be_planned(self) { visit.pins.all(pin => rules.has_id(fixed.chores, pin)) }
  @visit = Visit { ..visit, work: Work { day, plan: fixed } }
  prove if rules.can_be_planned(old self) { rules.fixed_plan_is_sound(self) }
}

pub fn Home.undo_start(edit self, visit_id: Str) {
  claim identical(self, Home { ..old self, visit: @visit })
  claim if succeeds and rules.can_be_planned(old self) { rules.can_be_planned(self) }

  visit = @visit_with_id(visit_id)
  if not visit.done_ids().is_empty() {
    fail calls.invalid("Some chores are ticked. Untick them first, or finish the visit.")
  }

  @visit = Visit { ..visit, work: none }
  @keep_only_basics_aside()
}

pub fn Home.tick(edit self, visit_id: Str, chore_id: Str, is_done: Bool) {
  claim identical(self, Home { ..old self, visit: @visit })
  claim if succeeds and rules.can_be_planned(old self) { rules.can_be_planned(self) }
  claim if succeeds {
    old @visit is some(was)
      and @visit is some(new)
      and identical(new, Visit { ..was, work: new.work })
      and every id: Text {
        new.is_ticked(id) == if id == chore_id { is_done } else { was.is_ticked(id) }
      }
  }

  visit = @visit_with_id(visit_id)
  var work = work_of(visit)
  work.done_ids.retain(id => id != chore_id)
  if is_done { work.done_ids.push(@chore(chore_id).id) }
  @visit = Visit { ..visit, work }
}

fn work_of(visit: Visit) -> Work { visit.work else fail calls.invalid("Start the visit first.") }

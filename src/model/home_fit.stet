// Whether a home's pins and basics fit in its visit. This goes by the chores as they now are, even
// once the visit is under way, since its start may be undone.
part of home

fn Home.pinned_minutes(self, visit: Visit) -> Int { @minutes_where(it => visit.pins.has(it.id)) }

fn Home.all_basic_minutes(self) -> Int { @minutes_where(it => it.details.is_basic) }

fn Home.kept_basic_minutes(self, visit: Visit) -> Int {
  @minutes_where(it => it.details.is_basic and not visit.aside_ids.has(it.id))
}

fn Home.minutes_where(self, counts: fn(Chore) -> Bool) -> Int {
  @chores.sum(it => if counts(it) { Int(it.details.minutes) } else { 0 })
}

// The shortest that the visit could be. The one after it has all of the basics back.
fn Home.minutes_needed(self, visit: Visit) -> Int {
  max(@pinned_minutes(visit) + @kept_basic_minutes(visit), @all_basic_minutes())
}

// Refuses a change that has left the visit too short. `before` is the home without that change.
fn Home.check_fit(self, before: Home, now: Moment, field: Str? = none) {
  claim succeeds == (rules.pins_fit(self) and rules.basics_fit(self))

  visit = @visit else return
  if @minutes_needed(visit) > visit.booking.minutes {
    fail calls.invalid(@why_too_short(visit, before, now), field)
  }
}

fn Home.why_too_short(self, visit: Visit, before: Home, now: Moment) -> Text {
  proved require identical(@visit, some(visit))

  claim if result.ends_with("aside first.") { @fits_if_set_aside_first(visit, before, now) }

  (needed, booked) = (@minutes_needed(visit), visit.booking.minutes)
  (all, kept) = (@all_basic_minutes(), @kept_basic_minutes(visit))
  need = "would need {needed} minutes, in a visit of {booked}."
  if needed == all {
    if kept == all { return "The basics {need}" }
    return "The basics {need} That counts any set aside, since the next visit has them back."
  }

  what = if kept == 0 { "The pinned chores" } else { "The pinned chores and the basics" }
  if before.are_pins_locked(now) or all > booked { return "{what} {need}" }
  aside_helps = @pinned_minutes(visit) + @minutes_brought_in(visit, before) <= booked
  "{what} {need} Unpin a chore{if aside_helps { " or set a basic aside" } else { "" }} first."
}

// A basic that a change adds, marks or puts back is in the visit, whatever was set aside first.
fn Home.minutes_brought_in(self, visit: Visit, before: Home) -> Int {
  was_aside = before.visit?.aside_ids else []
  @minutes_where(it => {
    it.details.is_basic
      and not visit.aside_ids.has(it.id)
      and (was_aside.has(it.id) or not rules.is_basic(before.chores, it.id))
  })
}

// The pins were open before the change, and it would fit had the planned basics been set aside
// then.
spec fn Home.fits_if_set_aside_first(self, visit: Visit, before: Home, now: Moment) -> Bool {
  was_aside = before.visit?.aside_ids else []
  not before.are_pins_locked(now) and every aside_ids: List<Text> {
    if every id: Text {
      aside_ids.has(id)
        == (visit.aside_ids.has(id)
          or (rules.is_basic(before.chores, id) and not was_aside.has(id)))
    } {
      rules.basics_fit(self)
        and rules.pins_fit(Home { ..self, visit: Visit { ..visit, aside_ids } })
    }
  }
}

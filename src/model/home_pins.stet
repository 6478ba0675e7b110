// Pinning chores for the next visit.
part of home

pub fn Home.pins(self) -> List<Text> { @visit?.pins else [] }

fn Home.are_pins_locked(self, now: Moment) -> Bool {
  @visit is some(visit) and visit.has_started(now)
}

pub spec fn Home.has_room_for(self, visit: Visit, chore: Chore) -> Bool {
  pinned = @chores.filter(it => visit.pins.has(it.id)).sum(it => it.details.minutes)
  basics = @chores
    .filter(it => it.details.is_basic and not visit.aside_ids.has(it.id))
    .sum(it => it.details.minutes)
  not chore.details.is_basic
    and visit.pins.size < 3
    and pinned + basics + chore.details.minutes <= visit.booking.minutes
}

spec fn Home.has_room_without_basics(self, visit: Visit, chore: Chore) -> Bool {
  pinned = @chores.filter(it => visit.pins.has(it.id)).sum(it => it.details.minutes)
  not chore.details.is_basic
    and visit.pins.size < 3
    and pinned + chore.details.minutes <= visit.booking.minutes
}

pub fn Home.pin_refusal(self, visit: Visit, chore: Chore) -> PinRefusal? {
  claim (result is none) == @has_room_for(visit, chore)
  claim if result is some(refusal) {
    refusal.advises_setting_aside() == @has_room_without_basics(visit, chore)
  }

  (minutes, booked) = (chore.details.minutes, visit.booking.minutes)
  if chore.details.is_basic { return :basic }
  if minutes > booked { return :longer_than_visit }
  after_basics = booked - @kept_basic_minutes(visit)
  spare = after_basics - @pinned_minutes(visit)
  aside_helps = visit.pins.size < max_pins and minutes <= booked - @pinned_minutes(visit)
  if minutes > after_basics {
    return :longer_than_basics_leave(after_basics, spare, aside_helps)
  }

  if visit.pins.size >= max_pins { return :too_many }
  if minutes <= spare { return none }
  if after_basics < booked { :too_long_with_basics(spare, aside_helps) } else { :too_long(spare) }
}

pub spec fn Home.takes_pin(self, visit_id: Str, chore_id: Str, now: Moment) -> Bool {
  visit = @visit else return false
  if visit.id != visit_id or visit.has_started(now) { return false }
  if visit.pins.has(chore_id) { return true }
  @chores.first_where(it => it.id == chore_id) is some(chore) and @has_room_for(visit, chore)
}

// Returns the names of the chores that the pin pushes out.
pub fn Home.pin(edit self, visit_id: Str, chore_id: Str, now: Moment) -> List<Text> {
  claim succeeds == (old self).takes_pin(visit_id, chore_id, now)
  claim identical(self, Home { ..old self, visit: @visit })
  claim if succeeds and rules.can_be_planned(old self) { rules.can_be_planned(self) }
  claim if succeeds {
    old @visit is some(was)
      and not was.has_started(now)
      and @visit is some(new)
      and identical(new, Visit { ..was, pins: new.pins })
      and identical(
        new.pins[..],
        if was.pins.has(chore_id) { was.pins[..] } else { was.pins + [Text(chore_id)] },
      )
      and are_names_of(result, was.displaced_by(@chores, chore_id))
  }

  var visit = @visit_open_to_pins(visit_id, now)
  cost = visit.cost_of_pin(@chores, plan.line_up(@chores, visit.aside_ids), chore_id)
  if visit.pins.has(chore_id) { return cost }
  chore = @chore(chore_id)
  if @pin_refusal(visit, chore) is some(refusal) {
    if refusal is :basic | :too_many { fail calls.invalid(refusal.reason()) }
    needed = @pinned_minutes(visit) + @kept_basic_minutes(visit) + chore.details.minutes
    fail calls.invalid("{refusal.reason()} This pin would need a visit of {needed} minutes.")
  }

  spec earlier_pins = visit.pins
  visit.pins.push(chore_id)
  proof pin_adds_its_minutes(@chores, earlier_pins, visit.pins, chore)
  @visit = visit
  prove @chores.has(chore) and chore.id == chore_id
  prove if rules.chore_ids_differ(old self) { @chores.all_distinct(it => it.id) }
  prove if rules.chore_ids_differ(old self) { rules.chore_ids_differ(self) }
  prove if rules.pins_are_on_chores(old self) { rules.pins_are_on_chores(self) }
  prove if rules.chore_ids_differ(old self) { rules.pins_fit(self) }
  cost
}

pub fn Home.unpin(edit self, visit_id: Str, chore_id: Str, now: Moment) {
  claim succeeds == (old @visit is some(was) and was.id == visit_id and not was.has_started(now))
  claim identical(self, Home { ..old self, visit: @visit })
  claim if succeeds and rules.can_be_planned(old self) { rules.can_be_planned(self) }
  claim if succeeds {
    old @visit is some(was)
      and not was.has_started(now)
      and @visit is some(new)
      and identical(new, Visit { ..was, pins: new.pins, carried: new.carried })
      and new.pins == was.pins.filter(id => id != chore_id)
      and new.carried == was.carried.filter(it => it.chore_id != chore_id)
  }

  var visit = @visit_open_to_pins(visit_id, now)
  visit.pins.retain(id => id != chore_id)
  visit.carried.retain(it => it.chore_id != chore_id)
  @visit = visit
}

fn Home.visit_open_to_pins(self, id: Str, now: Moment) -> Visit {
  visit = @visit_with_id(id)
  if visit.has_started(now) {
    fail calls.invalid("The visit has started, so its pins can't be changed.")
  }

  visit
}

// Pinning chores for the next visit.
part of home

pub fn Home.pins(self) -> List<Text> { @visit?.pins else [] }

// How many of the booked minutes the pins leave for other chores.
fn Home.unpinned_minutes(self, visit: Visit) -> Int {
  visit.booking.minutes - plan.total_minutes(plan.pinned(@chores, visit.pins))
}

pub fn Home.pins_fit(self) -> Bool { @unpinned_minutes(@visit else return true) >= 0 }

pub fn Home.pin_refusal(self, visit: Visit, minutes: Minutes) -> PinRefusal? {
  spec taken = @chores.filter(it => visit.pins.has(it.id)).sum(it => it.details.minutes)
  claim (result is none) == (visit.pins.size < 3 and taken + minutes <= visit.booking.minutes)

  if minutes > visit.booking.minutes { return :longer_than_visit }
  if visit.pins.size >= max_pins { return :too_many }
  spare = @unpinned_minutes(visit)
  if minutes > spare { :too_long(spare) } else { none }
}

// Returns the names of the chores that the pin pushes out.
pub fn Home.pin(edit self, visit_id: Str, chore_id: Str, now: Moment) -> List<Text> {
  claim identical(self, Home { ..old self, visit: @visit })
  claim if succeeds and rules.can_be_planned(old self) { rules.can_be_planned(self) }
  claim if succeeds {
    old @visit is some(was)
      and not was.has_started(now)
      and @visit is some(new)
      and identical(new, Visit { ..was, pins: new.pins })
  }

  var visit = @visit_open_to_pins(visit_id, now)
  cost = visit.cost_of_pin(most_overdue_first(@chores), chore_id)
  if visit.pins.has(chore_id) { return cost }
  chore = @chore(chore_id)
  if @pin_refusal(visit, chore.details.minutes) is some(refusal) {
    fail calls.invalid(refusal.reason())
  }

  spec earlier_pins = visit.pins
  visit.pins.push(chore_id)
  proof pin_adds_its_minutes(@chores, earlier_pins, visit.pins, chore)
  @visit = visit
  prove @chores.has(chore) and chore.id == chore_id
  prove if rules.chore_ids_differ(old self) { @chores.all_distinct(it => it.id) }
  prove if rules.chore_ids_differ(old self) { rules.chore_ids_differ(self) }
  prove if rules.pins_are_on_chores(old self) { rules.pins_are_on_chores(self) }
  prove if rules.chore_ids_differ(old self) { rules.pins_fit(self) }
  cost
}

pub fn Home.unpin(edit self, visit_id: Str, chore_id: Str, now: Moment) {
  claim identical(self, Home { ..old self, visit: @visit })
  claim if succeeds and rules.can_be_planned(old self) { rules.can_be_planned(self) }
  claim if succeeds {
    old @visit is some(was)
      and not was.has_started(now)
      and @visit is some(new)
      and identical(new, Visit { ..was, pins: new.pins })
      and new.pins == was.pins.filter(id => id != chore_id)
  }

  var visit = @visit_open_to_pins(visit_id, now)
  visit.pins.retain(id => id != chore_id)
  @visit = visit
}

fn Home.visit_open_to_pins(self, id: Str, now: Moment) -> Visit {
  visit = @visit_with_id(id)
  if visit.has_started(now) {
    fail calls.invalid("The visit has started, so its pins can't be changed.")
  }

  visit
}

proof fn pin_adds_its_minutes(chores: [Chore], before: [Text], after: [Text], chore: Chore) {
  require identical(after, before + [chore.id]), not before.has(chore.id)

  spec added = chores.filter(it => after.has(it.id)).sum(it => it.details.minutes)
    - chores.filter(it => before.has(it.id)).sum(it => it.details.minutes)
  claim if not chores.any(it => it.id == chore.id) { added == 0 }
  claim if chores.all_distinct(it => it.id) and chores.has(chore) { added == chore.details.minutes }

  if chores.size > 0 {
    pin_adds_its_minutes(chores[..chores.size - 1], before, after, chore)
  }
}

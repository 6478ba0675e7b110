// Pinning chores for the next visit.
part of home

pub fn Home.pins(self) -> List<Text> { @visit?.pins else [] }

fn Home.are_pins_locked(self, now: Moment) -> Bool {
  @visit is some(visit) and visit.has_started(now)
}

pub spec fn Home.takes_pin(self, visit_id: Str, chore_id: Str, now: Moment) -> Bool {
  visit = @visit else return false
  if visit.id != visit_id or visit.has_started(now) { return false }
  if visit.pins.has(chore_id) { return true }
  @chores.first_where(it => it.id == chore_id) is some(chore) and @has_room_for(visit, chore)
}

// Returns the names of the chores that the pin pushes out.
pub fn Home.pin(edit self, visit_id: Str, chore_id: Str, now: Moment) -> List<Text> {
  claim succeeds == (old self).takes_pin(visit_id, chore_id, now)
  claim identical(self, Home { ..old self, visit: @visit })
  claim if succeeds and rules.can_be_planned(old self) { rules.can_be_planned(self) }
  claim if succeeds {
    old @visit is some(was)
      and not was.has_started(now)
      and @visit is some(new)
      and identical(new, Visit { ..was, pins: new.pins })
      and identical(
        new.pins[..],
        if was.pins.has(chore_id) { was.pins[..] } else { was.pins + [Text(chore_id)] },
      )
      and are_names_of(result, was.displaced_by(@chores, chore_id))
  }

  var visit = @visit_open_to_pins(visit_id, now)
  cost = visit.cost_of_pin(@chores, plan.line_up(@chores, visit.aside_ids), chore_id)
  if visit.pins.has(chore_id) { return cost }
  chore = @chore(chore_id)
  @check_room_for(visit, chore)
  spec earlier_pins = visit.pins
  visit.pins.push(chore_id)
  proof pin_adds_its_minutes(@chores, earlier_pins, visit.pins, chore)
  @visit = visit
  prove @chores.has(chore) and chore.id == chore_id
  prove if rules.chore_ids_differ(old self) { @chores.all_distinct(it => it.id) }
  prove if rules.chore_ids_differ(old self) { rules.chore_ids_differ(self) }
  prove if rules.pins_are_on_chores(old self) { rules.pins_are_on_chores(self) }
  prove if rules.chore_ids_differ(old self) { rules.pins_and_basics_fit(self) }
  cost
}

pub fn Home.unpin(edit self, visit_id: Str, chore_id: Str, now: Moment) {
  claim succeeds == (old @visit is some(was) and was.id == visit_id and not was.has_started(now))
  claim identical(self, Home { ..old self, visit: @visit })
  claim if succeeds and rules.can_be_planned(old self) { rules.can_be_planned(self) }
  claim if succeeds {
    old @visit is some(was)
      and not was.has_started(now)
      and @visit is some(new)
      and identical(new, Visit { ..was, pins: new.pins, carried: new.carried })
      and new.pins == was.pins.filter(id => id != chore_id)
      and new.carried == was.carried.filter(it => it.chore_id != chore_id)
  }

  var visit = @visit_open_to_pins(visit_id, now)
  visit.pins.retain(id => id != chore_id)
  visit.carried.retain(it => it.chore_id != chore_id)
  @visit = visit
}

fn Home.visit_open_to_pins(self, id: Str, now: Moment) -> Visit {
  visit = @visit_with_id(id)
  if visit.has_started(now) {
    fail calls.invalid("The visit has started, so its pins can't be changed.")
  }

  visit
}

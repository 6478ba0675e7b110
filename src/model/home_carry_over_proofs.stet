// The lemmas for carrying pins over. Nothing here runs.
part of home

// The pins to carry are chosen before the ticked chores are dated, which changes no minutes. So
// they still fill the next visit, and the home can still be planned.
proof fn carrying_is_sound(before: Home, home: Home, ended: Visit) {
  require identical(before.visit, some(ended)), differ_only_in_dates(before.chores, home.chores)
  require if home.visit is some(next) {
    next.booking.minutes == ended.booking.minutes
      and next.aside_ids.is_empty()
      and next.work is none
      and are_skipped_pins(next.pins, ended)
      and fill_the_visit(next.pins, before.chores, ended, next.booking.minutes)
  }

  claim home.has_carried_over(ended)
  claim if rules.can_be_planned(before) { rules.can_be_planned(home) }

  prove home.load_of(ended).all_basics == before.load_of(ended).all_basics
  prove if rules.chore_ids_differ(before) { rules.chore_ids_differ(home) }
  prove if rules.pins_are_on_chores(before) { rules.pins_are_on_chores(home) }
  prove if rules.all_basics_fit(before) { rules.all_basics_fit(home) }
  prove if rules.no_basic_is_pinned(before) { rules.no_basic_is_pinned(home) }

  if home.visit is some(next) { carried_pins_fill(home, before.chores, ended, next) }
}

proof fn carried_pins_fill(home: Home, undated: [Chore], ended: Visit, next: Visit) {
  require identical(home.visit, some(next)), next.aside_ids.is_empty()
  require differ_only_in_dates(undated, home.chores), are_skipped_pins(next.pins, ended)
  require fill_the_visit(next.pins, undated, ended, next.booking.minutes)

  claim home.has_carried_over(ended)
  claim if rules.all_basics_fit(home) { rules.pins_and_basics_fit(home) }

  same_minutes(undated, home.chores, next.pins)
  prove every chore in home.chores {
    if rules.chore_ids_differ(home)
        and not next.pins.has(chore.id)
        and minutes_with_basics(undated, next.pins + [chore.id]) > next.booking.minutes {
      not home.has_room_for(next, chore)
    }
  } by {
    same_minutes(undated, home.chores, next.pins + [chore.id])
    if not next.pins.has(chore.id) {
      pin_adds_its_minutes(home.chores, next.pins, next.pins + [chore.id], chore)
    }
  }
}

spec fn differ_only_in_dates(before: [Chore], after: [Chore]) -> Bool {
  before.size == after.size and every i, chore in before {
    after[i].id == chore.id
      and after[i].details.minutes == chore.details.minutes
      and after[i].details.is_basic == chore.details.is_basic
  }
}

proof fn same_minutes(undated: [Chore], chores: [Chore], pins: [Text]) {
  require differ_only_in_dates(undated, chores)

  claim minutes_with_basics(undated, pins) == minutes_with_basics(chores, pins)

  if chores.size > 0 {
    same_minutes(undated[..chores.size - 1], chores[..chores.size - 1], pins)
  }
}

// What follows from a home's pins fitting in its visit. Nothing here runs.
part of home

// In any home that can be saved, a client gets every chore that they pinned, and no chore is
// planned twice.
pub proof fn pins_are_honored(home: Home, visit: Visit) {
  require rules.can_be_planned(home), identical(home.visit, some(visit))

  spec planned = visit.planned(most_overdue_first(home.chores))
  claim every pin in visit.pins { plan.includes(planned, pin) }
  claim planned.all_distinct(it => it.id)

  queue = most_overdue_first(home.chores)
  prove queue.all_distinct(it => it.id)
  plan.pins_that_fit_are_taken(queue, visit.pins, visit.booking.minutes)

  prove every chore in home.chores {
    if visit.pins.has(chore.id) { plan.includes(planned, chore.id) }
  }
}

proof fn pin_adds_its_minutes(chores: [Chore], before: [Text], after: [Text], chore: Chore) {
  require identical(after, before + [chore.id]), not before.has(chore.id)

  spec added = chores.filter(it => after.has(it.id)).sum(it => it.details.minutes)
    - chores.filter(it => before.has(it.id)).sum(it => it.details.minutes)
  claim if not chores.any(it => it.id == chore.id) { added == 0 }
  claim if chores.all_distinct(it => it.id) and chores.has(chore) { added == chore.details.minutes }

  if chores.size > 0 {
    pin_adds_its_minutes(chores[..chores.size - 1], before, after, chore)
  }
}

// What follows from a home's pins fitting in its visit. Nothing here runs.
part of home

// In any home that can be saved, a client gets every chore that they pinned, and no chore is
// planned twice.
pub proof fn pins_are_honored(home: Home, visit: Visit) {
  require rules.can_be_planned(home), identical(home.visit, some(visit))

  spec planned = visit.planned(home.chores)
  claim every pin in visit.pins { plan.includes(planned, pin) }
  claim planned.all_distinct(it => it.id)

  queue = plan.line_up(home.chores, visit.aside_ids)
  prove queue.all_distinct(it => it.id)
  if visit.work is some(work) {
    prove work.plan.chores.all_distinct(it => it.id)
    return
  }

  plan.pins_that_fit_are_taken(queue, visit.pins, visit.booking.minutes)

  prove every chore in home.chores {
    if visit.pins.has(chore.id) { plan.includes(planned, chore.id) }
  }
}

// Nor does its plan run over the booked minutes, before Start or after.
pub proof fn plan_fits(home: Home, visit: Visit) {
  require rules.can_be_planned(home), identical(home.visit, some(visit))

  claim plan.total_minutes(visit.chores_to_do(home.chores)) <= visit.booking.minutes

  if visit.work is some(work) { same_minutes_left(work.plan.chores, home.chores) }
}

// Pressing Start doesn't itself change the plan.
pub proof fn start_keeps_the_plan(
  chores: [Chore],
  aside_ids: [Text],
  pins: [Text],
  booked: Minutes,
) {
  spec queue = plan.line_up(chores, aside_ids)
  spec before = plan.visit_with(queue, pins, booked)
  spec after = FixedPlan(queue, pins, booked).remaining(chores)
  claim after.size == before.size and every i, chore in before {
    after[i].id == chore.id and after[i].details.minutes == chore.details.minutes
  }

  fixed = FixedPlan(queue, pins, booked)
  prove every chore in fixed.chores { plan.includes(chores, chore.id) }
  prove identical(fixed.chores.filter(it => plan.includes(chores, it.id)), fixed.chores)
}

proof fn same_minutes_left(planned: [Chore], chores: [Chore]) {
  claim planned.sum(it => if plan.includes(chores, it.id) { Int(it.details.minutes) } else { 0 })
    == rules.minutes_left(planned, chores)

  if planned.size > 0 { same_minutes_left(planned[..planned.size - 1], chores) }
}

proof fn pin_adds_its_minutes(chores: [Chore], before: [Text], after: [Text], chore: Chore) {
  require identical(after, before + [chore.id]), not before.has(chore.id)

  spec added = chores.filter(it => after.has(it.id)).sum(it => it.details.minutes)
    - chores.filter(it => before.has(it.id)).sum(it => it.details.minutes)
  claim if not chores.any(it => it.id == chore.id) { added == 0 }
  claim if chores.all_distinct(it => it.id) and chores.has(chore) { added == chore.details.minutes }

  if chores.size > 0 {
    pin_adds_its_minutes(chores[..chores.size - 1], before, after, chore)
  }
}

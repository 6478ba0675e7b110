// What's true of the plan in any home that can be saved. Nothing here runs.
part of home

// A client gets every chore that they pinned, and no chore is planned twice.
pub proof fn pins_are_honored(home: Home, visit: Visit) {
  require rules.can_be_planned(home), identical(home.visit, some(visit))

  spec planned = visit.planned(home.chores)
  claim every pin in visit.pins { plan.includes(planned, pin) }
  claim planned.all_distinct(it => it.id)

  queue = plan.basics_first(home.chores, visit.aside_ids)
  prove queue.all_distinct(it => it.id)
  if visit.work is some(work) {
    prove work.plan.chores.all_distinct(it => it.id)
    return
  }

  pins_and_basics_lead(home, visit)

  prove every chore in home.chores {
    if visit.pins.has(chore.id) { plan.includes(planned, chore.id) }
  }
}

// Until Start, a basic is in the plan just if it hasn't been set aside. So no pin pushes one out.
pub proof fn basics_are_honored(home: Home, visit: Visit) {
  require rules.can_be_planned(home), identical(home.visit, some(visit)), visit.work is none

  spec planned = visit.planned(home.chores)
  claim every chore in home.chores {
    if chore.details.is_basic and not visit.aside_ids.has(chore.id) { planned.has(chore) }
  }

  claim every chore in planned { not visit.aside_ids.has(chore.id) }

  pins_and_basics_lead(home, visit)
  prove home.chores.all_distinct(it => it.id)
  prove every chore in home.chores {
    if visit.aside_ids.has(chore.id) { chore.details.is_basic }
  }

  prove every chore in planned { plan.basics_first(home.chores, visit.aside_ids).has(chore) }
}

// The pins come first, and the basics follow in the order that they were added.
pub proof fn pins_and_basics_lead(home: Home, visit: Visit) {
  require rules.can_be_planned(home), identical(home.visit, some(visit)), visit.work is none

  spec planned = visit.planned(home.chores)
  spec lead = most_overdue_first(home.chores).filter(it => visit.pins.has(it.id))
    + home.chores.filter(it => it.details.is_basic and not visit.aside_ids.has(it.id))
  claim planned.size >= lead.size and identical(planned[..lead.size], lead)

  pinned = home.chores.filter(it => visit.pins.has(it.id))
  permutation_filter(most_overdue_first(home.chores), home.chores, it => visit.pins.has(it.id))
  prove plan.total_minutes(most_overdue_first(home.chores).filter(it => visit.pins.has(it.id)))
    == plan.total_minutes(pinned)
  prove plan.total_minutes(pinned) == home.load_of(visit).pinned
  prove plan.total_minutes(
    home.chores.filter(it => it.details.is_basic and not visit.aside_ids.has(it.id))
  ) == home.load_of(visit).kept_basics
  plan.pins_and_basics_are_taken(home.chores, visit.aside_ids, visit.pins, visit.booking.minutes)
}

// No plan runs over the booked minutes, before Start or after.
pub proof fn plan_fits(home: Home, visit: Visit) {
  require rules.can_be_planned(home), identical(home.visit, some(visit))

  claim plan.total_minutes(visit.chores_to_do(home.chores)) <= visit.booking.minutes

  if visit.work is some(work) { same_minutes_left(work.plan.chores, home.chores) }
}

// Pressing Start doesn't itself change the plan.
pub proof fn start_keeps_the_plan(
  chores: [Chore],
  aside_ids: [Text],
  pins: [Text],
  booked: Minutes,
) {
  spec queue = plan.line_up(chores, aside_ids)
  spec before = plan.visit_with(queue, pins, booked)
  spec after = FixedPlan(queue, pins, booked).remaining(chores)
  claim after.size == before.size and every i, chore in before {
    after[i].id == chore.id and after[i].details.minutes == chore.details.minutes
  }

  fixed = FixedPlan(queue, pins, booked)
  prove every chore in fixed.chores { plan.includes(chores, chore.id) }
  prove identical(fixed.chores.filter(it => plan.includes(chores, it.id)), fixed.chores)
}

// ## Lemmas about minutes

proof fn fewer_minutes_left(planned: [Chore], before: [Chore], after: [Chore]) {
  require every chore in after { before.has(chore) }

  claim rules.minutes_left(planned, after) <= rules.minutes_left(planned, before)

  if planned.size > 0 {
    fewer_minutes_left(planned[..planned.size - 1], before, after)
  }
}

proof fn same_minutes_left(planned: [Chore], chores: [Chore]) {
  claim planned.sum(it => if plan.includes(chores, it.id) { Int(it.details.minutes) } else { 0 })
    == rules.minutes_left(planned, chores)

  if planned.size > 0 { same_minutes_left(planned[..planned.size - 1], chores) }
}

proof fn pin_adds_its_minutes(chores: [Chore], before: [Text], after: [Text], chore: Chore) {
  require identical(after, before + [chore.id]), not before.has(chore.id)

  spec added = chores.filter(it => after.has(it.id)).sum(it => it.details.minutes)
    - chores.filter(it => before.has(it.id)).sum(it => it.details.minutes)
  claim if not chores.any(it => it.id == chore.id) { added == 0 }
  claim if chores.all_distinct(it => it.id) and chores.has(chore) { added == chore.details.minutes }

  if chores.size > 0 {
    pin_adds_its_minutes(chores[..chores.size - 1], before, after, chore)
  }
}

// What a client can rely on in a plan, worded without the planner's steps. Nothing here runs.
part of plan

// No chore goes ahead of a more urgent one, or takes time that a more urgent one could have used.
pub proof fn most_urgent_go_first(
  chores: [Chore],
  aside_ids: [Text],
  pins: [Text],
  booked: Minutes,
  day: Date,
) {
  spec visit = visit_with(basics_first(chores, aside_ids), pins, booked)
  claim is_by_urgency(visit, pins, day)
  claim every chore in chores {
    visit.has(chore)
      or (chore.details.is_basic and aside_ids.has(chore.id))
      or minutes_ahead_of(chore, visit, pins, day) + chore.details.minutes > booked
  }

  queue = basics_first(chores, aside_ids)
  lined_up_by_urgency(chores, aside_ids, day)
  line = pins_first(queue, pins)
  unpinned_stay_in_order(queue, pins, day)
  taken_in_order(line, pins, booked, day)
  prove every chore in line {
    visit.has(chore) or minutes_ahead_of(chore, visit, pins, day) + chore.details.minutes > booked
  } by {
    passed_over_for_lack_of_time(line, pins, booked, day, chore)
  }
}

spec fn is_as_urgent(chore: Chore, other: Chore, pins: [Text], day: Date) -> Bool {
  if pins.has(chore.id) or pins.has(other.id) { return pins.has(chore.id) }
  if chore.details.is_basic or other.details.is_basic { return chore.details.is_basic }
  chore.days_overdue(day) >= other.days_overdue(day)
}

spec fn is_by_urgency(line: [Chore], pins: [Text], day: Date) -> Bool {
  every j in 0..line.size {
    every i in 0..j { is_as_urgent(line[i], line[j], pins, day) }
  }
}

spec fn minutes_ahead_of(chore: Chore, visit: [Chore], pins: [Text], day: Date) -> Int {
  visit.sum(it => if is_as_urgent(it, chore, pins, day) { Int(it.details.minutes) } else { 0 })
}

// A chore that would be done if there were no pins is either still in the visit, or shown beside a
// pin. And no pin is blamed for a chore that's in the visit.
pub proof fn pins_answer_for_all(queue: [Chore], pins: [Text], booked: Minutes, chore_id: Text) {
  spec is_planned = includes(visit_with(queue, pins, booked), chore_id)
  spec is_shown = any pin in pins { includes(blamed_on(queue, pins, booked, pin), chore_id) }
  claim if includes(visit_with(queue, [], booked), chore_id) { is_planned or is_shown }
  claim not (is_planned and is_shown)

  if includes(visit_with(queue, [], booked), chore_id) and not is_planned {
    an_earlier_pin_answers(queue, pins, booked, chore_id, pins.size)
  }
}

// No chore is shown beside two pins.
pub proof fn only_one_pin_answers(
  queue: [Chore],
  pins: [Text],
  booked: Minutes,
  chore_id: Text,
  pin: Text,
  other: Text,
) {
  claim if pin != other and includes(blamed_on(queue, pins, booked, pin), chore_id) {
    not includes(blamed_on(queue, pins, booked, other), chore_id)
  }

  if pins.find_where(id => id == pin) is some(at) { stays_out(queue, pins, booked, chore_id, at) }
  if pins.find_where(id => id == other) is some(at) { stays_out(queue, pins, booked, chore_id, at) }
}

// ## Lemmas

// If they fit, a plan begins with the pinned chores, and goes on with the basics that aren't aside.
pub proof fn pins_and_basics_are_taken(
  chores: [Chore],
  aside_ids: [Text],
  pins: [Text],
  booked: Int,
) {
  spec wanted = most_overdue_first(chores).filter(it => pins.has(it.id))
  spec basics = chores.filter(it => it.details.is_basic and not aside_ids.has(it.id))

  require every chore in chores { not (chore.details.is_basic and pins.has(chore.id)) }
  require wanted.sum(it => it.details.minutes) + basics.sum(it => it.details.minutes) <= booked

  spec visit = visit_with(basics_first(chores, aside_ids), pins, booked)
  spec count = wanted.size + basics.size
  claim visit.size >= count and identical(visit[..count], wanted + basics)

  queue = basics_first(chores, aside_ids)
  others = most_overdue_first(chores).filter(it => not it.details.is_basic)
  rest = others.filter(it => not pins.has(it.id))
  prove every chore in most_overdue_first(chores) { chores.has(chore) }
  pinned_are_among_others(most_overdue_first(chores), pins)
  prove basics.filter(it => pins.has(it.id)).is_empty()
  prove identical(basics.filter(it => not pins.has(it.id)), basics)
  filter_join(basics, others, it => pins.has(it.id))
  filter_join(basics, others, it => not pins.has(it.id))
  prove identical(queue.filter(it => pins.has(it.id)), wanted)
  prove identical(queue.filter(it => not pins.has(it.id)), basics + rest)
  prove identical(pins_first(queue, pins), (wanted + basics) + rest)
  all_are_taken(wanted + basics, booked)
  taken_from_both(wanted + basics, rest, booked)
}

proof fn pinned_are_among_others(chores: [Chore], pins: [Text]) {
  require every chore in chores { not (chore.details.is_basic and pins.has(chore.id)) }

  claim identical(
    chores.filter(it => not it.details.is_basic).filter(it => pins.has(it.id)),
    chores.filter(it => pins.has(it.id)),
  )

  if chores.size > 0 { pinned_are_among_others(chores[..chores.size - 1], pins) }
}

proof fn all_are_taken(line: [Chore], booked: Int) {
  require line.sum(it => it.details.minutes) <= booked

  claim identical(taken_in_turn(line, booked), line)

  if line.size > 0 { all_are_taken(line[..line.size - 1], booked) }
}

proof fn stays_out(queue: [Chore], pins: [Text], booked: Int, chore_id: Text, count: Size) {
  require count <= pins.size

  claim includes(out_since(queue, pins, booked, count), chore_id)
    == (includes(visit_with(queue, pins[..count], booked), chore_id)
      and every later in count + 1..=pins.size {
        not includes(visit_with(queue, pins[..later], booked), chore_id)
      })

  if pins.size > count {
    earlier = pins[..pins.size - 1]
    stays_out(queue, earlier, booked, chore_id, count)

    prove includes(out_since(queue, pins, booked, count), chore_id)
      == (includes(out_since(queue, earlier, booked, count), chore_id)
        and not includes(visit_with(queue, pins[..pins.size], booked), chore_id))
  }
}

// Goes back to the last plan that had the chore.
proof fn an_earlier_pin_answers(
  queue: [Chore],
  pins: [Text],
  booked: Int,
  chore_id: Text,
  count: Size,
) {
  decreases count
  require count <= pins.size, includes(visit_with(queue, [], booked), chore_id)
  require every later in count..=pins.size {
    not includes(visit_with(queue, pins[..later], booked), chore_id)
  }

  claim any pin in pins { includes(blamed_on(queue, pins, booked, pin), chore_id) }

  prove not includes(visit_with(queue, pins[..count], booked), chore_id)

  at = count - 1
  if includes(visit_with(queue, pins[..at], booked), chore_id) {
    if pins[..at].has(pins[at]) { same_pins_same_line(queue, pins[..at], pins[..count]) }
    stays_out(queue, pins, booked, chore_id, at)
  } else {
    an_earlier_pin_answers(queue, pins, booked, chore_id, at)
  }
}

proof fn same_pins_same_line(queue: [Chore], pins: [Text], others: [Text]) {
  require every chore in queue { pins.has(chore.id) == others.has(chore.id) }

  claim identical(pins_first(queue, pins), pins_first(queue, others))
}

proof fn lined_up_by_urgency(chores: [Chore], aside_ids: [Text], day: Date) {
  claim is_by_urgency(basics_first(chores, aside_ids), [], day)

  basics = chores.filter(it => it.details.is_basic and not aside_ids.has(it.id))
  others = most_overdue_first(chores).filter(it => not it.details.is_basic)
  others_stay_in_order(most_overdue_first(chores), day)
  prove every i in 0..basics.size { basics[i].details.is_basic }
  prove every i in 0..others.size { not others[i].details.is_basic }
}

proof fn others_stay_in_order(chores: [Chore], day: Date) {
  require every j in 0..chores.size {
    every i in 0..j { chores[i].days_overdue(day) >= chores[j].days_overdue(day) }
  }

  claim is_by_urgency(chores.filter(it => not it.details.is_basic), [], day)

  if chores.size > 0 { others_stay_in_order(chores[..chores.size - 1], day) }
}

proof fn unpinned_stay_in_order(queue: [Chore], pins: [Text], day: Date) {
  require is_by_urgency(queue, [], day)

  claim is_by_urgency(queue.filter(it => not pins.has(it.id)), pins, day)

  if queue.size > 0 { unpinned_stay_in_order(queue[..queue.size - 1], pins, day) }
}

proof fn taken_in_order(line: [Chore], pins: [Text], booked: Int, day: Date) {
  require is_by_urgency(line, pins, day)

  claim is_by_urgency(taken_in_turn(line, booked), pins, day)

  if line.size > 0 { taken_in_order(line[..line.size - 1], pins, booked, day) }
}

proof fn passed_over_for_lack_of_time(
  line: [Chore],
  pins: [Text],
  booked: Int,
  day: Date,
  chore: Chore,
) {
  require is_by_urgency(line, pins, day), line.has(chore)

  spec visit = taken_in_turn(line, booked)
  claim visit.has(chore)
    or minutes_ahead_of(chore, visit, pins, day) + chore.details.minutes > booked

  earlier = line[..line.size - 1]
  if earlier.has(chore) {
    passed_over_for_lack_of_time(earlier, pins, booked, day, chore)
  } else {
    ahead = taken_in_turn(earlier, booked)
    prove every it in ahead { is_as_urgent(it, chore, pins, day) }
  }
}

proof fn taken_from_both(front: [Chore], back: [Chore], booked: Int) {
  spec first = taken_in_turn(front, booked)
  claim identical(
    taken_in_turn(front + back, booked),
    first + taken_in_turn(back, booked - first.sum(it => it.details.minutes)),
  )

  if back.size > 0 { taken_from_both(front, back[..back.size - 1], booked) }
}

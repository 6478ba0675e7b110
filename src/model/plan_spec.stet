// What the planner has to work out. Nothing here runs, or calls the code that it judges.
part of plan

pub spec fn visit_with(queue: [Chore], pins: [Text], booked: Int) -> [Chore] {
  claim every chore in result { queue.has(chore) }
  claim if queue.all_distinct(it => it.id) { result.all_distinct(it => it.id) }

  taken_in_turn(pins_first(queue, pins), booked)
}

pub spec fn basics_first(chores: [Chore], aside_ids: [Text]) -> [Chore] {
  claim every chore in result {
    chores.has(chore) and not (chore.details.is_basic and aside_ids.has(chore.id))
  }

  claim every chore in chores {
    result.has(chore) or (chore.details.is_basic and aside_ids.has(chore.id))
  }

  claim if chores.all_distinct(it => it.id) { result.all_distinct(it => it.id) }

  basics = chores.filter(it => it.details.is_basic and not aside_ids.has(it.id))
  basics + most_overdue_first(chores).filter(it => not it.details.is_basic)
}

spec fn pins_first(queue: [Chore], pins: [Text]) -> [Chore] {
  claim is_permutation(result, queue)

  queue.filter(it => pins.has(it.id)) + queue.filter(it => not pins.has(it.id))
}

// A chore is taken just if it fits beside those that were taken before it.
spec fn taken_in_turn(line: [Chore], booked: Int) -> [Chore] {
  claim every chore in result { line.has(chore) }
  claim if line.all_distinct(it => it.id) { result.all_distinct(it => it.id) }

  last = line.last() else return []
  ahead = taken_in_turn(line[..line.size - 1], booked)
  if ahead.sum(it => it.details.minutes) + last.details.minutes <= booked {
    ahead + [last]
  } else {
    ahead
  }
}

pub spec fn includes(visit: [Chore], chore_id: Str) -> Bool {
  any chore in visit { chore.id == chore_id }
}

pub spec fn lost(before: [Chore], after: [Chore]) -> [Chore] {
  before.filter(it => not includes(after, it.id))
}

// What left the visit when this pin was added, and that no later pin brought back.
pub spec fn blamed_on(queue: [Chore], pins: [Text], booked: Int, pin: Str) -> [Chore] {
  at = pins.find_where(id => id == pin) else return []
  out_since(queue, pins, booked, at)
}

// The chores that were planned with the first `count` pins, and never again as more were added.
spec fn out_since(queue: [Chore], pins: [Text], booked: Int, count: Size) -> [Chore] {
  if pins.size <= count { return visit_with(queue, pins, booked) }
  lost(out_since(queue, pins[..pins.size - 1], booked, count), visit_with(queue, pins, booked))
}

// Fills a visit with chores, and works out what each pin costs. Throughout, `queue` is the chores
// as `line_up` gives them, and `pins` is the ids of the pinned ones, in the order they were pinned.
part plan_proofs
part plan_spec

import time { Date }
import ./chore { Chore, Minutes, most_overdue_first }

pub fn total_minutes(chores: [Chore]) -> Int { chores.sum(it => it.details.minutes) }

pub fn pinned(queue: [Chore], pins: [Text]) -> List<Chore> { queue.filter(it => pins.has(it.id)) }

// The order in which a home's chores get the time that the pins leave.
pub fn line_up(chores: [Chore], aside_ids: [Text]) -> List<Chore> {
  claim identical(result[..], basics_first(chores, aside_ids))

  chores.filter(it => it.details.is_basic and not aside_ids.has(it.id))
    + most_overdue_first(chores).filter(it => not it.details.is_basic)
}

// The chores to do in a visit of `booked` minutes, in order.
pub fn suggest(queue: [Chore], pins: [Text], booked: Minutes) -> List<Chore> {
  claim identical(result[..], visit_with(queue, pins, booked))
  claim result.sum(it => it.details.minutes) <= booked

  // Pins that fit are all in the visit, ahead of everything else.
  spec wanted = queue.filter(it => pins.has(it.id))
  claim if total_minutes(wanted) <= booked {
    result.size >= wanted.size and identical(result[..wanted.size], wanted[..])
  }

  // Nobody pays for idle time that a waiting chore could have used.
  claim every chore in queue {
    result.has(chore) or total_minutes(result) + chore.details.minutes > booked
  }

  // No chore is made up, or planned twice.
  claim every chore in result { queue.has(chore) }
  claim if queue.all_distinct(it => it.id) { result.all_distinct(it => it.id) }

  others = queue.filter(it => not pins.has(it.id))
  proof taken_from_both(wanted, others, booked)
  proof if total_minutes(wanted) <= booked { all_are_taken(wanted, booked) }
  fill(pinned(queue, pins) + others, booked)
}

// Takes each chore in turn. One that's too long is passed over, so that a shorter one can use the
// time.
fn fill(candidates: [Chore], booked: Size) -> List<Chore> {
  claim identical(result[..], taken_in_turn(candidates, booked))
  claim if total_minutes(candidates) <= booked { identical(result[..], candidates) }
  claim total_minutes(result) <= booked
  claim every chore in candidates {
    result.has(chore) or total_minutes(result) + chore.details.minutes > booked
  }

  var chosen = List<Chore>(), spare: Int = booked
  for at, candidate in candidates {
    invariant identical(chosen[..], taken_in_turn(candidates[..at], booked))
    invariant spare == booked - total_minutes(chosen) and spare >= 0
    invariant if total_minutes(candidates[..at]) <= booked {
      identical(chosen[..], candidates[..at])
    }

    if candidate.details.minutes <= spare {
      chosen.push(candidate)
      spare -= candidate.details.minutes
    }
  }

  chosen
}

// The chores that would leave the visit if `chore_id` were pinned too.
pub fn would_push_out(queue: [Chore], pins: [Text], booked: Minutes, chore_id: Str) -> List<Chore> {
  claim identical(
    result[..],
    lost(visit_with(queue, pins, booked), visit_with(queue, pins + [Text(chore_id)], booked)),
  )

  without(suggest(queue, pins, booked), suggest(queue, pins + [Text(chore_id)], booked))
}

// The chores that this pin pushed out, given the pins before it, and that have stayed out since.
// Asking instead what would return without it could blame two pins for one chore, and neither for
// another.
pub fn pushed_out_by(queue: [Chore], pins: [Text], booked: Minutes, chore_id: Str) -> List<Chore> {
  claim identical(result[..], blamed_on(queue, pins, booked, chore_id))

  position = pins.find_where(id => id == chore_id) else return []
  var still_out = suggest(queue, pins[..position], booked)
  for next in position..pins.size {
    invariant identical(still_out[..], out_since(queue, pins[..next], booked, position))

    still_out = without(still_out, suggest(queue, pins[..next + 1], booked))
  }

  still_out
}

pub fn without(chores: [Chore], others: [Chore]) -> List<Chore> {
  chores.filter(chore => not others.any(other => other.id == chore.id))
}

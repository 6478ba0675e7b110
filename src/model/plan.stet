// Fills a visit with chores, and works out what each pin costs. Throughout, `queue` is a home's
// chores, most overdue first, and `pins` is the ids of the pinned ones, in the order they were
// pinned.
import ./chore { Chore, Minutes }

pub fn total_minutes(chores: [Chore]) -> Int { chores.sum(it => it.details.minutes) }

pub fn pinned(queue: [Chore], pins: [Text]) -> List<Chore> { queue.filter(it => pins.has(it.id)) }

// The chores to do in a visit of `booked` minutes, in order.
pub fn suggest(queue: [Chore], pins: [Text], booked: Minutes) -> List<Chore> {
  claim result.sum(it => it.details.minutes) <= booked

  fill(pinned(queue, pins) + queue.filter(it => not pins.has(it.id)), booked)
}

// Takes each chore in turn. One that's too long is passed over, so that a shorter one can use the
// time.
fn fill(candidates: [Chore], booked: Minutes) -> List<Chore> {
  claim total_minutes(result) <= booked

  var chosen = List<Chore>(), spare: Int = booked
  for candidate in candidates {
    if candidate.details.minutes <= spare {
      chosen.push(candidate)
      spare -= candidate.details.minutes
    }
  }

  chosen
}

// The chores that would leave the visit if `chore_id` were pinned too.
pub fn would_push_out(queue: [Chore], pins: [Text], booked: Minutes, chore_id: Str) -> List<Chore> {
  without(suggest(queue, pins, booked), suggest(queue, pins + [Text(chore_id)], booked))
}

// The chores that this pin pushed out, given the pins before it, and that are still out. Asking
// instead what would return without it could blame two pins for one chore, and neither for another.
pub fn pushed_out_by(queue: [Chore], pins: [Text], booked: Minutes, chore_id: Str) -> List<Chore> {
  position = pins.find_where(id => id == chore_id) else return []
  without(would_push_out(queue, pins[..position], booked, chore_id), suggest(queue, pins, booked))
}

pub fn without(chores: [Chore], others: [Chore]) -> List<Chore> {
  chores.filter(chore => not others.any(other => other.id == chore.id))
}

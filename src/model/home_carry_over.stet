// Keeping the pins that a visit skipped for the one that Finish books.
part of home

// The next visit has only pins that `ended` skipped, in the order that they were pinned. It lacks
// one only if a client couldn't pin it there either.
pub spec fn Home.has_carried_over(self, ended: Visit) -> Bool {
  next = @visit else return true
  are_skipped_pins(next.pins, ended) and every chore in @chores {
    if rules.chore_ids_differ(self) and ended.pins.has(chore.id) and not ended.is_ticked(chore.id) {
      next.pins.has(chore.id) or not @has_room_for(next, chore)
    }
  }
}

// The pins that Finish gives the next visit, if it's pressed on `today`. That visit has all of the
// basics back, so a pin that only fitted with one of them aside is left behind.
pub fn pins_to_carry(chores: [Chore], ended: Visit, today: Date) -> List<Text> {
  claim are_skipped_pins(result, ended) and result.size <= ended.pins.size
  claim if ended.booking.next(ended.counts_for(), today) returns booking {
    match booking {
      some(next) => fill_the_visit(result, chores, ended, next.minutes)
      none => result.is_empty()
    }
  }

  next = ended.booking.next(ended.counts_for(), today) else return []
  var carried = List<Text>()
  for at, id in ended.pins {
    invariant are_skipped_pins(carried, Visit { ..ended, pins: ended.pins[..at] })
      and carried.size <= at
    invariant fill_the_visit(
      carried,
      chores,
      Visit { ..ended, pins: ended.pins[..at] },
      next.minutes,
    )

    if not ended.is_ticked(id) and fit_in_new_visit(chores, carried[..] + [id], next) {
      carried.push(id)
    }
  }

  carried
}

spec fn are_skipped_pins(pins: [Text], ended: Visit) -> Bool {
  every pin in pins { ended.pins.has(pin) and not ended.is_ticked(pin) }
    and every j in 0..pins.size {
      every i in 0..j { appears_before(ended.pins, pins[i], pins[j]) }
    }
}

// They fit beside the basics, and no other skipped pin would too.
spec fn fill_the_visit(pins: [Text], chores: [Chore], ended: Visit, minutes: Int) -> Bool {
  (pins.is_empty() or minutes_with_basics(chores, pins) <= minutes) and every id in ended.pins {
    ended.is_ticked(id) or pins.has(id) or minutes_with_basics(chores, pins + [id]) > minutes
  }
}

spec fn minutes_with_basics(chores: [Chore], pins: [Text]) -> Int {
  chores.sum(it => if pins.has(it.id) { Int(it.details.minutes) } else { 0 })
    + chores.sum(it => if it.details.is_basic { Int(it.details.minutes) } else { 0 })
}

spec fn Home.has_labeled_pins(self, skipped_on: Date) -> Bool {
  next = @visit else return true
  next.carried.size == next.pins.size and every i, pin in next.pins {
    next.carried[i].chore_id == pin and next.carried[i].skipped_on == skipped_on
  }
}

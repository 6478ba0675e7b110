// Keeping the pins that a visit skipped for the one that Finish books.
part of home

// The next visit has only pins that `ended` skipped, in the order that they were pinned. It lacks
// one only if a client couldn't pin it there either.
pub spec fn Home.has_carried_over(self, ended: Visit) -> Bool {
  next = @visit else return true
  every pin in next.pins { ended.pins.has(pin) and not ended.is_ticked(pin) }
    and every j in 0..next.pins.size {
      every i in 0..j { appears_before(ended.pins, next.pins[i], next.pins[j]) }
    }
    and every chore in @chores {
      if rules.chore_ids_differ(self)
          and ended.pins.has(chore.id)
          and not ended.is_ticked(chore.id) {
        next.pins.has(chore.id) or not @has_room_for(next, chore)
      }
    }
}

// The pins that Finish gives the next visit, if it's pressed on `today`. That visit has all of the
// basics back, so a pin that only fitted with one of them aside is left behind.
pub fn pins_to_carry(chores: [Chore], ended: Visit, today: Date) -> List<Text> {
  next = ended.booking.next(ended.counts_for(), today) else return []
  var carried = List<Text>()
  for id in ended.pins {
    if not ended.is_ticked(id) and minutes_with_basics(chores, carried + [id]) <= next.minutes {
      carried.push(id)
    }
  }

  carried
}

fn minutes_with_basics(chores: [Chore], pins: [Text]) -> Int {
  chores.sum(it => if it.details.is_basic or pins.has(it.id) { Int(it.details.minutes) } else { 0 })
}

spec fn Home.has_labeled_pins(self, skipped_on: Date) -> Bool {
  next = @visit else return true
  next.carried.size == next.pins.size and every i, pin in next.pins {
    next.carried[i].chore_id == pin and next.carried[i].skipped_on == skipped_on
  }
}

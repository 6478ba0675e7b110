// Keeping the pins that a visit skipped for the one that Finish books.
part of home

// The next visit has only pins that `ended` skipped, in the order that they were pinned. It lacks
// one only if a client couldn't pin it there either.
pub spec fn Home.has_carried_over(self, ended: Visit) -> Bool {
  next = @visit else return true
  every pin in next.pins { ended.pins.has(pin) and not ended.is_ticked(pin) }
    and every j in 0..next.pins.size {
      every i in 0..j { appears_before(ended.pins, next.pins[i], next.pins[j]) }
    }
    and every chore in @chores {
      if rules.chore_ids_differ(self)
          and ended.pins.has(chore.id)
          and not ended.is_ticked(chore.id) {
        next.pins.has(chore.id) or not @has_room_for(next, chore)
      }
    }
}

fn Home.carry_over(edit self, ended: Visit, skipped_on: Date) {
  proved require if @visit is some(next) {
    next.pins.is_empty() and next.carried.is_empty() and next.work is none
  }

  claim @differs_only_in_pins(old self)
  claim @has_carried_over(ended) and @has_labeled_pins(skipped_on)
  claim @pins().size <= ended.pins.size
  claim if rules.can_be_planned(old self) { rules.can_be_planned(self) }

  for at, id in ended.pins {
    invariant @differs_only_in_pins(old self) and @has_labeled_pins(skipped_on)
    invariant @has_carried_over(Visit { ..ended, pins: ended.pins[..at] }) and @pins().size <= at
    invariant if rules.can_be_planned(old self) { rules.can_be_planned(self) }

    if not ended.is_ticked(id) { @carry_if_it_fits(id, skipped_on) }
  }
}

// The next visit has all of the basics back, so a pin that only fitted with one of them aside is
// left behind.
fn Home.carry_if_it_fits(edit self, chore_id: Str, skipped_on: Date) {
  proved require @visit?.work is none

  claim @differs_only_in_pins(old self)
  claim if rules.can_be_planned(old self) { rules.can_be_planned(self) }
  claim if (old self).has_labeled_pins(skipped_on) { @has_labeled_pins(skipped_on) }
  claim identical(@pins(), (old self).pins())
    or identical(@pins()[..], (old self).pins() + [Text(chore_id)])
  claim if @visit is some(next) and rules.chore_ids_differ(self) {
    every chore in @chores {
      if chore.id == chore_id or not (old self).has_room_for(old @visit else next, chore) {
        (chore.id == chore_id and next.pins.has(chore_id)) or not @has_room_for(next, chore)
      }
    }
  }

  var visit = copy (@visit else return)
  chore = @chores.first_where(it => it.id == chore_id) else panic("each pin is on a chore")
  if visit.pins.has(chore_id) or @pin_refusal(visit, chore) is not none { return }
  spec earlier_pins = visit.pins
  visit.pins.push(chore_id)
  visit.carried.push(CarriedPin { chore_id, skipped_on })
  proof pin_adds_its_minutes(@chores, earlier_pins, visit.pins, chore)
  @visit = visit
  prove @chores.has(chore) and chore.id == chore_id
  prove if rules.chore_ids_differ(old self) { @chores.all_distinct(it => it.id) }
  prove if rules.chore_ids_differ(old self) { rules.chore_ids_differ(self) }
  prove if rules.pins_are_on_chores(old self) { rules.pins_are_on_chores(self) }
  prove if rules.chore_ids_differ(old self) { rules.pins_fit(self) }
}

spec fn Home.differs_only_in_pins(self, before: Home) -> Bool {
  identical(self, Home { ..before, visit: @visit }) and match (before.visit, @visit) {
    (some(was), some(new)) => identical(new, Visit { ..was, pins: new.pins, carried: new.carried })
    (none, none) => true
    else => false
  }
}

spec fn Home.has_labeled_pins(self, skipped_on: Date) -> Bool {
  next = @visit else return true
  next.carried.size == next.pins.size and every i, pin in next.pins {
    next.carried[i].chore_id == pin and next.carried[i].skipped_on == skipped_on
  }
}

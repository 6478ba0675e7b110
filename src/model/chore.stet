// A chore, and the order in which chores get their turn.
import time { Date }
import /share/rooms { Room }

pub type ChoreName = Text
  where not it.is_blank() and it.char_count() <= 60, "Name the chore, in up to 60 characters."

pub type Minutes = Int where 1 <= it <= 720, "Enter from 1 to 720 minutes."
pub type Interval = Int where 1 <= it <= 730, "Enter from 1 to 730 days."

pub data ChoreDetails {
  name: ChoreName,
  room: Room = :whole_home,
  minutes: Minutes,
  every_days: Interval,
  last_done: Date? = none,
  is_basic: Bool = false,  // It's done at every visit.
}

pub data Chore { key id: Text, details: ChoreDetails, added_on: Date }

// A chore that has never been done is due on the day that it's added.
fn Chore.due_day(self) -> Int {
  last_done = @details.last_done else return @added_on.day_number()
  last_done.day_number() + @details.every_days
}

// This is negative until the chore is due.
pub fn Chore.days_overdue(self, day: Date) -> Int {
  claim result == match @details.last_done {
    some(last_done) => time.days_between(last_done, day) - @details.every_days
    none => time.days_between(@added_on, day)
  }

  day.day_number() - @due_day()
}

// A visit may be finished late, after the cleaner has added the chore or recorded a newer day by
// hand. Going back to the visit's day would then make the chore more overdue than it was.
pub fn Chore.done_on(self, day: Date) -> Chore {
  claim result.due_day() >= @due_day()
  claim result.details.last_done is some(done)
    and done >= day
    and identical(result, Chore { ..self, details: ChoreDetails { ..@details, last_done: done } })
  claim if (@details.last_done else @added_on) <= day { result.details.last_done == day }

  Chore {
    ..self,
    details: ChoreDetails { ..@details, last_done: max(day, @details.last_done else @added_on) },
  }
}

// The order goes by due dates, and so it doesn't depend on what day it is. That's why a chore that
// isn't done keeps its place. Chores that are due together stay in the order that they were added.
pub fn most_overdue_first(chores: [Chore]) -> List<Chore> {
  claim is_permutation(result, chores)
  claim every day: Date {
    every i in 1..result.size {
      result[i - 1].days_overdue(day) >= result[i].days_overdue(day)
    }
  }

  claim every j in 0..result.size {
    every i in 0..j { goes_before(chores, result[i], result[j]) }
  }

  chores.sorted_by(chore => chore.due_day())
}

spec fn goes_before(chores: [Chore], one: Chore, other: Chore) -> Bool {
  one.due_day() < other.due_day()
    or (one.due_day() == other.due_day() and appears_before(chores, one, other))
}

// Whichever chores a visit does, and whatever its day, one that's then ahead of a skipped chore was
// already ahead of it.
pub proof fn nothing_overtakes(
  before: [Chore],
  after: [Chore],
  day: Date,
  skipped: Size,
  other: Size,
) {
  require before.all_distinct(it => it.id), after.size == before.size
  require every i, chore in before {
    identical(after[i], chore) or identical(after[i], chore.done_on(day))
  }

  require other < before.size, skipped < before.size, identical(after[skipped], before[skipped])

  claim if appears_before(most_overdue_first(after), after[other], after[skipped]) {
    appears_before(most_overdue_first(before), before[other], before[skipped])
  }

  // Both lines go by due day and then by position, and only the other chore's day can have grown.
  order_in_queue(before, other, skipped)
  order_in_queue(after, other, skipped)
}

proof fn order_in_queue(chores: [Chore], one: Size, other: Size) {
  require chores.all_distinct(it => it.id), one < chores.size, other < chores.size

  spec gap = chores[other].due_day() - chores[one].due_day()
  claim appears_before(most_overdue_first(chores), chores[one], chores[other])
    == (gap > 0 or (gap == 0 and one < other))

  queue = most_overdue_first(chores)
  i = queue.find_where(it => identical(it, chores[one])) else never
  j = queue.find_where(it => identical(it, chores[other])) else never
  prove if j < i { goes_before(chores, chores[other], chores[one]) }
  prove if appears_before(queue, chores[one], chores[other]) {
    goes_before(chores, chores[one], chores[other])
  }
}

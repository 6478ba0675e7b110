// A chore, and the order in which chores get their turn.
import time { Date }
import /share/rooms { Room }

pub type ChoreName = Text
  where not it.is_blank() and it.char_count() <= 60, "Name the chore, in up to 60 characters."

pub type Minutes = Int where 1 <= it <= 720, "Enter from 1 to 720 minutes."
pub type Interval = Int where 1 <= it <= 730, "Enter from 1 to 730 days."

pub data ChoreDetails {
  name: ChoreName,
  room: Room = :whole_home,
  minutes: Minutes,
  every_days: Interval,
  last_done: Date? = none,
}

pub data Chore { key id: Text, details: ChoreDetails, added_on: Date }

// A chore that has never been done is due on the day that it's added.
fn Chore.due_day(self) -> Int {
  last_done = @details.last_done else return @added_on.day_number()
  last_done.day_number() + @details.every_days
}

// This is negative until the chore is due.
pub fn Chore.days_overdue(self, day: Date) -> Int { day.day_number() - @due_day() }

// A visit may be finished late, after the cleaner has added the chore or recorded a newer day by
// hand. Going back to the visit's day would then make the chore more overdue than it was.
pub fn Chore.done_on(self, day: Date) -> Chore {
  claim result.due_day() >= @due_day()

  Chore {
    ..self,
    details: ChoreDetails { ..@details, last_done: max(day, @details.last_done else @added_on) },
  }
}

// The order goes by due dates, and so it doesn't depend on what day it is. That's why a chore that
// isn't done keeps its place. Chores that are due together stay in the order that they were added.
pub fn most_overdue_first(chores: [Chore]) -> List<Chore> {
  claim is_permutation(result, chores)
  claim every day: Date {
    every i in 1..result.size {
      result[i - 1].days_overdue(day) >= result[i].days_overdue(day)
    }
  }

  chores.sorted_by(chore => chore.due_day())
}

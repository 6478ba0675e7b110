// Scenes start on Monday, March 1, 2027, so the tests count their days from there.
pub fn march(day: Int) -> Date { Date.of(2027, 3, 1)?.plus_days(day - 1) else never }

// A weekly chore that's this many days overdue on March 1.
pub fn weekly(name: ChoreName, minutes: Minutes, overdue: Int) -> ChoreDetails {
  ChoreDetails { name, minutes, every_days: 7, last_done: march(1 - 7 - overdue) }
}

pub fn basic(name: ChoreName, minutes: Minutes, overdue: Int) -> ChoreDetails {
  ChoreDetails { ..weekly(name, minutes, overdue), is_basic: true }
}

// Its id is its name.
pub fn saved(details: ChoreDetails) -> Chore {
  Chore { id: details.name, details, added_on: march(1) }
}

test "a chore is due one interval after it was last done" {
  oven = saved(ChoreDetails { name: "Oven", minutes: 45, every_days: 10, last_done: march(2) })
  expect [11, 12, 15].map(day => oven.days_overdue(march(day))) == [-1, 0, 3]
}

test "a chore that has never been done is due when it's added" {
  expect saved(ChoreDetails { name: "Oven", minutes: 45, every_days: 90 }).days_overdue(march(4))
    == 3
}

test "the most overdue come first, and a tie goes to the one that was added first" {
  chores = [weekly("Dust", 5, 2), weekly("Oven", 5, -1), weekly("Bath", 5, 2), weekly("Mop", 5, 9)]
  expect most_overdue_first(chores.map(saved)).map(it => it.id) == ["Mop", "Dust", "Bath", "Oven"]
}

test "a chore that was added after the visit's day isn't made more overdue by being ticked" {
  skipped = saved(weekly("Bath", 5, -14))
  oven = Chore {
    id: "Oven",
    details: ChoreDetails { name: "Oven", minutes: 5, every_days: 7 },
    added_on: march(20),
  }

  for chores in [[skipped, oven], [skipped, oven.done_on(march(1))]] {
    expect most_overdue_first(chores).map(it => it.id) == ["Bath", "Oven"]
  }
}

data Drawn { every_days: Interval, days_ago: u8, is_new: Bool, is_done: Bool }

test "whatever a visit does, no chore gets ahead of one that it skipped" (drawn: [Drawn; 6]) {
  before = List.filled_by(drawn.size, i => {
    Drawn { every_days, days_ago, is_new, .. } = drawn[i]
    day = march(9 - Int(days_ago))
    details = ChoreDetails {
      name: "Any",
      minutes: 5,
      every_days,
      last_done: if is_new { none } else { day },
    }

    Chore { id: "{i}", details, added_on: day }
  })

  after = List.filled_by(drawn.size, i => if drawn[i].is_done {
    before[i].done_on(march(1))
  } else {
    before[i]
  })

  for i, skipped in before {
    if drawn[i].is_done { continue }
    expect ids_ahead_of(skipped, after).all(id => ids_ahead_of(skipped, before).has(id))
  }
}

fn ids_ahead_of(chore: Chore, chores: [Chore]) -> List<Text> {
  queue = most_overdue_first(chores)
  queue[..(queue.find(chore) else never)].map(it => it.id)
}

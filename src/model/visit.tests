import ./chore { march }

fn day_after_march_8(repeat: Repeat, today: Int, done_on: Int = 8) -> Date? {
  booking = Booking { day: march(8), time: TimeOfDay.of(9, 0, 0) else never, repeat }
  booking.next(march(min(done_on, today)), march(today))?.day
}

test "a repeat keeps its weekday, however early or late the visit is finished" {
  expect day_after_march_8(:weekly, each(1, 8, 9, 15)) == march(15)
  expect day_after_march_8(:weekly, each(16, 22)) == march(22)
  expect Repeat.all.map(it => day_after_march_8(it, 8))
    == [some(march(15)), march(22), march(29), march(36), none]
}

test "a visit that's done late is followed by the first of the series after that day" {
  expect day_after_march_8(:weekly, 14, done_on: 14) == march(15)
  expect day_after_march_8(:weekly, each(15, 22), done_on: 15) == march(22)
  expect day_after_march_8(:weekly, 23, done_on: 15) == march(29)
  expect day_after_march_8(:two_weeks, 15, done_on: 15) == march(22)
  expect day_after_march_8(:two_weeks, 22, done_on: 22) == march(36)
}

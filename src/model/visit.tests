import ./chore { march }

fn day_after_march_8(repeat: Repeat, today: Int) -> Date? {
  Booking { day: march(8), time: TimeOfDay.of(9, 0, 0) else never, repeat }.next(march(today))?.day
}

test "a repeat keeps its weekday, however early or late the visit is finished" {
  expect day_after_march_8(:weekly, each(1, 8, 9, 15)) == march(15)
  expect day_after_march_8(:weekly, each(16, 22)) == march(22)
  expect Repeat.all.map(it => day_after_march_8(it, 8))
    == [some(march(15)), march(22), march(29), march(36), none]
}

fn in_london(day: Str, clock: Str) -> Text {
  "{moment_at("Europe/London", Date.parse(day) else never, TimeOfDay.parse(clock) else never)}"
}

test "a booked time follows the home's clocks when they change" {
  expect in_london("2027-03-27", "09:00").starts_with("2027-03-27T09:00")
  expect in_london("2027-03-28", "09:00").starts_with("2027-03-28T08:00")
  expect in_london("2027-03-28", "01:30").starts_with("2027-03-28T01:30")
  expect in_london("2027-10-31", "01:30").starts_with("2027-10-31T00:30")
}

test "in every zone, the clocks show the booked time when a visit starts, even as they change" {
  date = Date.parse(each("2027-03-14", "2027-03-28", "2027-10-03", "2027-10-31")) else never
  clock = TimeOfDay.parse(each("06:00", "22:30")) else never
  for name in tzdata.names() {
    start = moment_at(name, date, clock)
    expect date_at(name, start) == date and tzdata.load(name)?.to_local(start).time == clock
  }
}

fn in_london(day: Str, clock: Str) -> Text {
  "{moment_at("Europe/London", Date.parse(day) else never, TimeOfDay.parse(clock) else never)}"
}

test "a booked time follows the home's clocks when they change" {
  expect in_london("2027-03-27", "09:00").starts_with("2027-03-27T09:00")
  expect in_london("2027-03-28", "09:00").starts_with("2027-03-28T08:00")
  expect in_london("2027-03-28", "01:30").starts_with("2027-03-28T01:30")
  expect in_london("2027-10-31", "01:30").starts_with("2027-10-31T00:30")
}

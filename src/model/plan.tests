import ./chore { ChoreName, saved, weekly }

// The chores are named A, B, C and so on.
fn queue_of(lengths: [Minutes]) -> List<Chore> {
  List.filled_by(lengths.size, i => {
    saved(weekly(ChoreName.of("ABCDEFGHIJKL"[i..i + 1]) else never, lengths[i], 0))
  })
}

fn letters(chores: [Chore]) -> Text { chores.map(it => it.id).join("") }

test "a visit is filled in order, up to its very last minute" {
  queue = queue_of([60, 60, 60, 1])
  expect letters(suggest(queue, [], 180)) == "ABC"
  expect letters(suggest(queue, [], 179)) == "ABD"
  expect suggest([], [], 180).is_empty()
}

test "a chore that's longer than the whole visit doesn't hold up the rest" {
  expect letters(suggest(queue_of([200, 30]), [], 180)) == "B"
}

test "each of two pins answers for the chore that it pushed out" {
  queue = queue_of([60, 60, 60, 60, 60])
  expect letters(suggest(queue, ["E", "D"], 180)) == "DEA"
  expect letters(pushed_out_by(queue, ["E", "D"], 180, "E")) == "C"
  expect letters(pushed_out_by(queue, ["E", "D"], 180, "D")) == "B"
}

test "a chore that a later pin lets back in is no longer shown as pushed out" {
  queue = queue_of([90, 10, 10, 20])
  expect letters(pushed_out_by(queue, ["C"], 100, "C")) == "B"
  expect letters(suggest(queue, ["C", "D"], 100)) == "CDB"
  expect letters(pushed_out_by(queue, ["C", "D"], 100, "C")) == ""
  expect letters(pushed_out_by(queue, ["C", "D"], 100, "D")) == "A"
}

test "a chore that comes back and is pushed out again is shown beside the later pin alone" {
  (queue, pins) = (queue_of([90, 10, 10, 20, 70]), ["C", "D", "E"].map(id => Text(id)))
  expect [0, 1, 2, 3].map(count => letters(suggest(queue, pins[..count], 100)))
    == ["AB", "CA", "CDB", "CDE"]
  expect pins.map(id => letters(pushed_out_by(queue, pins, 100, id))) == ["", "A", "B"]
}

// Small numbers make exact fits and near misses common.
type Short = Int where 1 <= it <= 9
type Lengths = List<Short> where 1 <= it.size <= 12
type Booked = Int where 1 <= it <= 30

// Keeps the picks that the server would accept as pins.
fn pins_that_fit(queue: [Chore], picks: [u8], booked: Booked) -> List<Text> {
  var pins = List<Text>(), used = 0
  for pick in picks {
    picked = queue[Int(pick) % queue.size]
    if pins.has(picked.id) or used + picked.details.minutes > booked { continue }
    pins.push(picked.id)
    used += picked.details.minutes
  }

  pins
}

test "a chore is left out only if the pins and the more overdue chores leave it no room" (
  lengths: Lengths,
  picks: [u8; 3],
  booked: Booked,
) {
  queue = queue_of(lengths.map(it => Minutes(it)))
  pins = pins_that_fit(queue, picks, booked)
  visit = suggest(queue, pins, booked)
  expect visit[..pins.size].map(it => it.id) == pins.sorted()

  rest = visit[pins.size..].map(it => it.id)
  for i in 1..rest.size { expect rest[i - 1] < rest[i] }
  for left_out in queue.filter(it => not visit.has(it)) {
    ahead = visit.filter(it => pins.has(it.id) or it.id < left_out.id)
    expect ahead.sum(it => it.details.minutes) + left_out.details.minutes > booked
  }
}

test "whatever the pins push out is shown beside one of them" (
  lengths: Lengths,
  picks: [u8; 3],
  booked: Booked,
) {
  queue = queue_of(lengths.map(it => Minutes(it)))
  pins = pins_that_fit(queue, picks, booked)
  visit = suggest(queue, pins, booked)
  shown = pins.flat_map(id => pushed_out_by(queue, pins, booked, id))
  expect suggest(queue, [], booked).all(it => visit.has(it) or shown.has(it))
  expect not shown.any(it => visit.has(it))
}

test "a pin pushes out just what the client was told it would" (
  lengths: Lengths,
  picks: [u8; 3],
  booked: Booked,
) {
  queue = queue_of(lengths.map(it => Minutes(it)))
  pins = pins_that_fit(queue, picks, booked)
  newest = pins.last() else return
  expect pushed_out_by(queue, pins, booked, newest)
    == would_push_out(queue, pins[..pins.size - 1], booked, newest)
}

// The page relies on this, and shows no cost beside such a chore.
test "pinning a chore that's already planned pushes nothing out" (
  lengths: Lengths,
  picks: [u8; 2],
  booked: Booked,
) {
  queue = queue_of(lengths.map(it => Minutes(it)))
  pins = pins_that_fit(queue, picks, booked)
  for planned in suggest(queue, pins, booked) {
    expect would_push_out(queue, pins, booked, planned.id).is_empty()
  }
}

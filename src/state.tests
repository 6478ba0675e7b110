// These tests break each rule on purpose. The mutations never do, so nothing else would notice if a
// rule were weakened.
import ./model/chore { march, saved, weekly }
import ./model/fixed_plan { FixedPlan }
import ./model/home { HomeDetails, Invitation }
import ./model/plan
import ./model/visit { CarriedPin, Visit, Work }
import ./scene { on_day }

// Rosa cleans it, and Ann lives there.
fn empty_home() -> Home {
  Home { cleaner_id: "rosa", details: HomeDetails { name: "Elm Road" }, client_ids: ["ann"] }
}

fn report_on(day: Int) -> Private<Report> {
  Private("elm", Report { visit_id: "last", day: march(day), done: [], skipped: [], note: "" })
}

fn is_allowed(user_id: Str, first: Home = empty_home(), make_edit: fn(edit State)) -> Bool {
  var before = State {}
  before.save_home("elm", first)
  before.reports.insert(("elm", "last"), report_on(1))
  var after = copy before, tx = saved_state.fake_tx(user_id, Moment.epoch())
  make_edit(edit after)
  saved_state.run_rules(before, after, edit tx)
  tx.broken_rule is none
}

fn may_change(user_id: Str, first: Home = empty_home(), make_edit: fn(edit Home)) -> Bool {
  var changed = copy first
  make_edit(edit changed)
  is_allowed(user_id, first, db => db.save_home("elm", changed))
}

test "nobody can set someone else's name" {
  expect is_allowed("ann", db => db.names.put("ann", "Ann"))
  expect not is_allowed("rosa", db => db.names.put("ann", "Ann"))
}

test "only its cleaner can add, change or delete a home" {
  user_id = each("rosa", "ann", "mal", "")
  is_cleaner = user_id == "rosa"
  expect is_allowed(user_id, db => db.save_home("oak", Home { ..empty_home(), client_ids: [] }))
    == is_cleaner
  expect is_allowed(user_id, db => db.homes.remove("elm")) == is_cleaner
  expect may_change(user_id, home => { home.details.name = "Mine" }) == is_cleaner
  expect not may_change(user_id, home => { home.cleaner_id = "mal" })
}

test "a new client uses up an invitation from the cleaner" {
  invitation = Invitation { code: "secret", invitee: "Bo", expires_at: Moment.epoch() + 1s }
  invited = Home { ..empty_home(), invitations: [invitation] }
  expired = Home {
    ..invited,
    invitations: [Invitation { ..invitation, expires_at: Moment.epoch() }],
  }

  expect may_change("bo", invited, home => home.admit("bo", "secret"))
  expect not may_change("bo", invited, home => home.admit("bo", "guess"))
  expect not may_change("bo", expired, home => home.admit("bo", "secret"))
  expect not may_change(each("rosa", "ann"), invited, home => home.admit("bo", "secret"))
  expect not may_change("ann", home => home.invitations.push(invitation))
  expect not is_allowed("rosa", db => db.save_home("oak", empty_home()))
}

test "only the cleaner or the client themselves can remove a client" {
  expect may_change(each("rosa", "ann"), home => home.client_ids.clear())
  expect not may_change("bo", home => home.client_ids.clear())
}

// The oven is pinned, for a visit of 180 minutes.
fn with_oven_pinned(starts_in: Duration) -> Home {
  Home {
    ..empty_home(),
    chores: [weekly("Oven", 100, 0), weekly("Bath", 80, 0), weekly("Windows", 81, 0)].map(saved),
    visit: Visit {
      id: "next",
      booking: on_day(1),
      starts_at: Moment.epoch() + starts_in,
      pins: ["Oven"],
    },
  }
}

// What Start would save for that visit, with these chores ticked.
fn started(
  home: Home = with_oven_pinned(1h),
  pins: List<Text> = ["Oven"],
  done_ids: List<Text> = [],
) -> Work {
  Work {
    day: march(1),
    plan: FixedPlan(plan.line_up(home.chores, home.visit?.aside_ids else []), pins, 180),
    done_ids,
  }
}

fn may_change_visit(user_id: Str, first: Home, make_edit: fn(edit Visit)) -> Bool {
  may_change(user_id, first, home => {
    if edit home.visit is some(visit) { make_edit(edit visit) }
  })
}

test "the pinned chores fit in the visit" {
  expect may_change_visit("ann", with_oven_pinned(1h), visit => visit.pins.push("Bath"))
  expect not may_change_visit("ann", with_oven_pinned(1h), visit => visit.pins.push("Windows"))
  expect may_change_visit("rosa", with_oven_pinned(1h), visit => { visit.booking.minutes = 100 })
  expect not may_change_visit("rosa", with_oven_pinned(1h), visit => { visit.booking.minutes = 99 })
  expect not may_change("rosa", with_oven_pinned(1h), home => {
    home.chores[0].details.minutes = 181
  })
}

test "the basics fit beside the pins, and none is pinned" {
  position = each(0, 1, 2)
  is_accepted = may_change("rosa", with_oven_pinned(1h), home => {
    home.chores[position].details.minutes = if position == 0 { 5 } else { 79 + position }
    home.chores[position].details.is_basic = true
  })

  expect is_accepted == (position == 1)
  expect not may_change("ann", with_oven_pinned(1h), home => {
    home.chores[1].details.is_basic = true
  })
}

test "each pin is on just one of the home's chores" {
  expect may_change("rosa", with_oven_pinned(1h), home => home.chores.retain(it => it.id != "Bath"))
  expect not may_change(
    "rosa",
    with_oven_pinned(1h),
    home => home.chores.retain(it => it.id != "Oven"),
  )
  expect not may_change_visit("ann", with_oven_pinned(1h), visit => visit.pins.push("Hob"))
  expect may_change(
    "rosa",
    with_oven_pinned(1h),
    home => home.chores.push(saved(weekly("Hob", 5, 0))),
  )
  expect not may_change(
    "rosa",
    with_oven_pinned(1h),
    home => home.chores.push(saved(weekly("Bath", 5, 0))),
  )
}

test "a home whose pins already didn't fit isn't saved again" {
  var overfull = with_oven_pinned(1h)
  overfull.chores[0].details.minutes = 181
  expect not may_change("rosa", overfull, home => { home.details.name = "Mine" })
  expect not rules.can_still_be_planned(with_oven_pinned(1h), overfull)
  expect not rules.can_still_be_planned(none, overfull)
}

test "pins don't change once the visit has started" {
  expect may_change_visit("ann", with_oven_pinned(1ms), visit => visit.pins.clear())
  expect not may_change_visit(
    each("ann", "rosa"),
    with_oven_pinned(0s),
    visit => visit.pins.clear(),
  )

  var early = with_oven_pinned(1h)
  if edit early.visit is some(begun) { begun.work = started() }
  expect not may_change_visit("ann", early, visit => visit.pins.clear())
}

test "pins can't be changed along with the visit's id, or with its start" {
  expect not may_change_visit("rosa", with_oven_pinned(each(0s, 1h)), visit => {
    visit.id = "other"
  })

  expect may_change_visit("rosa", with_oven_pinned(0s), visit => {
    visit.id = "other"
    visit.pins.clear()
  })

  expect not may_change_visit("rosa", with_oven_pinned(1h), visit => {
    visit.work = started(pins: [])
    visit.pins.clear()
  })

  expect rules.pins_stay_locked(Moment.epoch(), none, with_oven_pinned(1ms))
  expect not rules.pins_stay_locked(Moment.epoch(), none, with_oven_pinned(0s))
}

fn under_way() -> Home {
  var home = with_oven_pinned(0s)
  if edit home.visit is some(begun) { begun.work = started() }
  home
}

test "a new visit only has pins that the one before it skipped" {
  (first, pin, is_skipped) = each(
    (under_way(), "Oven", true),
    (under_way(), "Bath", false),
    (with_oven_ticked(), "Oven", false),
    (with_oven_pinned(0s), "Oven", false),
    (Home { ..with_oven_pinned(0s), visit: none }, "Oven", false),
  )
  expect may_change("rosa", first, home => { home.visit = next_week(pin) }) == is_skipped
}

fn next_week(pin: Str) -> Visit {
  Visit {
    id: "later",
    booking: on_day(8),
    starts_at: march(8).start_of_day() + 10h,
    pins: [pin],
    carried: [CarriedPin { chore_id: pin, skipped_on: march(1) }],
  }
}

test "a carried pin arrives with the day that it was skipped" {
  labels: List<CarriedPin> = each([], [CarriedPin { chore_id: "Oven", skipped_on: march(2) }])
  expect not may_change("rosa", under_way(), home => {
    home.visit = Visit { ..next_week("Oven"), carried: labels }
  })

  expect not may_change("rosa", under_way(), home => {
    home.visit = Visit { ..next_week("Oven"), pins: [] }
  })
}

test "a label goes with its pin, and nobody can add, change or remove one otherwise" {
  user_id = each("rosa", "ann")
  first = Home { ..with_oven_pinned(1h), visit: next_week("Oven") }
  expect may_change_visit(user_id, first, visit => visit.pins.push("Bath"))
  expect may_change_visit(user_id, first, visit => {
    visit.pins.clear()
    visit.carried.clear()
  })

  expect not may_change_visit(user_id, first, visit => visit.pins.clear())
  expect not may_change_visit(user_id, first, visit => visit.carried.clear())
  expect not may_change_visit(user_id, first, visit => { visit.carried[0].skipped_on = march(2) })
  expect not may_change_visit(user_id, with_oven_pinned(1h), visit => {
    visit.carried = next_week("Oven").carried
  })
}

fn may_change_work(make_edit: fn(edit Work)) -> Bool {
  may_change_visit("rosa", under_way(), visit => {
    if edit visit.work is some(work) { make_edit(edit work) }
  })
}

test "Start saves the plan as it then is, and that plan and its day are left alone" {
  expect may_change_visit("rosa", with_oven_pinned(0s), visit => { visit.work = started() })
  expect not may_change_visit("rosa", with_oven_pinned(0s), visit => {
    visit.work = Work { day: march(1), plan: FixedPlan(with_oven_pinned(0s).chores, ["Oven"], 100) }
  })

  expect may_change_work(work => work.done_ids.push("Windows"))
  expect not may_change_work(work => work.plan.chores.truncate(1))
  expect not may_change_work(work => work.plan.chores.swap(0, 1))
  expect not may_change_work(work => work.plan.costs.clear())
  expect not may_change_work(work => { work.plan.chores[1].details.minutes = 20 })
  expect not may_change_work(work => { work.day = march(2) })
  expect not rules.start_is_held(each(none, some(empty_home())), under_way())
}

test "a fixed plan has its pins and fits, and a chore that has left it can't come back" {
  expect not may_change_visit("rosa", under_way(), visit => { visit.booking.minutes = 179 })
  var less_bath = under_way()
  bath = less_bath.chores.remove(1)
  expect may_change_visit("rosa", less_bath, visit => { visit.booking.minutes = 100 })
  expect not may_change("rosa", less_bath, home => home.chores.push(bath))

  var unsound = under_way()
  if edit unsound.visit is some(visit) and edit visit.work is some(work) {
    work.plan.chores = if each(true, false) { [bath] } else { [less_bath.chores[0], bath, bath] }
    visit.booking.minutes = 720
  }

  expect rules.can_be_planned(under_way()) and not rules.can_be_planned(unsound)
}

// Bath and Windows are basics, and Windows is set aside, since it doesn't fit beside the others.
fn with_windows_aside(starts_in: Duration) -> Home {
  var home = with_oven_pinned(starts_in)
  for edit chore in home.chores { chore.details.is_basic = chore.id != "Oven" }
  if edit home.visit is some(visit) { visit.aside_ids = ["Windows"] }
  home
}

test "only a basic is aside, and it has to fit when it comes back" {
  first = with_windows_aside(1h)
  expect not may_change_visit("ann", first, visit => visit.aside_ids.clear())
  expect not may_change_visit("ann", first, visit => visit.aside_ids.push("Oven"))
  expect not may_change("rosa", first, home => { home.chores[2].details.is_basic = false })
  expect may_change("rosa", first, home => { home.chores[2].details.minutes = 100 })
  expect not may_change("rosa", first, home => { home.chores[2].details.minutes = 101 })
}

test "only the home's people set a basic aside, while the pins are open, and never to make room" {
  user_id = each("rosa", "ann", "mal")
  starts_in = each(0s, 1ms)
  expect may_change_visit(
    user_id,
    with_windows_aside(starts_in),
    visit => visit.aside_ids.push("Bath"),
  ) == (user_id != "mal" and starts_in > 0s)
  expect not may_change_visit("rosa", with_windows_aside(1h), visit => {
    visit.aside_ids.push("Bath")
    visit.booking.minutes = 170
  })

  expect not may_change("rosa", with_windows_aside(1h), home => {
    home.chores[1].details.minutes = 90
    if edit home.visit is some(visit) { visit.aside_ids.push("Bath") }
  })

  expect not may_change_visit("rosa", with_windows_aside(1h), visit => {
    visit.id = "other"
    visit.pins.clear()
  })
}

test "unmarking ends a basic's time aside, unless Start has fixed it" {
  var first = with_windows_aside(0s)
  (work, is_under_way) = (started(first), each(false, true))
  if is_under_way and edit first.visit is some(begun) { begun.work = work }
  is_dropped = each(false, true)
  is_accepted = may_change("rosa", first, home => {
    home.chores[2].details.is_basic = false
    if is_dropped and edit home.visit is some(visit) { visit.aside_ids.clear() }
  })

  expect is_accepted == (is_dropped != is_under_way)
}

test "a visit starts at its booked time in the home's zone" {
  var first = with_oven_pinned(1h)
  first.details.zone = "America/New_York"
  hour_in_utc = each(10, 15)
  is_accepted = may_change_visit("rosa", first, visit => {
    visit.booking = on_day(2)
    visit.starts_at = march(2).start_of_day() + 1h * hour_in_utc
  })

  expect is_accepted == (hour_in_utc == 15)
  expect not may_change_visit("rosa", first, visit => { visit.starts_at += 1h })
  expect not may_change_visit("rosa", first, visit => { visit.booking = on_day(2) })
  expect not may_change("rosa", first, home => { home.details.zone = "Europe/Berlin" })
}

test "a client can change nothing about a visit but its pins and what's aside, and a stranger not even those" {
  expect not may_change_visit("ann", with_oven_pinned(1h), visit => { visit.starts_at += 1h })
  expect not may_change_visit("ann", with_oven_pinned(1h), visit => { visit.booking.minutes = 200 })
  expect not may_change("ann", with_oven_pinned(1h), home => { home.visit = none })
  expect not may_change_visit("mal", with_oven_pinned(1h), visit => visit.pins.clear())
}

test "a chore that a visit didn't do is left as it was" {
  position = each(0, 1)
  is_accepted = may_change("rosa", with_oven_ticked(), home => {
    home.visit = none
    home.chores[position].details.last_done = march(1)
  })

  expect is_accepted == (position == 0)
}

fn with_oven_ticked() -> Home {
  var home = with_oven_pinned(0s)
  if edit home.visit is some(begun) { begun.work = started(done_ids: ["Oven"]) }
  home
}

test "the end of a visit can't date a ticked chore back, or touch a chore if it never began" {
  expect not may_change("rosa", with_oven_ticked(), home => {
    home.visit = none
    home.chores[0].details.last_done = march(-30)
  })

  expect not may_change("rosa", with_oven_pinned(1h), home => {
    home.visit = none
    home.chores[0].details.last_done = march(1)
  })
}

type OtherChange = nothing | start | lengthen | unpin | rename

test "a chore's dates can't change along with anything else" {
  other = each(OtherChange.nothing, :start, :lengthen, :unpin, :rename)
  is_redated = each(false, true)
  is_accepted = may_change("rosa", with_oven_pinned(1h), home => {
    if is_redated { home.chores[1].details.last_done = march(1) }
    if other is :rename { home.details.name = "Oak Lane" }
    work = started(home, done_ids: ["Bath"])
    if edit home.visit is some(visit) {
      if other is :start { visit.work = work }
      if other is :lengthen { visit.booking.minutes = 200 }
      if other is :unpin { visit.pins.clear() }
    }
  })

  expect is_accepted == (other is :nothing or not is_redated)
}

test "adding, editing or removing a chore leaves the others' dates and order alone" {
  hob = saved(weekly("Hob", 5, 0))
  expect not may_change("rosa", with_oven_pinned(1h), home => home.chores.insert(0, hob))
  expect not may_change("rosa", with_oven_pinned(1h), home => home.chores.swap(1, 2))
  expect not may_change("rosa", with_oven_pinned(1h), home => {
    home.chores[1].added_on = march(2)
  })

  expect not may_change("rosa", with_oven_pinned(1h), home => {
    for edit chore in home.chores { chore.details.last_done = march(1) }
  })

  expect not may_change("rosa", with_oven_pinned(1h), home => {
    _ = home.chores.pop()
    home.chores.swap(0, 1)
  })
}

test "a visit's report never changes, and only goes with its home" {
  expect not is_allowed("rosa", db => db.reports.put(("elm", "last"), report_on(2)))
  expect not is_allowed("rosa", db => db.reports.remove(("elm", "last")))
  expect is_allowed("rosa", db => {
    db.reports.remove(("elm", "last"))
    db.homes.remove("elm")
  })
}

test "only a home's cleaner can add a report" {
  user_id = each("rosa", "ann", "mal", "")
  expect is_allowed(user_id, db => db.reports.put(("elm", "new"), report_on(2)))
    == (user_id == "rosa")
}

test "each row is filed under its own home" {
  expect not is_allowed("mal", db => db.homes.put("oak", Private("ash", empty_home())))
  expect not is_allowed("rosa", db => {
    db.save_home("oak", Home { ..empty_home(), client_ids: [] })
    db.reports.put(("oak", "new"), report_on(2))
  })
}

// A visit that's still there after its booked day.
import tasks
import test_tabs { css }
import server/scenarios { TestClient, becomes_true, wait }
import ./main { play }
import ./model/chore { march }
import ./scene { TestHome, elm_road, on_day }
import ./visits

with scenarios

test "a missed visit that's done today is dated today, and the next is a week on" with test_tabs {
  play(() => {
    home = elm_road().booked()
    ann = home.client("ann")
    ann.send(home.pin("Oven"))
    wait(24h * 7 + 3h)
    tab = home.open(home.cleaner, "visit")
    before = home.visit()
    tab.click("Start visit")
    tab.click("Cancel")
    expect home.visit() == before and not tab.is_visible("Which day is this visit for?")

    tab.click("Start visit")
    tab.click("Being done today")
    expect home.pinned() == ["Oven"]
    expect ann.send(home.pin("Dust")) fails e and e.message.starts_with("The visit has started")
    tab.click("Oven")
    tab.click("Finish visit")
    tab.click("Finish")

    expect home.chore("Oven").details.last_done == march(8)
    expect home.visit().booking.day == march(15)
    ann.send(home.pin("Oven"))
    tab.visit("/homes/{home.id}/history")
    expect tab.is_visible("Monday, Mar 8, 2027")
    expect tab.texts(css(".were-skipped li")) == ["Bath", "Mop"]
  })
}

test "a missed visit that was done on its booked day keeps that date" with test_tabs {
  play(() => {
    home = elm_road().booked()
    home.cleaner.send(home.pin("Oven"))
    wait(24h * 7 + 3h)
    tab = home.open(home.cleaner, "visit")
    tab.click("Start visit")
    tab.click("Done on Monday, Mar 1")
    expect home.pinned() == ["Oven"]
    tab.click("Oven")
    home.cleaner.send(home.finish())

    expect home.latest_report().day == march(1)
    expect home.chore("Oven").details.last_done == march(1)
    expect home.visit().booking.day == march(8)
  })
}

test "a late start keeps its day when Finish comes later, and the series keeps its weekday" {
  play(() => {
    home = elm_road().booked()
    wait(24h)
    home.start_and_tick(["Bath"], meant: :today)
    wait(24h)
    home.cleaner.send(home.finish())
    expect home.latest_report().day == march(2)
    expect home.chore("Bath").details.last_done == march(2)
    expect home.visit().booking.day == march(8)
  })
}

test "Start asks nothing until the booked day is over in the home's zone" with test_tabs {
  play(() => {
    // It's then 23:00 in New York, and already March 2 in UTC.
    home = elm_road(zone: "America/New_York").booked()
    wait(19h)
    tab = home.open(home.cleaner, "visit")
    tab.click("Start visit")
    tab.click("Bath")
    home.cleaner.send(home.finish())
    expect home.chore("Bath").details.last_done == march(1)
  })
}

test "a screen that was drawn before midnight still has to ask" with test_tabs {
  play(() => {
    home = elm_road().booked()
    wait(15h - 10s)
    tab = home.open(home.cleaner, "visit")
    tab.set_network(:offline)
    wait(15s)
    tab.click("Start visit")
    expect not tab.is_visible("Which day is this visit for?")
    tab.set_network(:ok)
    expect becomes_true(45s, () => tab.is_visible("Which day is this visit for?"))
    expect not home.visit().is_under_way

    tab.click("Being done today")
    expect becomes_true(45s, () => tab.is_visible("Checklist"))
    tab.click("Bath")
    home.cleaner.send(home.finish())
    expect home.chore("Bath").details.last_done == march(2)
  })
}

test "an answer about the booked day is refused once the visit has moved" {
  play(() => {
    home = elm_road().booked()
    wait(24h)
    home.rebook(on_day(each(2, 5)))
    expect home.start_and_tick([], meant: :booked(march(1))) fails e
      and e.message == "This visit's day has changed. Check it, and start again."
  })
}

test "of two starts that are sent at once for different days, one is refused" {
  play(() => {
    home = elm_road().booked()
    wait(24h)
    visit_id = home.visit().id
    starts = [
      Server.visits.start(home.id, visit_id, :booked(march(1))),
      Server.visits.start(home.id, visit_id, :today),
    ]

    simulate(only: [], () => {
      statuses = tasks.map_index(2, i => home.cleaner.post_call(starts[i]).status())
      expect statuses.sorted() == [200, 400]
      home.cleaner.send(home.finish())
      expect home.latest_report().day == march(if statuses[0] == 200 { 1 } else { 2 })
    })
  })
}

// Whether the visit's screen says so, and whether its card does.
fn say_not_finished(home: TestHome, person: TestClient) -> (Bool, Bool) {
  tab = home.open(person, "visit")
  on_screen = tab.screen().contains("not finished yet")
  tab.visit("/")
  on_card = tab.texts(css(".home-card .eyebrow"))[0].lower_ascii().contains("not finished yet")
  tab.close()
  (on_screen, on_card)
}

type Progress = not_started | started_on_time | started_early

test "a visit is \"not finished yet\" from the day after the one that it counts for"
    with test_tabs {
  set_time_limit(2m)
  play(() => {
    home = elm_road().booked()
    progress = each(Progress.not_started, :started_on_time, :started_early)
    if progress is :started_early { home.rebook(on_day(5)) }
    if progress is not :not_started { home.start_and_tick(["Bath", "Mop"]) }
    wait(14h)
    expect say_not_finished(home, home.cleaner) == (false, false)
    wait(1h)
    expect say_not_finished(home, home.cleaner) == (true, true)
  })
}

test "a late start for today isn't \"not finished yet\" until tomorrow" with test_tabs {
  set_time_limit(2m)
  play(() => {
    home = elm_road().booked()
    ann = home.client("ann")
    wait(24h)
    home.start_and_tick(["Bath"], meant: :today)
    expect say_not_finished(home, ann) == (false, false)
    tab = home.open(ann, "visit")
    expect tab.is_visible("It was started late, and counts for Tuesday, Mar 2.")
    tab.close()
    wait(24h)
    expect say_not_finished(home, ann) == (true, true)
  })
}

test "a client is told why a missed visit takes no pins" with test_tabs {
  play(() => {
    home = elm_road().booked()
    ann = home.client("ann")
    ann.send(home.pin("Oven"))
    wait(24h * 7 + 3h)
    tab = home.open(ann, "visit")
    expect tab.texts(css(".unfinished")) == [
      "The visit of Monday, Mar 1 is not finished yet. Pinning opens again once rosa has dealt with it.",
    ]

    expect not tab.is_visible("Pin Dust") and not tab.is_visible("Unpin Oven")
    for call in [home.pin("Dust"), home.unpin("Oven")] {
      expect ann.send(call) fails e and e.message.starts_with("The visit has started")
    }
  })
}

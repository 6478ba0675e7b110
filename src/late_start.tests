// A visit that's started after its booked day.
import tasks
import test_tabs { css }
import server/scenarios { becomes_true, wait }
import ./history
import ./main { play }
import ./model/chore { march }
import ./scene { elm_road, on_day }
import ./visits

with scenarios

test "a missed visit that's done today is dated today, and the next is a week on" with test_tabs {
  play(() => {
    home = elm_road().booked()
    ann = home.client("ann")
    ann.send(home.pin("Oven"))
    wait(24h * 7 + 3h)
    tab = home.open(home.cleaner, "visit")
    before = home.visit()
    tab.click("Start visit")
    tab.click("Cancel")
    expect home.visit() == before and not tab.is_visible("Which day is this visit for?")

    tab.click("Start visit")
    tab.click("Being done today")
    expect home.pinned() == ["Oven"]
    expect ann.send(home.pin("Dust")) fails e and e.message.starts_with("The visit has started")
    tab.click("Oven")
    tab.click("Finish visit")
    tab.click("Finish")

    expect home.chore("Oven").details.last_done == march(8)
    expect home.visit().booking.day == march(15)
    ann.send(home.pin("Oven"))
    tab.visit("/homes/{home.id}/history")
    expect tab.is_visible("Monday, Mar 8, 2027")
    expect tab.texts(css(".were-skipped li")) == ["Bath", "Mop"]
  })
}

test "a missed visit that was done on its booked day keeps that date" with test_tabs {
  play(() => {
    home = elm_road().booked()
    home.cleaner.send(home.pin("Oven"))
    wait(24h * 7 + 3h)
    tab = home.open(home.cleaner, "visit")
    tab.click("Start visit")
    tab.click("Done on Monday, Mar 1")
    expect home.pinned() == ["Oven"]
    tab.click("Oven")
    home.cleaner.send(home.finish())

    expect home.cleaner.send(Server.history.list(home.id, none)).reports[0].day == march(1)
    expect home.chore("Oven").details.last_done == march(1)
    expect home.visit().booking.day == march(8)
  })
}

test "a late start keeps its day when Finish comes later, and the series keeps its weekday" {
  play(() => {
    home = elm_road().booked()
    wait(24h)
    home.start_and_tick(["Bath"], meant: :today)
    wait(24h)
    home.cleaner.send(home.finish())
    expect home.cleaner.send(Server.history.list(home.id, none)).reports[0].day == march(2)
    expect home.chore("Bath").details.last_done == march(2)
    expect home.visit().booking.day == march(8)
  })
}

test "Start asks nothing until the booked day is over in the home's zone" with test_tabs {
  play(() => {
    // It's then 23:00 in New York, and already March 2 in UTC.
    home = elm_road(zone: "America/New_York").booked()
    wait(19h)
    tab = home.open(home.cleaner, "visit")
    tab.click("Start visit")
    tab.click("Bath")
    home.cleaner.send(home.finish())
    expect home.chore("Bath").details.last_done == march(1)
  })
}

test "a screen that was drawn before midnight still has to ask" with test_tabs {
  play(() => {
    home = elm_road().booked()
    wait(15h - 10s)
    tab = home.open(home.cleaner, "visit")
    tab.set_network(:offline)
    wait(15s)
    tab.click("Start visit")
    expect not tab.is_visible("Which day is this visit for?")
    tab.set_network(:ok)
    expect becomes_true(45s, () => tab.is_visible("Which day is this visit for?"))
    expect not home.visit().is_under_way

    tab.click("Being done today")
    expect becomes_true(45s, () => tab.is_visible("Checklist"))
    tab.click("Bath")
    home.cleaner.send(home.finish())
    expect home.chore("Bath").details.last_done == march(2)
  })
}

test "an answer about the booked day is refused once the visit has moved" {
  play(() => {
    home = elm_road().booked()
    wait(24h)
    home.rebook(on_day(each(2, 5)))
    expect home.start_and_tick([], meant: :booked(march(1))) fails e
      and e.message == "This visit's day has changed. Check it, and start again."
  })
}

test "of two starts that are sent at once for different days, one is refused" {
  play(() => {
    home = elm_road().booked()
    wait(24h)
    visit_id = home.visit().id
    starts = [
      Server.visits.start(home.id, visit_id, :booked(march(1))),
      Server.visits.start(home.id, visit_id, :today),
    ]

    simulate(only: [], () => {
      statuses = tasks.map_index(2, i => home.cleaner.post_call(starts[i]).status())
      expect statuses.sorted() == [200, 400]
      home.cleaner.send(home.finish())
      expect home.cleaner.send(Server.history.list(home.id, none)).reports[0].day
        == march(if statuses[0] == 200 { 1 } else { 2 })
    })
  })
}

// What becomes of a visit's plan once the cleaner has pressed Start.
import test_tabs { css }
import server/scenarios { kill, wait }
import ./chores
import ./history
import ./main { play }
import ./model/chore { march, weekly }
import ./scene { elm_road }

with scenarios

test "a chore that's added during a visit waits under \"If there's time\"" with test_tabs {
  set_time_limit(2m)
  play(() => {
    home = elm_road().booked()
    (rosa, ann) = (home.cleaner, home.client("ann"))
    home.start_and_tick(["Bath", "Mop"])
    rosa.send(Server.chores.add(home.id, weekly("Garage", 130, 40)))
    if each(false, true) {
      kill()
      scenarios.start([])
    }

    for person in [rosa, ann] {
      tab = home.open(person, "visit")
      expect tab.texts(css(".planned b")) == ["Bath", "Mop", "Dust", "Beds"]
      expect tab.is_visible("2 of 4 done") and tab.is_visible("2 h 50 min of 3 h planned")
      expect tab.texts(css(".left-out b")) == ["Garage", "Oven", "Windows"]
      tab.visit("/")
      expect tab.count(css(".stretch")) == 4
      tab.close()
    }

    rosa.send(home.finish())
    report = ann.send(Server.history.list(home.id, none)).reports[0]
    expect report.done.map(it => it.name) == ["Bath", "Mop"]
    expect report.skipped.map(it => it.name) == ["Dust", "Beds"]
    expect home.visit().booking.day == march(8)
    expect home.visit().planned.map(it => it.chore.details.name) == ["Garage", "Dust"]
  })
}

test "a late finish doesn't report as skipped a chore that was added since" {
  play(() => {
    home = elm_road().booked()
    home.start_and_tick(["Bath", "Mop"])
    wait(24h * 7)
    home.cleaner.send(Server.chores.add(home.id, weekly("Sink", 10, 40)))
    home.cleaner.send(home.finish())
    report = home.cleaner.send(Server.history.list(home.id, none)).reports[0]
    expect report.day == march(1) and report.skipped.map(it => it.name) == ["Dust", "Beds"]
    expect home.visit().booking.day == march(8)
  })
}

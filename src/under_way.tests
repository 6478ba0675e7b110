// What becomes of a visit's plan once the cleaner has pressed Start.
import test_tabs { css }
import server/scenarios { wait }
import ./main { play }
import ./model/chore { ChoreDetails, march, weekly }
import ./model/visit { Booking }
import ./overview
import ./scene { elm_road, on_day, restart_server }

with scenarios

test "a chore that's added during a visit waits under \"If there's time\"" with test_tabs {
  set_time_limit(2m)
  play(() => {
    home = elm_road().booked()
    (rosa, ann) = (home.cleaner, home.client("ann"))
    home.start_and_tick(["Bath", "Mop"])
    home.add_chore(weekly("Garage", 130, 40))
    if each(false, true) { restart_server() }

    for person in [rosa, ann] {
      tab = home.open(person, "visit")
      expect tab.texts(css(".planned b")) == ["Bath", "Mop", "Dust", "Beds"]
      expect tab.is_visible("2 of 4 done") and tab.is_visible("2 h 50 min of 3 h planned")
      expect tab.texts(css(".left-out b")) == ["Garage", "Oven", "Windows"]
      tab.visit("/")
      expect tab.count(css(".stretch")) == 4
      tab.close()
    }

    rosa.send(home.finish())
    report = home.latest_report(reader: ann)
    expect report.done.map(it => it.name) == ["Bath", "Mop"]
    expect report.skipped.map(it => it.name) == ["Dust", "Beds"]
    expect home.visit().booking.day == march(8)
    expect home.visit().planned.map(it => it.chore.details.name) == ["Garage", "Dust"]
  })
}

test "a late finish doesn't report as skipped a chore that was added since" {
  play(() => {
    home = elm_road().booked()
    home.start_and_tick(["Bath", "Mop"])
    wait(24h * 7)
    home.add_chore(weekly("Sink", 10, 40))
    home.cleaner.send(home.finish())
    report = home.latest_report()
    expect report.day == march(1) and report.skipped.map(it => it.name) == ["Dust", "Beds"]
    expect home.visit().booking.day == march(8)
  })
}

test "a planned chore keeps its minutes, and a pin its cost, until the start is undone"
    with test_tabs {
  play(() => {
    home = elm_road().booked()
    home.cleaner.send(home.pin("Oven"))
    home.start_and_tick([])
    home.edit_chore("Bath", it => { it.minutes = 20 })
    tab = home.open(home.cleaner, "visit")
    expect tab.texts(css(".planned b")) == ["Oven", "Bath", "Mop"]
    expect tab.texts(css(".planned .facts"))[1] == "1 h · 20 days overdue"
    expect tab.is_visible("2 h 35 min of 3 h planned")
    expect tab.is_visible("Pushed out “Dust” and “Beds”")

    tab.click("Visit options")
    tab.click("Undo the start")
    expect tab.texts(css(".planned b")) == ["Oven", "Bath", "Mop", "Dust", "Beds"]
    expect tab.is_visible("3 h of 3 h planned") and tab.is_visible("Pushed out nothing")
  })
}

test "a new length leaves the plan alone, and nothing replaces a removed chore" with test_tabs {
  play(() => {
    home = elm_road().booked()
    home.start_and_tick([])
    tab = home.open(home.cleaner, "visit")
    tab.click("Visit options")
    tab.click("Change the day or length")
    tab.type("Minutes booked", "169")
    tab.click("Save")
    expect tab.is_visible("This visit is under way, and its checklist takes 170 minutes.")
    tab.type("Minutes booked", "170")
    tab.click("Save")
    expect tab.is_visible("2 h 50 min of 2 h 50 min planned")

    home.rebook(Booking { ..on_day(1), minutes: 240 })
    tab.reload()
    expect tab.texts(css(".planned b")) == ["Bath", "Mop", "Dust", "Beds"]
    home.remove_chore("Dust")
    tab.reload()
    expect tab.texts(css(".planned b")) == ["Bath", "Mop", "Beds"]
    expect tab.is_visible("2 h 20 min of 4 h planned")

    home.edit_chore("Mop", it => { it.name = "Floors" })
    home.cleaner.send(home.finish())
    tab.visit("/homes/{home.id}/history")
    expect tab.texts(css(".were-skipped li")) == ["Bath", "Floors", "Beds"]
  })
}

test "a new name or room shows at once, and a removed chore leaves the list beside its pin" {
  play(() => {
    home = elm_road().booked()
    home.cleaner.send(home.pin("Oven"))
    home.start_and_tick(["Oven"])
    home.edit_chore("Oven", it => {
      it = ChoreDetails { name: "Stove", room: :kitchen, minutes: 5, every_days: 30 }
    })

    home.edit_chore("Beds", it => { it.name = "Linen" })
    home.remove_chore("Dust")
    home.add_chore(weekly("Dust", 30, 5))
    stove = home.visit().planned[0]
    expect stove.chore.details == ChoreDetails { ..weekly("Stove", 50, 0), room: :kitchen }
    expect stove.pushes_out == ["Linen"]
    expect home.cleaner.send(Server.overview.list())[0].pinned == ["Stove"]

    home.cleaner.send(home.finish())
    report = home.latest_report()
    expect report.done.map(it => "{it.name}, {it.room.name}, {it.minutes}")
      == ["Stove, kitchen, 50"]
    expect home.chore("Stove").details == ChoreDetails {
      name: "Stove",
      room: :kitchen,
      minutes: 5,
      every_days: 30,
      last_done: march(1),
    }
  })
}

test "a pinned chore still can't be removed during a visit, or made too long for it" {
  play(() => {
    home = elm_road().booked()
    home.cleaner.send(home.pin("Oven"))
    home.start_and_tick([])
    expect home.remove_chore("Oven") fails e and e.message.contains("pinned")
    expect home.edit_chore("Oven", it => { it.minutes = 181 }) fails e
      and e.message.contains("pinned")
  })
}

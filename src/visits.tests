import test_tabs { BrowserTab, css }
import server/scenarios { becomes_true, wait }
import ./main { play }
import ./model/chore { march }
import ./scene { elm_road, on_day, restart_server }
import ./next_visit

with scenarios

test "a booked visit is filled with the most overdue chores that fit" with test_tabs {
  play(() => {
    home = elm_road()
    tab = home.open(home.cleaner, "visit")
    tab.click("Book a visit")
    tab.type("Day", "2027-02-28")
    tab.type("Start time", "10:00")
    tab.click("Book")
    expect tab.is_visible("That day has already passed.")
    tab.type("Day", "2027-03-03")
    tab.click("Book")

    expect tab.is_visible("Wednesday, Mar 3") and tab.is_visible("2 h 50 min of 3 h planned")
    expect tab.texts(css(".planned b")) == ["Bath", "Mop", "Dust", "Beds"]
    expect tab.texts(css(".left-out b")) == ["Oven", "Windows"]
    expect tab.texts(css(".left-out .facts"))
      == ["50 min · 2 days overdue", "2 h 20 min · Not due for 1 day"]
    expect tab.texts(css(".time-scale span")) == ["10:00 AM", "11:00 AM", "12:00 PM", "1:00 PM"]
  })
}

test "a shorter visit is planned again and drawn to scale, and can be canceled" with test_tabs {
  play(() => {
    home = elm_road().booked()
    tab = home.open(home.cleaner, "visit")
    tab.click("Visit options")
    tab.click("Change the day or length")
    tab.type("Minutes booked", "100")
    tab.click("Save")
    expect tab.is_visible("10:00 AM to 11:40 AM · 1 h 30 min of 1 h 40 min planned")
    expect tab.texts(css(".stretch .name")) == ["Bath", "Dust"]
    expect tab.attribute(css(".mark", text: "11:00 AM"), "style")?.contains("left: 60%") == true
    expect tab.attribute(css(".stretch:first-child"), "style")?.contains("width: 60%") == true
    expect tab.attribute(css(".stretch:last-child"), "style")?.contains("width: 30%") == true

    tab.click("Visit options")
    tab.click("Cancel the visit")
    tab.click("Cancel it")
    expect tab.is_visible("No visit is booked")
  })
}

test "a screen that's out of date can't book over a visit, or cancel one that has moved" {
  play(() => {
    home = elm_road().booked()
    (rosa, visit) = (home.cleaner, home.visit())
    expect home.book(on_day(9)) fails e and e.message == "The next visit is already booked."
    home.rebook(on_day(5))
    expect rosa.send(Server.visits.cancel(home.id, visit.id, Seen.of(visit.booking))) fails e
      and e.code == "changed_elsewhere"
    expect home.visit().booking.day == march(5)
  })
}

test "a client follows along as the cleaner ticks chores off" with test_tabs {
  play(() => {
    home = elm_road().booked()
    (rosa, ann) = (home.open(home.cleaner, "visit"), home.open(home.client("ann"), "visit"))
    expect not ann.is_visible("Start visit")
    rosa.click("Start visit")
    for name in ["Bath", "Mop", "Oven", "Mop"] { rosa.click(name) }
    expect becomes_true(5s, () => ann.texts(css(".done b")) == ["Bath", "Oven"])
    expect ann.is_visible("1 of 4 done") and ann.is_disabled("Dust")
  })
}

test "starting early locks the pins, until the cleaner undoes it" with test_tabs {
  play(() => {
    home = elm_road().booked()
    home.rebook(on_day(5))
    (rosa, ann) = (home.open(home.cleaner, "visit"), home.client("ann"))
    rosa.click("Start visit")
    rosa.click("Start today")
    expect ann.send(home.pin("Oven")) fails e and e.message.starts_with("The visit has started")
    expect home.rebook(on_day(6)) fails e and e.message.contains("under way")

    rosa.click("Visit options")
    rosa.click("Undo the start")
    ann.send(home.pin("Oven"))
  })
}

test "ticks need a started visit, outlast a crash, and aren't lost to an undo" {
  play(() => {
    home = elm_road().booked()
    (rosa, visit_id) = (home.cleaner, home.visit().id)
    expect rosa.send(Server.visits.tick(home.chore("Mop").id, home.id, visit_id, true)) fails e
      and e.message == "Start the visit first."
    home.start_and_tick(["Mop"])
    restart_server()
    rosa.send(Server.visits.start(home.id, visit_id, none))
    expect home.undo_start() fails e and e.message.contains("ticked")
    expect home.visit().planned.map(it => it.is_done) == [false, true, false, false]
  })
}

test "finishing books the next visit, which begins with the chore that was skipped" with test_tabs {
  play(() => {
    home = elm_road().booked()
    home.cleaner.send(home.pin("Oven"))
    home.start_and_tick(["Oven", "Mop", "Beds"])
    tab = home.open(home.cleaner, "visit")
    tab.click("Finish visit")
    expect tab.is_visible("Finish with 3 chores done?")
    expect tab.is_visible("Skipped: “Bath”. A skipped chore keeps its place in line.")

    // If the call were saved twice, the next visit would be on March 15.
    tab.set_network(each(:ok, :lost_reply(1)))
    tab.click("Finish")
    expect becomes_true(
      45s,
      () => tab.is_visible("That visit is finished, and is now under Past visits."),
    )
    expect tab.is_visible("Monday, Mar 8") and tab.is_visible("0 of 3 pins used")
    expect tab.texts(css(".planned b")) == ["Bath", "Dust", "Oven", "Beds"]
    expect tab.texts(css(".planned .lateness"))
      == ["27 days overdue", "12 days overdue", "Due", "Due"]
  })
}

test "chores that are ticked days afterward count as done on the day of the visit" {
  play(() => {
    home = elm_road().booked()
    wait(72h)
    home.start_and_tick(["Mop"], meant: :booked(march(1)))
    home.cleaner.send(home.finish())
    expect home.chore("Mop").details.last_done == march(1)
  })
}

test "a single visit that's done early counts from that day, and books no other" {
  play(() => {
    home = elm_road().booked()
    home.rebook(Booking { ..on_day(5), repeat: :once })
    home.start_and_tick(["Mop"])
    home.cleaner.send(home.finish())
    expect home.chore("Mop").details.last_done == march(1)
    expect home.cleaner.send(Server.next_visit.show(home.id)) is none
  })
}

test "a pin or a Finish that was meant for one visit doesn't land on the next" {
  play(() => {
    home = elm_road().booked()
    late_pin = home.pin("Oven")
    home.start_and_tick([])
    finishing = home.finish()
    home.cleaner.send(finishing)
    for call in [late_pin, finishing] {
      expect home.cleaner.send(call) fails e
        and e.message == "That visit has been finished or canceled."
    }
  })
}

test "a visit isn't finished from a screen that's missing a tick" {
  play(() => {
    home = elm_road().booked()
    finishing = home.finish()
    home.start_and_tick(["Mop"])
    expect home.cleaner.send(finishing) fails e and e.code == "changed_elsewhere"
  })
}

test "where a name doesn't fit in the time bar, its room's icon shows if that does" with test_tabs {
  play(() => {
    home = elm_road().booked()
    home.edit_chore("Mop", it => { it.name = "Mop the hall and the stairs" })
    home.edit_chore("Beds", it => { it.minutes = 5 })
    tab = home.open(home.cleaner, "visit")
    expect tab.texts(css(".stretch .name")) == ["Bath", "Mop the hall and the stairs", "Dust"]
    expect icons_shown(tab) == [false, false, false, true]

    tab.resize(390, 800)
    expect tab.texts(css(".stretch .name")) == ["Bath", "Dust"]
    expect icons_shown(tab) == [false, true, false, false]
  })
}

fn icons_shown(tab: BrowserTab) -> List<Bool> {
  [1, 2, 3, 4].map(place => tab.is_visible(css(".stretch:nth-child({place}) .symbol")))
}

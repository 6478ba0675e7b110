// Short stories that each cross several features.
import test_tabs { css }
import server/scenarios { wait }
import ./account { joined }
import ./clients
import ./main { play }
import ./model/chore { ChoreDetails, march }
import ./model/visit { Booking }
import ./scene { elm_road, on_day }

with scenarios

test "with both basics aside, a visit can shrink to its one pin, and then has no room for them" {
  play(() => {
    home = elm_road().with_basics().booked()
    for name in ["Vacuum", "Toilet"] { home.cleaner.send(home.set_aside(name)) }
    home.cleaner.send(home.pin("Windows"))
    expect home.plan() == "Windows, Dust: 170"
    expect home.rebook(Booking { ..on_day(1), minutes: 139 }) fails e
      and e.message
        == "The pinned chores would need 140 minutes, in a visit of 139. Unpin a chore first."
    home.rebook(Booking { ..on_day(1), minutes: 140 })
    expect home.plan() == "Windows: 140"
    expect home.cleaner.send(home.put_back("Toilet")) fails e
      and e.message
        == "The pinned chores and the basics would need 155 minutes, in a visit of 140. Unpin a chore first."
  })
}

test "the latest pin is the one that's left behind, though it's the most overdue" with test_tabs {
  play(() => {
    home = elm_road().with_basics().booked()
    home.cleaner.send(home.set_aside("Vacuum"))
    for name in ["Beds", "Oven", "Bath"] { home.cleaner.send(home.pin(name)) }
    tab = home.open(home.cleaner, "visit")
    for target in ["Start visit", "Finish visit"] { tab.click(target) }
    expect tab.is_visible("Won't carry over: “Bath”.")
    tab.click("Finish")
    expect home.visit().booking.day == march(8)
    expect home.plan() == "Beds, Oven, Vacuum, Toilet, Mop: 180"
  })
}

test "a single visit that's made to repeat while it's under way carries its pins" with test_tabs {
  play(() => {
    home = elm_road().with_basics().booked()
    home.rebook(Booking { ..on_day(1), repeat: :once })
    for name in ["Oven", "Beds", "Dust"] { home.cleaner.send(home.pin(name)) }
    tab = home.open(home.cleaner, "visit")
    for target in ["Start visit", "Finish visit"] { tab.click(target) }
    expect tab.is_visible("Won't carry over: “Dust”, “Beds”, and “Oven”.")

    for target in ["Not yet", "Visit options", "Change the day or length"] { tab.click(target) }
    tab.type("Repeat", "Every 2 weeks")
    for target in ["Save", "Finish visit"] { tab.click(target) }
    expect not tab.has_text(css("dialog[open]"), "carry over")
    tab.click("Finish")
    expect home.visit().booking.day == march(15) and home.pinned() == ["Dust", "Beds", "Oven"]
  })
}

test "a basic that's aside, and is removed during the visit, isn't reported" with test_tabs {
  play(() => {
    home = elm_road().with_basics().booked()
    for name in ["Vacuum", "Toilet"] { home.cleaner.send(home.set_aside(name)) }
    home.start_and_tick(["Bath"])
    home.remove_chore("Vacuum")
    tab = home.open(home.cleaner, "visit")
    tab.click("Finish visit")
    expect tab.texts(css("dialog[open] p")) == [
      "Skipped: “Mop”, “Dust”, and “Beds”. A skipped chore keeps its place in line.",
      "Set aside: “Toilet”.",
    ]

    for target in ["Finish", "Past visits"] { tab.click(target) }
    expect tab.texts(css(".were-skipped li")) == ["Mop", "Dust", "Beds"]
    expect tab.texts(css(".were-set-aside li")) == ["Toilet"]
    expect home.visit().booking.day == march(8)
    expect home.plan() == "Toilet, Mop, Dust, Beds, Oven: 175"
  })
}

test "a visit that's started a week early dates its work, and its skipped pin, that early"
    with test_tabs {
  play(() => {
    home = elm_road().with_basics().booked()
    home.rebook(on_day(8))
    home.cleaner.send(home.pin("Oven"))
    home.start_and_tick([])
    wait(24h * 7 + 3h)
    tab = home.open(home.cleaner, "visit")
    for target in ["Bath", "Finish visit", "Finish"] { tab.click(target) }
    expect home.latest_report().day == march(1)
    expect home.chore("Bath").details.last_done == march(1)
    expect home.visit().booking.day == march(15)
    expect home.plan() == "Oven, Vacuum, Toilet, Mop, Dust: 175"
    expect tab.texts(css(".carried")) == ["Skipped on Mar 1"]
    expect tab.texts(css("li:has(.carried) b")) == ["Oven"]
  })
}

test "a new chore is found by its name and room or by one cell, even a hidden one" with test_tabs {
  play(() => {
    home = elm_road().with_basics().booked()
    cafe = ChoreDetails { name: "Café table", room: :kitchen, minutes: 10, every_days: 14 }
    home.add_chore(cafe)
    tab = home.open(home.cleaner, "chores")
    for typed in ["cafe", "CAFÉ kitchen", "not yet", "2 weeks"] {
      tab.type("Search", typed)
      expect tab.texts(css("tbody b")) == ["Café table"]
    }

    tab.type("Search", "kitchen 10 min")
    expect tab.texts(css("tbody b")).is_empty()

    tab.click("Columns")
    tab.click(css("label", showing: "Takes"))
    tab.press("escape")
    tab.type("Search", "10 min")
    expect tab.texts(css("tbody b")) == ["Café table"] and not tab.has_text(css("tbody"), "10 min")
  })
}

test "a client who leaves the home leaves their pin and its unused link behind" {
  play(() => {
    home = elm_road().with_basics().booked()
    (ann, unused) = (home.client("ann"), home.new_code())
    ann.send(home.pin("Oven"))
    ann.send(Server.clients.leave(home.id))
    expect home.pinned() == ["Oven"]
    bo = joined("bo")
    bo.send(Server.clients.accept(home.id, unused))
    bo.send(home.unpin("Oven"))
    expect home.plan() == "Vacuum, Toilet, Bath, Mop: 155"
  })
}

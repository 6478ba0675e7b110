import calls { Edit }
import tasks
import test_tabs { css }
import server/scenarios { becomes_true, wait }
import ./main { play }
import ./model/chore { weekly }
import ./model/home { HomeDetails }
import ./model/visit { Booking }
import ./scene { Stage, elm_road, on_day, restart_server }
import ./chores
import ./homes
import ./visits

with scenarios

test "a client sees what a pin would push out, pins it, and changes their mind" with test_tabs {
  play(() => {
    home = elm_road().booked()
    tab = home.open(home.client("ann"), "visit")
    expect tab.texts(css(".cost"))
      == ["Would push out “Dust” and “Beds”", "Would push out “Bath”, “Mop”, and “Beds”"]
    tab.hover("Pin Oven")
    expect tab.texts(css(".at-risk .name")) == ["Dust", "Beds"]

    tab.click("Pin Oven")
    expect tab.texts(css(".planned b")) == ["Oven", "Bath", "Mop"]
    expect tab.texts(css(".stretch.pinned .name")) == ["Oven"]
    expect tab.texts(css(".left-out b")) == ["Dust", "Beds", "Windows"]
    expect tab.texts(css(".cost")) == [
      "Pushed out “Dust” and “Beds”",
      "Would push out “Mop”",
      "Would push out “Mop”",
      "Too long to pin. The other pins leave 2 h 10 min.",
    ]
    expect tab.is_disabled("Pin Windows") and tab.is_visible("1 of 3 pins used")
    expect tab.is_visible("2 h 35 min of 3 h planned")

    tab.click("Unpin Oven")
    expect tab.texts(css(".planned b")) == ["Bath", "Mop", "Dust", "Beds"]
  })
}

test "everyone is shown what a pin pushed out, at each stage of a visit" with test_tabs {
  set_time_limit(2m)
  play(() => {
    home = elm_road().booked()
    ann = home.client("ann")
    ann.send(home.pin("Oven"))
    home.reach(each(Stage.open, :time_has_come, :under_way), ticked: ["Mop"])
    tab = home.open(if each(true, false) { ann } else { home.cleaner }, "visit")
    expect tab.is_visible("Pushed out “Dust” and “Beds”")
  })
}

test "pins may fill a visit exactly, but not go a minute over" {
  play(() => {
    home = elm_road().booked()
    ann = home.client("ann")
    home.rebook(Booking { ..on_day(1), minutes: 109 })
    expect ann.send(home.pin("Windows")) fails e
      and e.message
        == "This takes longer than the whole visit. This pin would need a visit of 140 minutes."
    ann.send(home.pin("Oven"))
    expect ann.send(home.pin("Bath")) fails e
      and e.message
        == "Too long to pin. The other pins leave 59 min. This pin would need a visit of 110 minutes."
    home.rebook(Booking { ..on_day(1), minutes: 110 })
    ann.send(home.pin("Bath"))
    expect home.pinned() == ["Bath", "Oven"]
  })
}

test "a fourth pin is refused" {
  play(() => {
    home = elm_road().booked()
    for name in ["Dust", "Beds", "Mop"] { home.cleaner.send(home.pin(name)) }
    expect home.client("ann").send(home.pin("Oven")) fails e
      and e.message.starts_with("All 3 pins are in use")
  })
}

test "the cleaner can't squeeze out a pin by changing the visit or the chore" {
  play(() => {
    home = elm_road().booked()
    home.client("ann").send(home.pin("Oven"))
    expect home.rebook(Booking { ..on_day(1), minutes: 49 }) fails e
      and e.message.contains("pinned")
    expect home.edit_chore("Oven", it => { it.minutes = 181 }) fails e
      and e.message.contains("pinned")
    expect home.remove_chore("Oven") fails e and e.message.contains("pinned")
    home.rebook(on_day(4))
    expect home.pinned() == ["Oven"]
  })
}

test "of two pins that are sent at once and don't both fit, one is refused" {
  play(() => {
    home = elm_road().booked()
    (people, wanted) =
      ([home.client("ann"), home.client("bo")], [home.pin("Oven"), home.pin("Windows")])
    simulate(only: [], () => {
      replies = tasks.map_index(2, i => people[i].post_call(wanted[i]))
      expect replies.map(it => it.status()).sorted() == [200, 400]
    })

    expect home.pinned().size == 1
  })
}

type Squeeze = shorten_visit | lengthen_chore | remove_chore

test "a pin that races with the cleaner's change is either refused or kept in the visit" {
  squeeze = each(Squeeze.shorten_visit, :lengthen_chore, :remove_chore)
  play(() => {
    home = elm_road().booked()
    (rosa, ann, oven, visit) = (home.cleaner, home.client("ann"), home.chore("Oven"), home.visit())
    pinning = home.pin("Oven")
    shorter = Edit.of(visit.booking, Booking { ..visit.booking, minutes: 49 })
    longer = Edit.of(oven.details, weekly("Oven", 181, 0))
    simulate(only: [], () => {
      replies = tasks.map_index(2, i => match squeeze {
        _ if i == 0 => ann.post_call(pinning)
        :shorten_visit => rosa.post_call(Server.visits.rebook(home.id, visit.id, shorter))
        :lengthen_chore => rosa.post_call(Server.chores.update(home.id, oven.id, longer))
        :remove_chore =>
          rosa.post_call(Server.chores.remove(home.id, oven.id, Seen.of(oven.details)))
      })

      refusal = if squeeze is :remove_chore { 404 } else { 400 }
      expect (replies[0].status(), replies[1].status())
        == if home.pinned().has("Oven") { (200, 400) } else { (refusal, 200) }
    })
  })
}

test "a pin isn't saved if its cost changes while it's on its way" with test_tabs {
  play(() => {
    home = elm_road().booked()
    (ann, bo) = (home.open(home.client("ann"), "visit"), home.client("bo"))
    ann.set_network(:late_request(2s))
    ann.click("Pin Oven")
    bo.send(home.pin("Beds"))
    expect becomes_true(10s, () => ann.has_text(css("body"), "The plan has just changed."))
    expect home.pinned() == ["Beds"]
  })
}

test "a pin is saved once on a bad network, and outlasts a restart" with test_tabs {
  play(() => {
    home = elm_road().booked()
    tab = home.open(home.client("ann"), "visit")
    tab.set_network(each(:lost_request(1), :lost_reply(1)))
    tab.click("Pin Oven")
    expect becomes_true(45s, () => tab.is_visible("1 of 3 pins used"))
    restart_server()
    expect home.pinned() == ["Oven"]
  })
}

test "pins lock at the booked time in the home's zone, even if the cleaner presses nothing" {
  play(() => {
    home = elm_road(zone: "America/New_York").booked()
    ann = home.client("ann")
    wait(6h - 1m)
    ann.send(home.pin("Oven"))
    wait(1m)
    for call in [home.pin("Dust"), home.unpin("Oven")] {
      expect ann.send(call) fails e
        and e.message == "The visit has started, so its pins can't be changed."
    }
  })
}

test "an open screen loses its pin buttons when the time comes" with test_tabs {
  play(() => {
    home = elm_road().booked()
    ann = home.client("ann")
    wait(59m)
    tab = home.open(ann, "visit")
    expect tab.is_visible("Pin Oven")
    wait(1m)
    expect tab.is_visible("Pins are locked") and not tab.is_visible("Pin Oven")
  })
}

test "correcting the home's time zone moves the moment when its pins lock" {
  play(() => {
    home = elm_road().booked()
    was = HomeDetails { name: "Elm Road" }
    expect not home.visit().has_started
    change = Edit.of(was, HomeDetails { ..was, zone: "Europe/Berlin" })
    _ = home.cleaner.send(Server.homes.update(home.id, change))
    expect home.visit().has_started
  })
}

test "a missed visit's pins open again only if the cleaner moves it to a later time" {
  play(() => {
    home = elm_road().booked()
    ann = home.client("ann")
    wait(2h)
    home.rebook(Booking { ..on_day(1), minutes: 200 })
    home.start_and_tick([])
    home.undo_start()
    expect ann.send(home.pin("Oven")) fails e and e.message.starts_with("The visit has started")
    home.rebook(on_day(2))
    ann.send(home.pin("Oven"))
  })
}

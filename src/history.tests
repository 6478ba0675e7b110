import calls { Edit, Seen }
import test_tabs { css }
import server/scenarios { stored_rows, wait }
import ./homes
import ./main { play }
import ./model/home { HomeDetails }
import ./model/visit { Booking }
import ./scene { Stage, TestHome, elm_road }
import ./visits

with scenarios

test "a client sees what was done and skipped, and what has been waiting longest" with test_tabs {
  play(() => {
    home = elm_road().booked()
    home.cleaner.send(home.pin("Oven"))
    home.start_and_tick(["Mop", "Beds"])
    home.cleaner.send(home.finish(note: "The oven was still hot."))

    tab = home.open(home.client("ann"), "history")
    expect tab.is_visible("Monday, Mar 1, 2027") and tab.is_visible("2 done · 1 h 20 min")
    expect tab.texts(css(".were-done li")) == ["Mop", "Beds"]
    expect tab.texts(css(".were-skipped li")) == ["Oven Carried over", "Bath"]
    expect tab.texts(css("li:has([aria-label=Pinned])")) == ["Oven Carried over"]
    expect tab.is_visible("The oven was still hot.")
    expect tab.texts(css(".waiting b")) == ["Bath", "Dust"]
    expect tab.texts(css(".waiting .lateness")) == ["20 days overdue", "5 days overdue"]
    expect tab.attribute(css("li:last-child .wait"), "style")?.contains("width: 25%") == true
  })
}

test "the next visit's screen links to what has been waiting longest" with test_tabs {
  play(() => {
    home = elm_road()
    stage: Stage? = each(none, :open, :under_way)
    if stage is some(reached) { home.booked().reach(reached) }
    tab = home.open(home.client("ann"), "visit")
    tab.click("Waiting longest")
    expect tab.texts(css(".waiting b")) == ["Bath", "Mop", "Dust", "Beds"]
  })
}

test "past visits come newest first, a page at a time" with test_tabs {
  play(() => {
    home = elm_road().booked()
    empty = home.open(home.cleaner, "history")
    expect empty.is_visible("No visit has been finished yet.")
    empty.close()
    for number in 1..=10 {
      if number == 6 { wait(24h) }
      home.start_and_tick(["Bath", "Mop", "Dust", "Beds", "Oven"])
      home.cleaner.send(home.finish(note: "{number}"))
    }

    tab = home.open(home.cleaner, "history")
    expect tab.is_visible("Nothing is overdue.")
    expect tab.texts(css(".report .note")) == ["10", "9", "8", "7", "6", "5", "4", "3"]
    tab.click("Older visits")
    expect tab.texts(css(".report .note")) == ["2", "1"]
  })
}

test "deleting a home deletes its past visits" {
  play(() => {
    home = elm_road().booked()
    home.start_and_tick([])
    home.cleaner.send(home.finish())
    expect stored_rows("reports").size == 1
    details = home.cleaner.send(Server.homes.one(home.id)).details
    home.cleaner.send(Server.homes.delete(home.id, Seen.of(details)))
    expect stored_rows("reports").is_empty()
  })
}

test "a home can't have a sixth visit in one day, but can have it the next day" {
  play(() => {
    home = elm_road().booked()
    expect finish_until_refused(home) == 5
    expect home.start_and_tick([]) fails e
      and e.message == "A home can have up to 5 visits in a day. Keep this one for another day."
    wait(24h)
    expect finish_until_refused(home) == 5
  })
}

type Trick = book_today | book_afresh | move_east | move_west | wait_a_day

test "whatever its cleaner tries, a home's past visits grow only with the calendar" (
  tricks: [Trick; 6],
) {
  set_time_limit(5m)
  play(() => {
    home = elm_road().booked()
    var days = Set.of([home.visit().today])
    for trick in tricks {
      play_trick(home, trick)
      _ = days.add(home.visit().today)
      _ = finish_until_refused(home)
      expect stored_rows("reports").size <= 5 * days.size
    }
  })
}

fn play_trick(home: TestHome, trick: Trick) {
  (rosa, visit) = (home.cleaner, home.visit())
  match trick {
    :book_today => home.rebook(Booking { ..visit.booking, day: visit.today })
    :book_afresh => {
      home.cancel()
      home.book(Booking { ..visit.booking, day: visit.today })
    }
    :move_east | :move_west => {
      was = rosa.send(Server.homes.one(home.id)).details
      zone = if trick is :move_east { "Pacific/Kiritimati" } else { "Pacific/Pago_Pago" }
      _ = rosa.send(Server.homes.update(home.id, Edit.of(was, HomeDetails { ..was, zone })))
    }
    :wait_a_day => wait(24h)
  }
}

// Returns how many visits were finished. It gives up after twenty.
fn finish_until_refused(home: TestHome) -> Int {
  for finished in 0..20 {
    if home.cleaner.post_call(Server.visits.start(home.id, home.visit().id, :today)).status()
        == 400 {
      return finished
    }

    home.cleaner.send(home.finish())
  }

  20
}

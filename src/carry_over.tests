// Keeping a skipped pin for the next visit.
import tasks
import test_tabs { BrowserTab, css }
import server/scenarios { wait }
import ../share/repeats { Repeat }
import ./main { play }
import ./model/chore { march }
import ./model/visit { Booking, DayMeant }
import ./scene { TestHome, elm_road, on_day, restart_server }
import ./visits

with scenarios

fn with_pins(names: [Str]) -> TestHome {
  home = elm_road().with_basics().booked()
  ann = home.client("ann")
  for name in names { ann.send(home.pin(name)) }
  home
}

fn do_visit(home: TestHome, ticked: [Str]) {
  home.start_and_tick(ticked)
  home.cleaner.send(home.finish())
}

fn with_oven_skipped() -> TestHome {
  home = with_pins(["Oven"])
  do_visit(home, ["Vacuum", "Toilet", "Bath"])
  home
}

// The skipped chores that the latest report marks "Carried over".
fn marked(home: TestHome) -> List<Text> {
  report = home.latest_report()
  report.skipped.filter(it => report.carried_ids.has(it.chore_id)).map(it => it.name)
}

test "a skipped pin goes over to the next visit, and outlasts a restart and a move" {
  play(() => {
    home = with_oven_skipped()
    expect home.visit().booking.day == march(8)
    expect home.chore("Oven").details.last_done == march(-6)
    if each(false, true) { restart_server() }

    if each(false, true) { home.rebook(on_day(9)) }
    expect home.plan() == "Oven, Vacuum, Toilet, Mop, Dust: 175" and home.pinned() == ["Oven"]
    expect home.visit().planned[0].pushes_out == ["Beds"]
    expect home.visit().planned.map(it => it.skipped_on) == [march(1), none, none, none, none]
    expect marked(home) == ["Oven"]
  })
}

test "anyone in the home can remove a carried pin, which ends its label" with test_tabs {
  play(() => {
    home = with_oven_skipped()
    tab = home.open(home.client("bo"), "visit")
    expect tab.texts(css(".carried")) == ["Skipped on Mar 1"]
    expect tab.texts(css("li:has(.carried) b")) == ["Oven"]
    expect tab.is_visible("1 of 3 pins used") and tab.is_visible("Pushed out “Beds”")
    tab.click("Unpin Oven")
    expect home.plan() == "Vacuum, Toilet, Mop, Dust, Beds: 160" and tab.count(css(".carried")) == 0
    tab.click("Pin Oven")
    expect home.pinned() == ["Oven"] and tab.count(css(".carried")) == 0
    tab.click("Past visits")
    expect tab.texts(css(".were-skipped li")) == ["Oven Carried over"]
  })
}

test "a label has its report's date, and outlasts other pins and a start" with test_tabs {
  (meant, label) =
    each((DayMeant.booked(march(1)), "Skipped on Mar 1"), (DayMeant.today, "Skipped on Mar 3"))
  play(() => {
    home = with_pins(["Oven", "Beds"])
    wait(48h)
    home.start_and_tick([], meant)
    wait(24h)
    home.cleaner.send(home.finish())
    for change in [home.pin("Oven"), home.unpin("Beds")] { home.cleaner.send(change) }
    home.cleaner.send(home.pin("Dust"))
    home.start_and_tick([])
    tab = home.open(home.cleaner, "visit")
    expect tab.is_visible("Checklist") and tab.texts(css(".carried")) == [label]
    expect tab.texts(css("li:has(.carried) b")) == ["Oven"]
  })
}

test "only the unticked pins carry, in the order they were pinned, and count among the three"
    with test_tabs {
  play(() => {
    home = with_pins(["Oven", "Dust", "Beds"])
    do_visit(home, ["Dust"])
    expect home.plan() == "Beds, Oven, Vacuum, Toilet, Mop: 180" and home.pinned().size == 2
    expect home.visit().planned[..2].map(it => it.pushes_out) == [["Bath"], []]
    expect home.open(home.cleaner, "history").texts(css(".were-skipped li"))
      == ["Beds Carried over", "Oven Carried over", "Vacuum", "Toilet"]
    home.cleaner.send(home.pin("Mop"))
    expect home.cleaner.send(home.pin("Dust")) fails e
      and e.message.starts_with("All 3 pins are in use")
  })
}

test "a pin carries each time that it's skipped, until it's ticked" {
  play(() => {
    home = with_oven_skipped()
    wait(24h * 7)
    do_visit(home, [])
    expect home.visit().booking.day == march(15) and home.pinned() == ["Oven"]
    expect home.visit().planned[0].skipped_on == march(8) and marked(home) == ["Oven"]
    wait(24h * 7)
    do_visit(home, ["Oven"])
    expect home.visit().booking.day == march(22) and home.pinned().is_empty()
    expect marked(home).is_empty()
  })
}

// What the Finish dialog says of the pins that won't carry over.
fn warnings(tab: BrowserTab) -> List<Text> { tab.texts(css("dialog p", showing: "carry over")) }

test "Finish names the skipped pins that won't carry over, and the report marks every one"
    with test_tabs {
  is_bath_done = each(false, true)
  play(() => {
    home = elm_road().with_basics().booked()
    home.cleaner.send(home.set_aside("Vacuum"))
    for name in ["Bath", "Oven", "Beds"] { home.cleaner.send(home.pin(name)) }
    tab = home.open(home.cleaner, "visit")
    tab.click("Start visit")
    if is_bath_done { tab.click("Bath") }
    tab.click("Finish visit")
    expect warnings(tab) == if is_bath_done { [] } else { ["Won't carry over: “Beds”."] }

    for target in ["Finish", "Past visits"] { tab.click(target) }
    skipped = tab.texts(css(".were-skipped li"))
    if is_bath_done {
      expect skipped == ["Beds Carried over", "Oven Carried over", "Toilet"]
      expect tab.texts(css(".were-done li")) == ["Bath"] and home.pinned() == ["Beds", "Oven"]
    } else {
      expect skipped
        == ["Bath Carried over", "Beds Not carried over", "Oven Carried over", "Toilet"]
      expect home.visit().booking.day == march(8) and home.pinned() == ["Bath", "Oven"]
    }
  })
}

type Job = Int where 0 <= it < 6

const jobs = ["Windows", "Bath", "Oven", "Mop", "Beds", "Dust"]

test "whatever is pinned and ticked, the dialog and the report say what the next visit really gets" (
  wanted: [Job; 4],
  ticked: [Job; 2],
  is_vacuum_aside: Bool,
  repeat: Repeat,
) with test_tabs {
  set_time_limit(2m)
  play(() => {
    home = elm_road().with_basics().booked()
    home.rebook(Booking { ..on_day(1), repeat })
    if is_vacuum_aside { home.cleaner.send(home.set_aside("Vacuum")) }
    for job in wanted { _ = home.cleaner.post_call(home.pin(jobs[job])) }
    home.start_and_tick(ticked.map(job => jobs[job]))
    asked_for = home.pinned()
    skipped = home.visit().planned.filter(it => not it.is_done).map(it => it.chore.details.name)
    tab = home.open(home.cleaner, "visit")
    tab.click("Finish visit")
    said = warnings(tab).join("")
    for target in ["Finish", "Past visits"] { tab.click(target) }

    kept = if repeat is :once { [] } else { home.pinned() }
    lost = skipped.filter(name => asked_for.has(name) and not kept.has(name))
    expect said.is_empty() == lost.is_empty()
    expect jobs.all(name => said.contains("“{name}”") == lost.has(name))
    expect tab.texts(css(".were-skipped li")) == skipped.map(name => match name {
      _ if kept.has(name) => Text("{name} Carried over")
      _ if lost.has(name) => "{name} Not carried over"
      else => name
    })
  })
}

test "a visit that doesn't repeat carries nothing to one that's booked by hand" with test_tabs {
  play(() => {
    home = elm_road().with_basics().booked()
    home.rebook(Booking { ..on_day(1), repeat: :once })
    home.cleaner.send(home.pin("Oven"))
    tab = home.open(home.cleaner, "visit")
    for target in ["Start visit", "Finish visit"] { tab.click(target) }
    expect warnings(tab) == ["Won't carry over: “Oven”."]
    for target in ["Finish", "Past visits"] { tab.click(target) }
    expect tab.texts(css(".were-skipped li:has([aria-label=Pinned])")) == ["Oven Not carried over"]
    expect not tab.is_visible("Carried over")
    home.book(on_day(8))
    expect home.pinned().is_empty()
  })
}

test "canceling a visit drops its carried pins" {
  play(() => {
    home = with_oven_skipped()
    expect home.visit().booking == on_day(8)
    home.cancel()
    home.book(on_day(8))
    expect home.pinned().is_empty()
  })
}

test "a pin that only fitted with a basic aside is left behind, and a later one still carries" {
  (minutes, plan) =
    each((130, "Windows, Vacuum, Toilet: 180"), (131, "Dust, Vacuum, Toilet, Bath, Beds: 175"))
  play(() => {
    home = elm_road().with_basics().booked()
    home.edit_chore("Windows", it => { it.minutes = minutes })
    home.cleaner.send(home.set_aside("Vacuum"))
    for name in ["Windows", "Dust"] { home.cleaner.send(home.pin(name)) }
    do_visit(home, [])
    expect home.plan() == plan and home.pinned().size == 1 and marked(home) == home.pinned()
  })
}

test "whether a pin fits in the next visit goes by the edits that were made during this one" {
  play(() => {
    home = with_pins(["Oven"])
    home.cleaner.send(home.set_aside("Vacuum"))
    home.start_and_tick([])
    home.edit_chore("Oven", it => { it.minutes = 131 })
    is_unmarked = each(false, true)
    if is_unmarked { home.mark("Vacuum", is_basic: false) }
    home.cleaner.send(home.finish())
    expect home.pinned().has("Oven") == is_unmarked
  })
}

test "a pin carries to a visit whose time has already come, where it's locked like any other" {
  play(() => {
    home = with_pins(["Oven"])
    home.start_and_tick([])
    wait(24h * 7 + 2h)
    home.cleaner.send(home.finish())
    expect home.visit().booking.day == march(8) and home.pinned() == ["Oven"]
    expect home.cleaner.send(home.unpin("Oven")) fails e
      and e.message == "The visit has started, so its pins can't be changed."
  })
}

test "if a pin is ticked as the visit is finished, it's either done or carried" {
  play(() => {
    home = with_pins(["Oven"])
    home.start_and_tick([])
    wanted = [
      home.finish(),
      Server.visits.tick(home.chore("Oven").id, home.id, home.visit().id, true),
    ]
    simulate(only: [], () => {
      replies = tasks.map_index(2, i => home.cleaner.post_call(wanted[i]))
      is_ticked = replies[1].status() == 200
      expect replies.map(it => it.status()) == if is_ticked { [400, 200] } else { [200, 400] }
      if is_ticked { home.cleaner.send(home.finish()) }
      expect home.visit().booking.day == march(8) and home.pinned().has("Oven") != is_ticked
      expect marked(home) == home.pinned()
    })
  })
}

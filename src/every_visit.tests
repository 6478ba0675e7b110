// The chores that are done at every visit.
import test_tabs { css }
import server/scenarios
import ./main { play }
import ./model/chore { basic }
import ./model/visit { Booking }
import ./scene { Stage, elm_road, on_day }

with scenarios

test "the basics come first, in the order they were added, and can't be pinned" {
  play(() => {
    home = elm_road().with_basics().booked()
    ann = home.client("ann")
    expect home.plan() == "Vacuum, Toilet, Bath, Mop: 155" and home.pinned().is_empty()
    expect ann.send(home.pin("Windows")) fails e
      and e.message.starts_with("This takes longer than the 130 minutes that the basics leave.")
      and e.message.ends_with("This pin would need a visit of 190 minutes.")
    expect ann.send(home.pin("Vacuum")) fails e
      and e.message == "This is done at every visit, so it can't be pinned."
    expect home.chores().map(it => it.details.name)
      == ["Bath", "Mop", "Dust", "Beds", "Oven", "Toilet", "Windows", "Vacuum"]
  })
}

test "a pin goes ahead of the basics, and has to fit beside them" {
  play(() => {
    home = elm_road().with_basics().booked()
    home.client("ann").send(home.pin("Oven"))
    expect home.plan() == "Oven, Vacuum, Toilet, Bath: 160"
    expect home.visit().planned[0].pushes_out == ["Mop"]
    home.cleaner.send(home.pin("Bath"))
    expect home.visit().left_out[0].pin_refusal?.reason()
      == "Too long to pin. The basics and the other pins leave 20 minutes. Setting a basic aside makes room."
    home.cleaner.send(home.unpin("Bath"))
    expect home.mark("Oven") fails e
      and e.message == "This chore can't be made a basic while it's pinned."
    expect home.rebook(Booking { ..on_day(1), minutes: 99 }) fails e
      and e.message.contains("would need 100 minutes, in a visit of 99.")
    home.rebook(Booking { ..on_day(1), minutes: 100 })
    expect home.plan() == "Oven, Vacuum, Toilet: 100"
  })
}

test "basics use none of the three pins" {
  play(() => {
    home = elm_road().with_basics().booked()
    for name in ["Oven", "Beds", "Mop"] { home.cleaner.send(home.pin(name)) }
    expect home.plan() == "Mop, Beds, Oven, Vacuum, Toilet: 180"
  })
}

test "with no visit booked the basics have no limit, but a booking has to hold them" {
  play(() => {
    home = elm_road().with_basics()
    home.mark("Windows")
    expect home.booked() fails e
      and e.message == "The basics would need 190 minutes, in a visit of 180."
    home.book(Booking { ..on_day(1), minutes: 190 })
    expect home.plan() == "Windows, Vacuum, Toilet: 190"
  })
}

test "a refusal gives the minutes needed, and advises nothing that's locked" {
  set_time_limit(2m)
  stage = each(Stage.open, :time_has_come, :under_way)
  play(() => {
    home = elm_road().with_basics().booked()
    home.rebook(Booking { ..on_day(1), minutes: 100 })
    home.cleaner.send(home.pin("Oven"))
    home.reach(stage)
    advice = if stage is :open { " Unpin a chore or set a basic aside first." } else { "" }
    need = "The pinned chores and the basics would need"
    one_over = "{need} 101 minutes, in a visit of 100.{advice}"

    expect home.add_chore(basic("Bins", 1, 0)) fails e and e.message == one_over
    expect home.edit_chore("Toilet", it => { it.minutes = 16 }) fails e and e.message == one_over
    expect home.edit_chore("Oven", it => { it.minutes = 51 }) fails e and e.message == one_over
    expect home.mark("Dust") fails e
      and e.message == "{need} 130 minutes, in a visit of 100.{advice}"

    // Unpinning wouldn't help with this one.
    expect home.mark("Bath") fails e and e.message == "{need} 160 minutes, in a visit of 100."

    // A postponement would open the pins, but it's refused along with the new length.
    if stage is not :under_way {
      expect home.rebook(Booking { ..on_day(2), minutes: 99 }) fails e
        and e.message == "{need} 100 minutes, in a visit of 99.{advice}"
    }

    expect home.plan() == "Oven, Vacuum, Toilet: 100"
  })
}

test "a visit that's under way has to hold both its checklist and the basics as they now are" {
  play(() => {
    home = elm_road().with_basics().booked()
    home.start_and_tick([])
    expect home.rebook(Booking { ..on_day(1), minutes: 10 }) fails e
      and e.message == "This visit is under way, and its checklist takes 155 minutes."
    home.edit_chore("Vacuum", it => { it.minutes = 150 })
    expect home.rebook(Booking { ..on_day(1), minutes: 10 }) fails e
      and e.message == "The basics would need 165 minutes, in a visit of 10."
    home.rebook(Booking { ..on_day(1), minutes: 165 })
    expect home.plan() == "Vacuum, Toilet, Bath, Mop: 155"
    home.undo_start()
    expect home.plan() == "Vacuum, Toilet: 165"
  })
}

const basics_shown = "li:has(.basic) b"

test "everyone sees which chores are basics, and which one they leave no time for" with test_tabs {
  play(() => {
    home = elm_road().with_basics().booked()
    tab = home.open(home.client("ann"), "visit")
    expect tab.texts(css(".planned b")) == ["Vacuum", "Toilet", "Bath", "Mop"]
    expect tab.texts(css(basics_shown)) == ["Vacuum", "Toilet"]
      and tab.is_visible("0 of 3 pins used")
    expect tab.texts(css(".basic")) == ["Every visit", "Every visit"]
    expect not tab.is_visible("Pin Vacuum") and tab.is_disabled("Pin Windows")
    advice = "Setting a basic aside makes room."
    too_long = "This takes longer than the 130 minutes that the basics leave."
    expect tab.texts(css(".cost")).last() == "{too_long} {advice}"

    // It still says so once every pin is in use, though setting a basic aside would no longer help.
    for name in ["Dust", "Beds", "Mop"] { tab.click("Pin {name}") }
    expect tab.texts(css(".left-out .cost")) == ["{too_long} The pins leave 20 of those."]

    tab.click("Chores")
    expect tab.texts(css("tr:has(.basic) b")) == ["Toilet", "Vacuum"]
  })
}

test "setting a basic aside is only advised for a chore that it would let in" with test_tabs {
  play(() => {
    home = elm_road().with_basics().booked()
    ann = home.client("ann")
    for name in ["Bath", "Mop"] { ann.send(home.pin(name)) }
    oven = "Too long to pin. The basics and the other pins leave 25 minutes. Setting a basic aside makes room."
    windows =
      "This takes longer than the 130 minutes that the basics leave. The pins leave 25 of those."
    tab = home.open(ann, "visit")
    expect tab.texts(css(".left-out b"))[2..] == ["Oven", "Windows"]
    expect tab.texts(css(".left-out .cost"))[2..] == [oven, windows]
    expect tab.is_disabled("Pin Oven") and tab.is_disabled("Pin Windows")
    expect ann.send(home.pin("Oven")) fails e
      and e.message == "{oven} This pin would need a visit of 205 minutes."
    expect ann.send(home.pin("Windows")) fails e
      and e.message == "{windows} This pin would need a visit of 295 minutes."
  })
}

test "that advice is right to the minute, and isn't given for a fourth pin" {
  (pinned, minutes, is_advised) = each((2, 170, true), (2, 171, false), (3, 131, false))
  play(() => {
    home = elm_road().with_basics().booked()
    home.edit_chore("Windows", it => { it.minutes = minutes })
    for name in ["Dust", "Beds", "Mop"][..pinned] {
      home.edit_chore(name, it => { it.minutes = 5 })
      home.cleaner.send(home.pin(name))
    }

    expect home.cleaner.send(home.pin("Windows")) fails e
      and e.message.contains("Setting a basic aside makes room.") == is_advised
    for name in ["Vacuum", "Toilet"] { home.cleaner.send(home.set_aside(name)) }
    expect home.cleaner.post_call(home.pin("Windows")).status()
      == if is_advised { 200 } else { 400 }
  })
}

test "a cleaner marks a chore as it's added or edited, and is told if it can't be" with test_tabs {
  play(() => {
    home = elm_road().booked()
    home.cleaner.send(home.pin("Oven"))
    tab = home.open(home.cleaner, "chores")
    tab.click("Add a chore")
    for idea in ["Counters and sink", "Ironing", "Toilet and basin", "Vacuum"] {
      tab.click(idea)
      expect tab.is_checked("Every visit") == (idea != "Ironing")
    }

    tab.click("Add chore")
    expect not tab.is_checked("Every visit")
    tab.click("Close")

    for (name, refusal) in [
      ("Oven", "This chore can't be made a basic while it's pinned."),
      ("Windows", "would need 225 minutes, in a visit of 180."),
      ("Dust", ""),
    ] {
      tab.click("Options for {name}")
      tab.click("Edit this chore")
      tab.click("Every visit")
      tab.click("Save")
      if refusal.is_empty() { continue }
      expect tab.has_text(css("dialog[open]"), refusal)
      tab.click("Every visit")
      tab.click("Save")
    }

    expect tab.texts(css("tr:has(.basic) b")) == ["Dust", "Vacuum"]
    expect home.plan() == "Oven, Dust, Vacuum, Bath: 175"
  })
}

test "marking or unmarking after Start counts once the start is undone" with test_tabs {
  play(() => {
    home = elm_road().with_basics().booked()
    home.start_and_tick([])
    for name in ["Beds", "Bath"] { home.mark(name) }
    home.mark("Toilet", is_basic: false)
    tab = home.open(home.cleaner, "visit")
    expect tab.texts(css(".planned b")) == ["Vacuum", "Toilet", "Bath", "Mop"]
    expect tab.texts(css(basics_shown)) == ["Vacuum", "Toilet"]

    tab.click("Visit options")
    tab.click("Undo the start")
    expect tab.texts(css(".planned b")) == ["Bath", "Beds", "Vacuum", "Mop"]
    expect tab.texts(css(basics_shown)) == ["Bath", "Beds", "Vacuum"]
  })
}

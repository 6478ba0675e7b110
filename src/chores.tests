import test_tabs { BrowserTab, css }
import server/scenarios
import ./main { play }
import ./model/chore { ChoreName, weekly }
import ./scene { elm_road }

with scenarios

test "the table shows each chore's figures, most overdue first" with test_tabs {
  play(() => {
    home = elm_road()
    tab = home.open(home.cleaner, "chores")
    expect tab.texts(css("tbody b")) == ["Bath", "Mop", "Dust", "Beds", "Oven", "Windows"]
    expect tab.texts(css("tbody td"))[..6]
      == ["Bath", "Whole home", "1 h", "Every week", "Feb 2, 2027", "20 days overdue"]
    expect tab.texts(css(".lateness"))[3..] == ["1 day overdue", "Due", "Not due for 3 days"]
  })
}

fn found(tab: BrowserTab, typed: Str) -> List<Text> {
  tab.type("Search", typed)
  tab.texts(css("tbody b"))
}

test "the search finds what the rows say, and not the figures behind them" with test_tabs {
  play(() => {
    home = elm_road().with_basics().booked()
    tab = home.open(home.cleaner, "chores")
    expect found(tab, "45 min") == ["Mop"] and found(tab, "1 h") == ["Bath"]
    expect found(tab, "Every VISIT") == ["Toilet", "Vacuum"]
    expect found(tab, "overdue") == ["Bath", "Mop", "Dust", "Beds"]
    expect found(tab, "week").size == 8 and found(tab, "home oven") == ["Oven"]
    expect found(tab, "feb 2, 2") == ["Bath"]
    for typed in ["140", "2027-02-02", "min 45", "mop 45 min", "vacuum every", "min every"] {
      expect found(tab, typed).is_empty()
    }
  })
}

test "a number in a name is found even if it's typed with a comma" with test_tabs {
  play(() => {
    home = elm_road()
    home.edit_chore("Dust", it => { it.name = "Dust 1000 books" })
    expect found(home.open(home.cleaner, "chores"), "1,000 dust") == ["Dust 1000 books"]
  })
}

test "a search works with the sorting and the room filter, and Reset clears it" with test_tabs {
  play(() => {
    home = elm_road()
    home.edit_chore("Bath", it => { it.room = :bathroom })
    tab = home.open(home.cleaner, "chores")
    tab.click("Takes")
    expect found(tab, " overdue ") == ["Dust", "Beds", "Mop", "Bath"]
    tab.click("Filter by Room")
    tab.click(css("label", showing: "Whole home"))
    tab.press("escape")
    expect tab.texts(css("tbody b")) == ["Dust", "Beds", "Mop"]
    tab.click("Reset")
    expect tab.value("Search") == ""
    expect tab.texts(css("tbody b")) == ["Dust", "Beds", "Mop", "Oven", "Bath", "Windows"]
  })
}

// A stretch of one row's text, which may run across its cells or into figures that aren't shown.
data Snippet { row: u8, start: u8, length: u8, is_upper: Bool }

test "whatever is typed, a row is found just if its cells on the screen say so" (
  snippets: [Snippet; 6],
) with test_tabs {
  set_time_limit(2m)
  play(() => {
    home = elm_road().with_basics()
    home.edit_chore("Mop", it => { (it.room, it.every_days) = (:living, 90) })
    home.edit_chore("Beds", it => { (it.name, it.last_done) = ("2 spare beds", none) })
    tab = home.open(home.cleaner, "chores")
    names = tab.texts(css("tbody b"))
    rows = List.filled_by(names.size, i => {
      cells = tab.texts(css("tr:nth-child({i + 1} of :has(b)) :is(b, .badge, td + td)"))
      cells.map(cell => cell.lower_ascii())
    })

    saved = names.map(name => home.chore(name).details)
    for snippet in snippets {
      at = Int(snippet.row) % rows.size
      details = saved[at]
      text = "{rows[at].join(" ")} {details.minutes} {details.every_days} {details.room.name}"
      start = Int(snippet.start) % text.size
      typed = text[start..].first_bytes(1 + Int(snippet.length) % 12).trim()
      expected = names.filter(name => {
        i = names.find(name) else never
        name_and_room = "{name} {saved[i].room.label}".lower_ascii()
        typed.split(' ').list().all(word => name_and_room.contains(word))
          or rows[i].any(cell => cell.contains(typed))
      })

      expect found(tab, if snippet.is_upper { typed.upper_ascii() } else { typed }) == expected
    }
  })
}

test "a cleaner adds a common chore, edits it and removes it" with test_tabs {
  play(() => {
    home = elm_road()
    tab = home.open(home.cleaner, "chores")
    tab.click("Add a chore")
    tab.click("Ironing")
    tab.type("Last done, if known", "2027-03-02")
    tab.click("Add chore")
    expect tab.is_visible("That day hasn't come yet.")
    tab.type("Last done, if known", "")
    tab.click("Add chore")
    tab.click("Close")
    expect home.chore("Ironing").details
      == ChoreDetails { name: "Ironing", room: :laundry, minutes: 40, every_days: 21 }

    tab.click("Options for Ironing")
    tab.click("Edit this chore")
    tab.type("Minutes it takes", "0")
    tab.click("Save")
    expect tab.is_visible("Enter from 1 to 720 minutes.")
    tab.type("Minutes it takes", "75")
    tab.click("Save")
    expect tab.is_visible("1 h 15 min")

    tab.click("Options for Ironing")
    tab.click("Remove this chore")
    tab.click("Remove")
    expect tab.texts(css("tbody b")) == ["Bath", "Mop", "Dust", "Beds", "Oven", "Windows"]
  })
}

test "a screen that's out of date can't overwrite or remove a chore" {
  play(() => {
    home = elm_road()
    oven = home.chore("Oven")
    update = Server.chores.update(home.id, oven.id, Edit.of(oven.details, weekly("Oven", 55, 0)))
    stale = Server.chores.update(home.id, oven.id, Edit.of(oven.details, weekly("Hob", 5, 0)))
    _ = home.cleaner.send(update)
    expect home.cleaner.send(stale) fails e and e.code == "changed_elsewhere"
    expect home.cleaner.send(Server.chores.remove(home.id, oven.id, Seen.of(oven.details))) fails e
      and e.code == "changed_elsewhere"
  })
}

test "chores have different names, and there's a limit on them" {
  play(() => {
    home = elm_road()
    expect home.add_chore(weekly(" OVEN", 5, 0)) fails e
      and e.message == "This home already has a chore with that name."
    for number in 6..120 {
      home.add_chore(weekly(ChoreName.of("{number}") else never, 5, 0))
    }

    expect home.add_chore(weekly("More", 5, 0)) fails e
      and e.message == "A home can have up to 120 chores."
  })
}

test "days are counted by the home's own calendar" {
  // At 09:00 UTC on March 1, it's still February 28 in Honolulu.
  play(() => {
    expect elm_road(zone: "Pacific/Honolulu").chore("Bath").days_overdue == 19
  })
}

test "a ticked chore can't be removed, which would leave the visit unable to finish" {
  play(() => {
    home = elm_road().booked()
    home.start_and_tick(["Oven"])
    expect home.remove_chore("Oven") fails e and e.message.starts_with("That chore is ticked.")
    home.cleaner.send(home.finish())
  })
}

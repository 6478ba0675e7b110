// Whatever a person typed has to wrap, however long its words are.
import test_tabs { BrowserTab, css, role }
import server/scenarios { becomes_true, wait }
import ./account { joined }
import ./chores
import ./clients
import ./homes
import ./main { play }
import ./model/chore { basic, weekly }
import ./model/home { HomeDetails }
import ./scene { TestHome, on_day }

with scenarios

const map_link = "https://www.google.com/maps/place/14+Alder+Street/@51.5073509,-0.1277583,17z"

test "a map link and a cleaner's long name don't widen a phone's screen" with test_tabs {
  set_time_limit(2m)
  play(() => {
    maria = joined("Maria.Fernandez.Rodriguez.Cleaning.Services")
    id = maria.send(Server.homes.add(HomeDetails { name: "Elm Road", address: map_link }))
    home = TestHome { id, cleaner: maria }.with_basics().booked()
    tab = (if each(true, false) { maria } else { home.client("ann") }).open_tab("/")
    tab.resize(360, 800)
    expect not tab.overflows_horizontally(css("html"))
    for target in ["Elm Road", "Past visits", "Chores", "Household"] {
      tab.click(target)
      expect not tab.overflows_horizontally(css("html"))
    }
  })
}

// One word, in the widest letter there is.
fn long(start: Str, size: Size = 60) -> Text { start.pad_end(size, 'W') }

// Each thing that can be typed is as long as it may be. Oven's pin will be left behind.
fn long_worded_home() -> TestHome {
  cleaner = joined("rosa", full_name: long("Rosa", 100))
  id = cleaner.send(Server.homes.add(HomeDetails {
    name: long("Elm"),
    address: long("Street", 200),
    notes: long("Key", 1_000),
  }))

  for details in [
    basic(long("Vacuum"), 35, 0),
    weekly(long("Bath"), 100, 20),
    weekly(long("Oven"), 150, 10),
    weekly(long("Mop"), 20, 5),
    weekly(long("Dust"), 10, 1),
  ] {
    cleaner.send(Server.chores.add(id, details))
  }

  cleaner.send(Server.clients.invite(id, long("Lodger")))
  home = TestHome { id, cleaner }.booked()
  cleaner.send(home.set_aside(long("Vacuum")))
  for name in ["Oven", "Mop"] { cleaner.send(home.pin(long(name))) }
  home
}

// Nothing that shows a long word may be cut off or spill out, and nor may anything around it. The
// table's rows always reach a little way into the margins, so there this goes by the cells.
fn expect_wrapped(tab: BrowserTab, width: Int) {
  typed = css("body *:not(textarea, .sr-only, :has(td, .toast))", showing: "WWW")
  expect not tab.overflows_horizontally(css("html")) and not tab.overflows_horizontally(typed)
  expect tab.bounding_boxes(typed).all(box => box.x >= 0.0 and box.x + box.width <= F64(width))
}

fn press_each(tab: BrowserTab, width: Int, targets: [Str]) {
  for target in targets {
    tab.click(target)
    expect_wrapped(tab, width)
    if tab.is_visible(css(".toast")) { tab.click(css(".toast button")) }
  }
}

// The wider of these shows the user's own name, and has the chores in a table.
test "the longest words wrap on each of a cleaner's screens and dialogs" with test_tabs {
  set_time_limit(3m)
  width = each(360, 1_280)
  play(() => {
    home = long_worded_home()
    joined("ann", full_name: long("Ann", 100)).send(Server.clients.accept(home.id, home.new_code()))
    tab = home.cleaner.open_tab("/")
    tab.resize(width, 800)
    expect_wrapped(tab, width)
    press_each(tab, width, [long("Elm")])
    tab.hover(css(".stretch:first-child"))
    expect becomes_true(5s, () => tab.is_visible(role(:tooltip)))
    expect_wrapped(tab, width)
    press_each(tab, width, ["Start visit", long("Dust"), "Finish visit"])
    tab.type("A note for the client, if you like", long("Note", 1_000))
    press_each(tab, width, ["Not yet", "Chores", "Next visit", "Finish visit", "Finish"])
    press_each(tab, width, ["Past visits", "Household", "Delete this home", "Cancel"])
    press_each(tab, width, [
      "Remove {long("Ann", 100)}",
      "Cancel",
      "Copy link for {long("Lodger")}",
    ])

    bath_options = "Options for {long("Bath")}"
    press_each(tab, width, ["Chores", bath_options, "Remove this chore", "Cancel", "Add a chore"])
    tab.click("Ironing")
    tab.type("Name", long("Iron"))
    press_each(tab, width, ["Add chore", "Close", bath_options, "Edit this chore"])

    // The form quotes a change that was made elsewhere.
    tab.type("Name", "Shower")
    home.edit_chore(long("Bath"), it => { it.name = long("Tub") })
    press_each(tab, width, ["Save"])
    expect tab.has_text(css("dialog[open]"), long("Tub"))
  })
}

test "the longest words wrap on each of a client's screens and dialogs" with test_tabs {
  set_time_limit(3m)
  width = each(360, 1_280)
  play(() => {
    home = long_worded_home()
    tab = joined("ann", full_name: long("Ann", 100)).open_tab("/join/{home.id}#{home.new_code()}")
    tab.resize(width, 800)
    expect_wrapped(tab, width)
    press_each(tab, width, ["Accept", "Household", "Leave this home", "Cancel", "All homes"])

    // These two name the cleaner.
    wait(24h)
    press_each(tab, width, [long("Elm")])
    expect tab.is_visible(css(".unfinished"))
    home.start_and_tick([long("Dust")], meant: :today)
    home.cleaner.send(home.finish(note: long("Note", 1_000)))
    expect home.visit().booking == on_day(8)
    home.cancel()
    press_each(tab, width, ["Past visits", "Chores", "Next visit"])
    expect tab.is_visible("No visit is booked")
  })
}

// Leaving a basic out of one visit.
import calls { Edit }
import tasks
import test_tabs { css }
import server/scenarios { becomes_true, wait }
import ./chores
import ./homes
import ./main { play }
import ./model/chore { ChoreDetails, basic, march }
import ./model/home { HomeDetails }
import ./model/visit { Booking }
import ./scene { TestHome, elm_road, on_day, restart_server }

with scenarios

fn with_vacuum_aside() -> TestHome {
  home = elm_road().with_basics().booked()
  home.cleaner.send(home.set_aside("Vacuum"))
  home
}

fn aside(home: TestHome) -> List<Text> {
  home.visit().left_out.filter(it => it.is_set_aside).map(it => Text(it.chore.details.name))
}

test "a client has the windows instead of the vacuuming, and changes their mind" {
  play(() => {
    home = elm_road().with_basics().booked()
    ann = home.client("ann")
    ann.send(home.set_aside("Vacuum"))
    expect home.plan() == "Toilet, Bath, Mop, Dust: 150"
    ann.send(home.pin("Windows"))
    expect home.plan() == "Windows, Toilet: 155"
    expect home.visit().planned[0].pushes_out == ["Bath", "Mop", "Dust"]
    restart_server()
    expect home.plan() == "Windows, Toilet: 155" and aside(home) == ["Vacuum"]

    expect ann.send(home.put_back("Vacuum")) fails e
      and e.message.contains("would need 190 minutes, in a visit of 180.")
    ann.send(home.unpin("Windows"))
    ann.send(home.put_back("Vacuum"))
    expect home.plan() == "Vacuum, Toilet, Bath, Mop: 155"
  })
}

const unpin = "Unpin a chore first."
const unpin_or_set_aside = "Unpin a chore or set a basic aside first."

fn too_short(needed: Int, booked: Int, advice: Str) -> Text {
  "The pinned chores and the basics would need {needed} minutes, in a visit of {booked}. {advice}"
}

test "a shorter visit or a basic that's put back only gets advice that can work" {
  play(() => {
    home = with_vacuum_aside()
    home.cleaner.send(home.pin("Windows"))
    for (minutes, advice) in [(100, unpin), (139, unpin), (140, unpin_or_set_aside)] {
      expect home.rebook(Booking { ..on_day(1), minutes }) fails e
        and e.message == too_short(155, minutes, advice)
    }

    for (minutes, advice) in [
      (180, unpin_or_set_aside),
      (175, unpin_or_set_aside),
      (174, unpin),
      (160, unpin),
    ] {
      home.rebook(Booking { ..on_day(1), minutes })
      expect home.cleaner.send(home.put_back("Vacuum")) fails e
        and e.message == too_short(190, minutes, advice)
    }
  })
}

test "a basic that a change makes can't be set aside first, but one that it lengthens can" {
  play(() => {
    home = with_vacuum_aside()
    home.cleaner.send(home.pin("Windows"))
    for (minutes, advice) in [(40, unpin_or_set_aside), (41, unpin)] {
      refusal = too_short(155 + minutes, 180, advice)
      expect home.add_chore(basic("Bins", minutes, 0)) fails e and e.message == refusal
      expect home.edit_chore("Dust", it => { (it.is_basic, it.minutes) = (true, minutes) }) fails e
        and e.message == refusal
      expect home.edit_chore("Windows", it => { it.minutes += minutes }) fails e
        and e.message == refusal
    }

    expect home.edit_chore("Toilet", it => { it.minutes = 100 }) fails e
      and e.message == too_short(240, 180, unpin_or_set_aside)
  })
}

test "a basic stays aside through a move and with time to spare, but has to fit the next visit" {
  play(() => {
    home = with_vacuum_aside()
    home.rebook(Booking { ..on_day(2), minutes: 600 })
    expect home.plan() == "Toilet, Bath, Mop, Dust, Beds, Oven, Windows: 375"
    why = "That counts any set aside, since the next visit has them back."
    expect home.rebook(Booking { ..on_day(2), minutes: 49 }) fails e
      and e.message == "The basics would need 50 minutes, in a visit of 49. {why}"
    home.rebook(Booking { ..on_day(2), minutes: 50 })
    expect home.plan() == "Toilet, Dust: 45"
    expect home.edit_chore("Vacuum", it => { it.minutes = 36 }) fails e
      and e.message == "The basics would need 51 minutes, in a visit of 50. {why}"

    home.start_and_tick([])
    home.cleaner.send(home.finish())
    expect home.visit().booking.day == march(9) and home.plan() == "Vacuum, Toilet: 50"
  })
}

test "canceling a visit brings its basics back" {
  play(() => {
    home = with_vacuum_aside()
    home.cancel()
    home.mark("Windows")
    expect home.booked() fails e
      and e.message == "The basics would need 190 minutes, in a visit of 180."
    home.book(Booking { ..on_day(1), minutes: 190 })
    expect home.plan() == "Windows, Vacuum, Toilet: 190"
  })
}

test "a chore that has ceased to be a basic is no longer aside" {
  play(() => {
    home = with_vacuum_aside()
    home.cleaner.send(home.set_aside("Toilet"))
    if each(false, true) { wait(1h) }
    home.edit_chore("Vacuum", it => { it.minutes = 10 })
    expect aside(home) == ["Toilet", "Vacuum"]
    home.remove_chore("Toilet")
    home.mark("Vacuum", is_basic: false)
    expect aside(home).is_empty() and home.plan() == "Bath, Mop, Dust, Beds, Vacuum: 180"
    home.mark("Vacuum")
    expect home.plan() == "Vacuum, Bath, Mop, Dust, Beds: 180"
  })
}

test "unmarking after Start leaves a chore aside, until the start is undone" {
  is_marked_again = each(false, true)
  play(() => {
    home = with_vacuum_aside()
    home.start_and_tick([])
    home.mark("Vacuum", is_basic: false)
    expect aside(home) == ["Vacuum"]
    if is_marked_again { home.mark("Vacuum") }
    home.undo_start()
    expect aside(home).has("Vacuum") == is_marked_again
  })
}

test "only a basic can be set aside, by the home's own people, while its pins are open" {
  play(() => {
    home = elm_road().with_basics().booked()
    (rosa, ann) = (home.cleaner, home.client("ann"))
    ann.send(home.set_aside("Vacuum"))
    toilet = home.chore("Toilet")
    unmark = Edit.of(toilet.details, ChoreDetails { ..toilet.details, is_basic: false })
    expect ann.send(Server.chores.update(home.id, toilet.id, unmark)) fails e
      and e.message == "Only this home's cleaner can do that."
    expect ann.send(home.set_aside("Bath")) fails e
      and e.message == "Only a chore that's done at every visit can be set aside."

    oak_id = rosa.send(Server.homes.add(HomeDetails { name: "Oak Lane" }))
    bo = TestHome { id: oak_id, cleaner: rosa }.client("bo")
    here = bo.post_call(home.put_back("Vacuum"))
    nowhere = bo.post_call(Server.basics.put_back("nowhere", "visit", "chore"))
    expect here.status() == 404 and nowhere.status() == 404 and here.body == nowhere.body

    changes = [home.put_back("Vacuum"), home.set_aside("Toilet")]
    wait(1h)
    for person in [ann, rosa] {
      for change in changes {
        expect person.send(change) fails e
          and e.message == "The visit has started, so basics can't be set aside or put back."
      }
    }

    home.rebook(on_day(2))
    asker = if each(true, false) { ann } else { rosa }
    for change in changes { asker.send(change) }
    expect aside(home) == ["Toilet"]
  })
}

test "a request that was meant for one visit sets nothing aside at the next" {
  play(() => {
    home = elm_road().with_basics().booked()
    late = home.set_aside("Vacuum")
    home.start_and_tick([])
    home.cleaner.send(home.finish())
    expect home.cleaner.send(late) fails e
      and e.message == "That visit has been finished or canceled."
  })
}

test "if one client pins the windows as another puts the vacuuming back, one is refused" {
  play(() => {
    home = with_vacuum_aside()
    people = [home.client("ann"), home.client("bo")]
    wanted = [home.pin("Windows"), home.put_back("Vacuum")]
    simulate(only: [], () => {
      replies = tasks.map_index(2, i => people[i].post_call(wanted[i]))
      expect replies.map(it => it.status()).sorted() == [200, 400]
      expect home.plan()
        == if replies[0].status() == 200 {
          "Windows, Toilet: 155"
        } else {
          "Vacuum, Toilet, Bath, Mop: 155"
        }
    })
  })
}

test "a client sets a basic aside on the screen, and is told what putting it back needs"
    with test_tabs {
  play(() => {
    home = elm_road().with_basics().booked()
    tab = home.open(home.client("ann"), "visit")
    expect not tab.is_visible("Set aside Bath")
    tab.click("Set aside Vacuum")
    expect tab.texts(css(".planned b")) == ["Toilet", "Bath", "Mop", "Dust"]
    expect tab.texts(css(".left-out b")) == ["Beds", "Oven", "Windows", "Vacuum"]
    expect tab.texts(css("li:has(.set-aside) .badge")) == ["Every visit", "Not this time"]
    expect tab.texts(css(".cost")).last() == "Would push out “Bath”, “Mop”, and “Dust”"

    tab.click("Pin Windows")
    tab.click("Put back Vacuum")
    expect tab.has_text(css("body"), "would need 190 minutes")
    tab.click("Unpin Windows")
    tab.click("Put back Vacuum")
    expect tab.texts(css(".planned b")) == ["Vacuum", "Toilet", "Bath", "Mop"]
  })
}

test "a screen that was left open can't get past the lock, and loses its buttons" with test_tabs {
  play(() => {
    home = with_vacuum_aside()
    ann = home.client("ann")
    wait(1h - 10s)
    tab = home.open(ann, "visit")
    tab.set_network(:offline)
    wait(15s)
    tab.click("Put back Vacuum")
    tab.set_network(:ok)
    expect becomes_true(45s, () => tab.has_text(css("body"), "can't be set aside or put back"))
    expect becomes_true(45s, () => tab.is_visible("Pins are locked"))
    expect not tab.is_visible("Put back Vacuum") and not tab.is_visible("Set aside Toilet")
    expect tab.texts(css("li:has(.set-aside) b")) == ["Vacuum"]
  })
}

test "the checklist and the report go by what was a basic, and aside, at Start" with test_tabs {
  play(() => {
    home = with_vacuum_aside()
    home.start_and_tick([])
    home.mark("Beds")
    home.mark("Toilet", is_basic: false)
    tab = home.open(home.cleaner, "visit")
    expect tab.texts(css(".planned b")) == ["Toilet", "Bath", "Mop", "Dust"]
    expect tab.texts(css("li:has(.basic) b")) == ["Toilet", "Vacuum"]
    expect tab.texts(css(".left-out li:has(.set-aside) b")) == ["Vacuum"]
    for target in ["Bath", "Mop", "Finish visit"] { tab.click(target) }
    expect tab.is_visible("Set aside: “Vacuum”.")
    tab.click("Finish")
    expect home.chore("Vacuum").details.last_done == march(-2)
    expect home.visit().booking.day == march(8)
    expect home.plan() == "Beds, Vacuum, Dust, Oven, Toilet: 165"

    tab.click("Past visits")
    expect tab.texts(css(".report h4")) == ["Skipped", "Set aside"]
    expect tab.texts(css(".were-done li")) == ["Bath", "Mop"]
    expect tab.texts(css(".were-skipped li")) == ["Toilet", "Dust"]
    expect tab.texts(css(".were-set-aside li")) == ["Vacuum"]
  })
}

test "a basic that was set aside, and is ticked after all, is done" with test_tabs {
  play(() => {
    home = with_vacuum_aside()
    home.start_and_tick([])
    tab = home.open(home.cleaner, "visit")
    for target in ["Vacuum", "Finish visit", "Finish", "Past visits"] { tab.click(target) }
    expect tab.texts(css(".were-done li")) == ["Vacuum"] and not tab.is_visible("Set aside")
    expect home.chore("Vacuum").details.last_done == march(1)
  })
}

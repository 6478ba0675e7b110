// The two long texts that a cleaner writes mustn't be lost by a step away from their forms.
import test_tabs { BrowserTab }
import server/scenarios
import ./main { play }
import ./scene { elm_road }

with scenarios, test_tabs

const visit_note = "A note for the client, if you like"
const home_notes = "Notes, which clients see too"

test "a note is still there after going back to tick one more chore" {
  play(() => {
    home = elm_road().booked()
    home.start_and_tick(["Mop"])
    tab = home.open(home.cleaner, "visit")
    tab.click("Finish visit")
    tab.type(visit_note, "The tap leaks.")
    tab.click("Not yet")
    tab.click("Bath")
    tab.click("Finish visit")
    expect tab.value(visit_note) == "The tap leaks."
  })
}

type Detour = other_section | all_homes | reload

fn take_detour(tab: BrowserTab, detour: Detour) {
  match detour {
    :other_section => tab.click("Chores")
    :all_homes => tab.click("All homes")
    :reload => tab.reload()
  }
}

test "a note reaches its own visit's report and no other, wherever the cleaner goes meanwhile" {
  set_time_limit(2m)
  play(() => {
    home = elm_road().booked()
    home.start_and_tick(["Mop"])
    tab = home.open(home.cleaner, "visit")
    tab.click("Finish visit")
    tab.type(visit_note, "The tap leaks.")
    if each(true, false) { tab.click("Not yet") } else { tab.press("escape") }
    detour = each(Detour.other_section, :all_homes, :reload)
    take_detour(tab, detour)
    if detour is not :reload { tab.back() }
    tab.click("Finish visit")
    tab.click("Finish")
    expect home.reports().map(it => it.note) == ["The tap leaks."]

    tab.click("Start visit")
    tab.click("Start today")
    tab.click("Finish visit")
    expect tab.value(visit_note) == "" and not tab.screen().contains("The tap leaks.")
  })
}

test "a home's unsaved notes aren't dropped by a press on another section" {
  play(() => {
    home = elm_road()
    tab = home.open(home.cleaner, "details")
    tab.type(home_notes, "The key is in the shed.")
    tab.click("Chores")
    tab.click("Keep editing")
    expect tab.value(home_notes) == "The key is in the shed."
    tab.click("Chores")
    tab.click("Leave")
    expect tab.is_visible("Add a chore")
  })
}

test "each way off a home's details asks first, until they're saved" {
  set_time_limit(2m)
  detour = each(Detour.other_section, :all_homes, :reload)
  play(() => {
    home = elm_road()
    tab = home.open(home.cleaner, "details")
    tab.type(home_notes, "The key is in the shed.")

    take_detour(tab, detour)
    if detour is :reload {
      // A test's tab always says yes to this one.
      expect tab.browser_messages() == ["Leave site?"]
      tab.type(home_notes, "The key is in the shed.")
    } else {
      tab.press("escape")
      expect tab.value(home_notes) == "The key is in the shed."
    }

    tab.click("Save")
    asked = tab.browser_messages()
    take_detour(tab, detour)
    expect tab.browser_messages() == asked
    expect tab.is_visible("About this home") == (detour is :reload)
  })
}

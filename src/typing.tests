// The two long texts that a cleaner writes mustn't be lost by a step away from their forms.
import test_tabs
import server/scenarios
import ./main { play }
import ./scene { elm_road }

with scenarios, test_tabs

const visit_note = "A note for the client, if you like"

test "a note is still there after going back to tick one more chore" {
  play(() => {
    home = elm_road().booked()
    home.start_and_tick(["Mop"])
    tab = home.open(home.cleaner, "visit")
    tab.click("Finish visit")
    tab.type(visit_note, "The tap leaks.")
    tab.click("Not yet")
    tab.click("Bath")
    tab.click("Finish visit")
    expect tab.value(visit_note) == "The tap leaks."
  })
}

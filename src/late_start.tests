// A visit that's started after its booked day.
import test_tabs { css }
import server/scenarios { wait }
import ./main { play }
import ./model/chore { march }
import ./scene { elm_road }

with scenarios

test "a missed visit that's done today is dated today, and the next is a week on" with test_tabs {
  play(() => {
    home = elm_road().booked()
    ann = home.client("ann")
    ann.send(home.pin("Oven"))
    wait(24h * 7 + 3h)
    tab = home.open(home.cleaner, "visit")
    tab.click("Start visit")
    if tab.is_visible("Being done today") { tab.click("Being done today") }
    tab.click("Oven")
    tab.click("Finish visit")
    tab.click("Finish")

    expect home.chore("Oven").details.last_done == march(8)
    expect home.visit().booking.day == march(15)
    ann.send(home.pin("Oven"))
    tab.visit("/homes/{home.id}/history")
    expect tab.is_visible("Monday, Mar 8, 2027")
    expect tab.texts(css(".were-skipped li")) == ["Bath", "Mop"]
  })
}

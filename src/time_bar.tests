// What the time bar crosses out.
import test_tabs { BrowserTab, css, open_blank_tab }
import server/scenarios
import ./account { sign_in_by_form }
import ./main { play }
import ./scene { TestHome, elm_road }

with scenarios

fn in_bar(tab: BrowserTab) -> List<Text> { tab.texts(css(".stretch .name")) }

fn crossed_out(tab: BrowserTab) -> List<Text> { tab.texts(css(".at-risk .name")) }

fn open_on_touch_screen(home: TestHome) -> BrowserTab {
  tab = open_blank_tab()
  tab.add_touch_screen()
  tab.visit("/homes/{home.id}/visit")
  sign_in_by_form(tab, "rosa", "a-password")
  tab
}

test "a tap on Pin leaves nothing crossed out, in this visit or the next" with test_tabs {
  play(() => {
    tab = open_on_touch_screen(elm_road().with_basics().booked())
    for target in ["Pin Oven", "Unpin Oven"] { tab.tap(target) }
    expect in_bar(tab) == ["Vacuum", "Toilet", "Bath", "Mop"] and crossed_out(tab).is_empty()

    for target in ["Pin Oven", "Start visit", "Oven", "Finish visit", "Finish"] { tab.tap(target) }
    expect tab.is_visible("Monday, Mar 8")
    expect in_bar(tab) == ["Vacuum", "Toilet", "Bath", "Mop"] and crossed_out(tab).is_empty()
  })
}

test "a chore is only crossed out while the focus or the mouse is on its rival" with test_tabs {
  play(() => {
    home = elm_road().with_basics().booked()
    tab = home.open(home.cleaner, "visit")
    for target in ["Pin Oven", "Unpin Oven", "Set aside Vacuum"] { tab.press_in(target, "enter") }
    expect in_bar(tab) == ["Toilet", "Bath", "Mop", "Dust"] and crossed_out(tab).is_empty()
    tab.press_in("Put back Vacuum", "enter")

    tab.focus("Pin Oven")
    expect crossed_out(tab) == ["Mop"]
    tab.focus("Start visit")
    expect crossed_out(tab).is_empty()
    tab.hover(css(".left-out b", text: "Oven"))
    expect crossed_out(tab) == ["Mop"]
    tab.hover(css("h1"))
    expect crossed_out(tab).is_empty()
  })
}

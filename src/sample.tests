import test_tabs { css, open_blank_tab }
import server/scenarios
import ./account { join_by_form }
import ./main { play }

test "the sample home has past visits, and a pin for tomorrow, in any time zone"
    with scenarios, test_tabs {
  play(() => {
    tab = open_blank_tab()
    tab.set_time_zone(each("UTC", "Pacific/Pago_Pago", "Pacific/Kiritimati"))
    tab.visit("/")
    join_by_form(tab, "rosa")
    tab.click("Try a sample home")
    expect tab.texts(css(".eyebrow"))[0].lower_ascii() == "tomorrow · every week"
    expect tab.texts(css("li.pinned b")) == ["Clean the fridge"]
    expect tab.texts(css(".planned b"))[1..4] == ["Counters and sink", "Toilet and basin", "Vacuum"]
    expect tab.count(css(".basic")) == 3
    tab.click("Past visits")
    expect tab.count(css(".report")) == 2
  })
}

test "the example in README.md runs as it's shown" with scenarios, test_tabs {
  play(() => {
    tab = open_blank_tab()
    tab.visit("/")
    join_by_form(tab, "rosa")
    expect tab.is_visible("No homes yet")

    tab.click("Try a sample home")
    expect tab.is_visible("2 h 55 min of 3 h planned")
    expect tab.texts(css("li.pinned b")) == ["Clean the fridge"]
    expect tab.texts(css(".left-out b"))[0] == "Clean the oven"
    expect tab.texts(css(".left-out .cost"))[0] == "Would push out “Wash the windows”"

    tab.click("Pin Clean the oven")
    planned = tab.texts(css(".planned b"))
    expect planned.first() == "Clean the oven" and planned.last() == "Change the beds"
    expect tab.is_visible("Pushed out “Wash the windows”")
    expect tab.is_visible("3 h of 3 h planned") and tab.is_visible("2 of 3 pins used")

    tab.click("Start visit")
    expect tab.is_visible("Start this visit early?")
    tab.click("Start today")
    expect tab.is_visible("0 of 7 done")
    expect tab.is_visible("The visit has started, so its pins are locked.")
    tab.click("Clean the oven")
    expect tab.is_visible("1 of 7 done")

    tab.click("Finish visit")
    expect tab.is_visible("Finish with 1 chore done?")
    expect planned[1..].all(name => tab.has_text(css("dialog[open]"), name))
    tab.click("Finish")
    expect tab.is_visible("Tuesday, Mar 9") and tab.is_visible("Skipped on Mar 1")
    expect tab.texts(css("li.pinned:has(.carried) b")) == ["Clean the fridge"]

    tab.click("Past visits")
    expect tab.texts(css(".report h3"))[0] == "Monday, Mar 1, 2027"
    expect tab.is_visible("1 done · 45 min")
    expect tab.texts(css(".report:first-of-type .were-done li")) == ["Clean the oven"]
    expect tab.texts(css(".report:first-of-type .were-skipped li"))
      == [Text("Clean the fridge Carried over")] + planned[2..]
  })
}

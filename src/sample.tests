import test_tabs { css, open_blank_tab }
import server/scenarios
import ./account { join_by_form }
import ./main { play }

test "the sample home has past visits, and a pin for tomorrow, in any time zone"
    with scenarios, test_tabs {
  play(() => {
    tab = open_blank_tab()
    tab.set_time_zone(each("UTC", "Pacific/Pago_Pago", "Pacific/Kiritimati"))
    tab.visit("/")
    join_by_form(tab, "rosa")
    tab.click("Try a sample home")
    expect tab.texts(css(".eyebrow"))[0].lower_ascii() == "tomorrow · every week"
    expect tab.texts(css("li.pinned b")) == ["Clean the fridge"]
    expect tab.texts(css(".planned b"))[1..4] == ["Counters and sink", "Toilet and basin", "Vacuum"]
    expect tab.count(css(".basic")) == 3
    tab.click("Past visits")
    expect tab.count(css(".report")) == 2
  })
}

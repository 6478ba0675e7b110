// Whatever a person typed has to wrap, however long its words are.
import test_tabs { css }
import server/scenarios
import ./account { joined }
import ./homes
import ./main { play }
import ./model/home { HomeDetails }
import ./scene { TestHome }

with scenarios

const map_link = "https://www.google.com/maps/place/14+Alder+Street/@51.5073509,-0.1277583,17z"

test "a map link and a cleaner's long name don't widen a phone's screen" with test_tabs {
  set_time_limit(2m)
  play(() => {
    maria = joined("Maria.Fernandez.Rodriguez.Cleaning.Services")
    id = maria.send(Server.homes.add(HomeDetails { name: "Elm Road", address: map_link }))
    home = TestHome { id, cleaner: maria }.with_basics().booked()
    tab = (if each(true, false) { maria } else { home.client("ann") }).open_tab("/")
    tab.resize(360, 800)
    expect not tab.overflows_horizontally(css("html"))
    for target in ["Elm Road", "Past visits", "Chores", "Household"] {
      tab.click(target)
      expect not tab.overflows_horizontally(css("html"))
    }
  })
}

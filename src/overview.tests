import test_tabs { css }
import server/scenarios { wait }
import ./main { play }
import ./model/home { HomeDetails }
import ./scene { TestHome, elm_road, on_day }

with scenarios

test "a cleaner's homes are in the order of their visits, and a client sees only theirs"
    with test_tabs {
  play(() => {
    elm = elm_road().booked()
    (rosa, ann) = (elm.cleaner, elm.client("ann"))
    elm.rebook(on_day(4))
    ann.send(elm.pin("Oven"))
    _ = rosa.send(Server.homes.add(HomeDetails { name: "Ash Court" }))
    _ = TestHome {
      id: rosa.send(Server.homes.add(HomeDetails { name: "Oak Lane" })),
      cleaner: rosa,
    }.booked()

    wait(24h)

    all = rosa.open_tab("/")
    expect all.texts(css(".home-card h3")) == ["Oak Lane", "Elm Road", "Ash Court"]
    expect all.texts(css(".eyebrow")).map(it => it.lower_ascii())
      == ["yesterday · not finished yet", "in 2 days"]

    own = ann.open_tab("/")
    expect own.texts(css(".home-card h3")) == ["Elm Road"] and own.count(css(".stretch")) == 3
    expect own.is_visible("Thursday, Mar 4 · 10:00 AM to 1:00 PM")
    expect own.texts(css(".fact")) == ["Pinned: Oven", "Waiting longest: Bath, 21 days overdue"]
    expect own.attribute(css(".stretch:last-child"), "style")?.contains("width: 25%") == true

    elm.start_and_tick([])
    own.reload()
    expect own.texts(css(".eyebrow"))[0].lower_ascii() == "under way"
  })
}

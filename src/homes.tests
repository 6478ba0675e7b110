import test_tabs { css, open_blank_tab }
import server/scenarios { anonymous }
import ./account { join_by_form, joined }
import ./main { play }
import ./scene { elm_road, restart_server }
import ./overview

with scenarios

test "a cleaner joins, and adds their first home" with test_tabs {
  play(() => {
    tab = open_blank_tab()
    tab.set_time_zone("Europe/Lisbon")
    tab.visit("/")
    join_by_form(tab, "rosa")
    expect tab.is_visible("No homes yet")
    tab.click("Add a home")
    tab.type("Name", " ")
    tab.click("Add home")
    expect tab.is_visible("Name the home, in up to 60 characters.")
    tab.type("Name", "Elm Road")
    tab.click("Add home")
    tab.click("Household")
    expect tab.value("Time zone") == "Europe/Lisbon"
    tab.visit("/")
    expect tab.texts(css(".home-card h3")) == ["Elm Road"]
  })
}

test "a home is added once, even if the call is repeated after a crash" {
  play(() => {
    rosa = joined("rosa")
    same_call = rosa.with_header("idempotency-key", "first-home")
    id = same_call.send(Server.homes.add(HomeDetails { name: "Elm Road" }))
    restart_server()
    expect same_call.send(Server.homes.add(HomeDetails { name: "Elm Road" })) == id
    expect rosa.send(Server.overview.list()).size == 1
    expect joined("mal").send(Server.overview.list()).is_empty()
    expect anonymous().send(Server.overview.list()) fails e and e.kind is :signed_out
  })
}

test "a home needs a real time zone, and one cleaner can't add them without end" {
  play(() => {
    (rosa, details) = (joined("rosa"), HomeDetails { name: "Elm Road" })
    expect rosa.send(Server.homes.add(HomeDetails { ..details, zone: "Mars/Olympus" })) fails e
      and e.message == "We don't know that time zone."
    for _ in 0..100 { _ = rosa.send(Server.homes.add(details)) }
    expect rosa.send(Server.homes.add(details)) fails e and e.message.contains("100 homes")
  })
}

test "a cleaner edits a home, and then deletes it" with test_tabs {
  play(() => {
    home = elm_road().booked()
    tab = home.open(home.cleaner, "details")
    tab.type("Name", "Oak Lane")
    tab.type("Time zone", "honol")
    tab.click("Pacific/Honolulu")
    tab.click("Save")
    expect tab.texts(css("h1")) == ["Oak Lane"]
    expect home.cleaner.send(Server.homes.one(home.id)).details.zone == "Pacific/Honolulu"

    tab.click("Delete this home")
    tab.click("Delete")
    expect tab.is_visible("No homes yet")
  })
}

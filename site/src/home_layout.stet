// The heading and the tabs that go around each of a home's screens.
import form_state
import icons { Icon }
import router
import widgets/dialog
import widgets/tabs
import ../../src/homes
import ./layout { Shell }

table Section | label: Str {
  visit       | "Next visit"
  history     | "Past visits"
  chores      | "Chores"
  details     | "Household"
}

pub view HomeLayout(home_id: Text, children: view()) at "/homes/{home_id}" in Shell {
  live home = await Server.homes.one(home_id)
  live section = Section.from_name(router.segments().last() else "") else :visit

  // `ask_before_leaving` doesn't cover a move that's made by code.
  action open(chosen: Section) {
    skip if running

    if chosen != @section and form_state.is_dirty("home-details") {
      if not await dialog.confirm(
        "Leave without saving?",
        accept: "Leave",
        decline: "Keep editing",
      ) {
        return
      }
    }

    router.push("/homes/{home_id}/{chosen.name}")
  }

  <title>"{@home.details.name}: {@section.label}"</title>
  <header class="home-heading">
    <a class="button ghost icon" href="/" aria-label="All homes"><Icon name={icons.arrow_left}/></a>
    <hgroup>
      <h1>{@home.details.name}</h1>
      <p>
        if @home.may_manage { {@home.details.address} } else { "Cleaned by {@home.cleaner}" }
      </p>
    </hgroup>
  </header>
  <tabs.Tabs
    id="home"
    aria-label="Sections"
    items={Section.all}
    selected={@section}
    on.select={open(value)}
  >
    view label(item) { {item.label} }
  </tabs.Tabs>
  <tabs.Panel id="home" class="home-panel">children()</tabs.Panel>
}

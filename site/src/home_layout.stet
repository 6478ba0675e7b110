// The heading and the tabs that go around each of a home's screens.
import icons { Icon }
import router
import widgets/tabs
import ../../src/homes
import ./layout { Shell }

table Section | label: Str {
  visit       | "Next visit"
  history     | "Past visits"
  chores      | "Chores"
  details     | "Household"
}

pub view HomeLayout(home_id: Text, children: view()) at "/homes/{home_id}" in Shell {
  live home = await Server.homes.one(home_id)
  live section = Section.from_name(router.segments().last() else "") else :visit

  <title>"{@home.details.name}: {@section.label}"</title>
  <header class="home-heading">
    <a class="button ghost icon" href="/" aria-label="All homes"><Icon name={icons.arrow_left}/></a>
    <hgroup>
      <h1>{@home.details.name}</h1>
      <p>
        if @home.may_manage { {@home.details.address} } else { "Cleaned by {@home.cleaner}" }
      </p>
    </hgroup>
  </header>
  <tabs.Tabs
    id="home"
    aria-label="Sections"
    items={Section.all}
    selected={@section}
    on.select={router.push("/homes/{home_id}/{value.name}")}
  >
    view label(item) { {item.label} }
  </tabs.Tabs>
  <tabs.Panel id="home" class="home-panel">children()</tabs.Panel>
}

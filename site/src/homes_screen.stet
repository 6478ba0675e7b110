// The first screen, with a card for each of the user's homes.
import icons { Icon }
import locale
import router
import widgets/dialog
import ../../src/homes
import ../../src/overview
import ../../src/sample
import ./home_card { HomeCard }
import ./layout { Field, FormButtons, Shell }

view HomesScreen() at "/" in Shell {
  live cards = await Server.overview.list()
  var is_adding = false

  <title>"Your homes"</title>
  <header>
    <h1>"Your homes"</h1>
    <button class.primary={@cards.is_empty()} on.click={@is_adding = true}>
      <Icon name={icons.plus}/>"Add a home"
    </button>
  </header>
  if @cards.is_empty() { <NoHomes/> }
  <ul class="home-cards">
    for card in @cards key card.home.id { <HomeCard glance={card}/> }
  </ul>
  if @is_adding { <NewHomeDialog on.close={@is_adding = false}/> }
}

view NoHomes() {
  <div class="empty">
    <Icon name={icons.house}/>
    <h2>"No homes yet"</h2>
    <p>"Cleaners: add a home and list its chores."</p>
    <p>"Clients: open the link that your cleaner sent you."</p>
    <button
      on.click={
        id = await Server.sample.add(device_zone())
        router.push("/homes/{id}/visit")
      }
    >
      "Try a sample home"
    </button>
  </div>
}

// A cleaner works near where they are, so a new home takes their device's time zone.
fn device_zone() -> Text { locale.zone_name() else "UTC" }

view NewHomeDialog(on.close) {
  <dialog.Dialog aria-label="New home" on.close={on.close()}>
    <form
      on.submit={
        id = await Server.homes.add(form)
        router.push("/homes/{id}/chores")
      }
    >
      <h2>"Add a home that you clean"</h2>
      <Field label="Name" name="name" placeholder="The Okafors" required autocomplete="off"/>
      <Field label="Address" name="address" autocomplete="off"/>
      <input type="hidden" name="zone" form-value={device_zone()}/>
      <FormButtons submit="Add home" on.cancel={on.close()}/>
    </form>
  </dialog.Dialog>
}

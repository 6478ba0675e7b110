// A home's address and notes, which its cleaner can edit, and its people.
import calls
import editing { Draft }
import form_state
import router
import text_search
import widgets/combobox { Combobox }
import widgets/dialog
import widgets/toasts
import ../../src/clients
import ../../src/homes { HomeSummary }
import ./home_layout { HomeLayout }
import ./layout { Field }
import ./people { People }

view DetailsScreen(home_id: Text) at "/homes/{home_id}/details" in HomeLayout {
  live home = await Server.homes.one(home_id)
  live household = await Server.clients.list(home_id)

  <div class="halves">
    <section>
      <h2>"About this home"</h2>
      if @home.may_manage { <DetailsForm home={@home}/> } else { <Details home={@home}/> }
    </section>
    <section>
      <h2>"Who can see it"</h2>
      <People home={@home} household={@household}/>
    </section>
  </div>
}

view Details(home: HomeSummary) {
  live details = home.details

  <dl>
    if not @details.address.is_blank() { <dt>"Address"</dt><dd>{@details.address}</dd> }
    if not @details.notes.is_blank() { <dt>"Notes"</dt><dd class="typed">{@details.notes}</dd> }
    <dt>"Time zone"</dt><dd>{@details.zone}</dd>
  </dl>
}

view DetailsForm(home: HomeSummary) {
  var draft = Draft.of(home.details)

  // The notes may say where the key is, so they aren't kept on the device, and leaving loses them.
  task guard_typing {
    run while form_state.is_dirty("home-details")

    await router.ask_before_leaving("Leave without saving?")
  }

  <form
    id="home-details"
    edits={edit @draft}
    key={home.id}
    on.submit={
      await Server.homes.update(home.id, form)
      toasts.show("Saved.", kind: :success)
    }
  >
    <Field label="Name" value={edit @draft.name} required/>
    <Field label="Address" value={edit @draft.address}/>
    <label>
      "Notes, which clients see too"
      <textarea
        value={edit @draft.notes}
        placeholder="Keys, pets, where the mop lives"
        data-never-store=""
      ></textarea>
    </label>
    <ZoneField zone={edit @draft.zone}/>
    <footer>
      <DeleteButton home={home}/>
      <button class="primary">"Save"</button>
    </footer>
  </form>
}

view ZoneField(edit zone: Draft<Text>) {
  live names = Server.homes.zones()
  live matches =
    (@names else []).filter(name => text_search.contains(name, @zone.text().replace(" ", "_")))

  <label>
    "Time zone"
    <Combobox
      text={@zone.text()}
      options={@matches[..min(@matches.size, 50)]}
      on.input={@zone.set(value)}
      on.pick={@zone.set(value)}
    >
      view row(name) { {name} }
    </Combobox>
  </label>
}

view DeleteButton(home: HomeSummary) {
  live decision = calls.deciding_on(home.details)

  <button
    type="button"
    class="ghost delete"
    on.click={
      detail =
        "Its chores and visits are deleted too, for you and its clients. This can't be undone."
      if await dialog.confirm(
        "Delete {home.details.name}?",
        detail,
        accept: "Delete",
        is_destructive: true,
      ) {
        await Server.homes.delete(home.id, @decision.seen)
        router.push("/")
      }
    }
  >
    "Delete this home"
  </button>
}

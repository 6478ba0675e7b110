// The forms that add a chore and change one.
import editing { Draft }
import widgets/dialog
import widgets/toasts
import ../../share/common_chores { CommonChore }
import ../../share/rooms { Room }
import ../../src/chores { ListedChore }
import ../../src/model/chore { ChoreDetails }
import ./layout { Field, FormButtons }

// This stays open after each chore, since a new home needs a dozen or more.
pub view NewChoreDialog(home_id: Text, listed: [ListedChore], on.close) {
  var draft = Draft<ChoreDetails>.blank()
  live ideas = CommonChore.all.filter(idea => not listed.any(it => it.details.name == idea.title))

  fn fill_in(idea: CommonChore) {
    @draft.name.set(idea.title)
    @draft.room.set(idea.room)
    @draft.minutes.set(idea.minutes)
    @draft.every_days.set(idea.every_days)
    @draft.is_basic.set(idea.is_basic)
  }

  <dialog.Dialog aria-label="New chore" on.close={on.close()}>
    <form
      edits={edit @draft}
      key={home_id}
      on.submit={
        name = @draft.name.text()
        await Server.chores.add(home_id, form)
        form.reset()
        toasts.show("Added “{name}”.", kind: :success)
      }
    >
      <h2>"Add chores"</h2>
      <div class="ideas" role="group" aria-label="Common chores">
        for idea in @ideas key idea {
          <button type="button" class="small" on.click={fill_in(idea)}>{idea.title}</button>
        }
      </div>
      <ChoreFields draft={edit @draft}/>
      <FormButtons submit="Add chore" cancel="Close" on.cancel={on.close()}/>
    </form>
  </dialog.Dialog>
}

pub view EditChoreDialog(home_id: Text, chore: ListedChore, on.close) {
  var draft = Draft.of(chore.details)

  <dialog.Dialog aria-label="Edit chore" on.close={on.close()}>
    <form
      edits={edit @draft}
      key={chore.id}
      on.submit={
        await Server.chores.update(home_id, chore.id, form)
        on.close()
      }
    >
      <h2>"Edit chore"</h2>
      <ChoreFields draft={edit @draft}/>
      <FormButtons submit="Save" on.cancel={on.close()}/>
    </form>
  </dialog.Dialog>
}

view ChoreFields(edit draft: Draft<ChoreDetails>) {
  <Field label="Name" value={edit @draft.name} required autofocus autocomplete="off"/>
  <div class="field-pairs">
    <Field label="Minutes it takes" inputmode="numeric" value={edit @draft.minutes} required/>
    <Field
      label="Days between times"
      inputmode="numeric"
      placeholder="7 for weekly"
      value={edit @draft.every_days}
      required
    />
    <label>
      "Where"
      <select value={edit @draft.room}>
        for room in Room.all { <option value={room.name}>{room.label}</option> }
      </select>
    </label>
    <Field label="Last done, if known" type="date" value={edit @draft.last_done}/>
  </div>
  <div>
    <label><input type="checkbox" checked={edit @draft.is_basic}/>"Every visit"</label>
    <small class="muted">"It's then a basic, and is planned even if it isn't due."</small>
  </div>
}

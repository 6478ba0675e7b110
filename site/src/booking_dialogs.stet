// The forms that book a visit and move one.
import editing { Draft }
import widgets/dialog
import ../../share/repeats { Repeat }
import ../../src/model/visit { Booking }
import ../../src/next_visit { NextVisit }
import ../../src/visits
import ./layout { Field, FormButtons }

pub view BookDialog(home_id: Text, on.close) {
  var draft = Draft<Booking>.blank()

  <dialog.Dialog aria-label="New visit" on.close={on.close()}>
    <form edits={edit @draft} key={home_id} on.submit={await Server.visits.book(home_id, form)}>
      <h2>"Book the next visit"</h2>
      <BookingFields draft={edit @draft}/>
      <FormButtons submit="Book" on.cancel={on.close()}/>
    </form>
  </dialog.Dialog>
}

pub view RebookDialog(home_id: Text, visit: NextVisit, on.close) {
  var draft = Draft.of(visit.booking)

  <dialog.Dialog aria-label="Change the visit" on.close={on.close()}>
    <form
      edits={edit @draft}
      key={visit.id}
      on.submit={
        await Server.visits.rebook(home_id, visit.id, form)
        on.close()
      }
    >
      <h2>"Change the visit"</h2>
      <BookingFields draft={edit @draft}/>
      <FormButtons submit="Save" on.cancel={on.close()}/>
    </form>
  </dialog.Dialog>
}

view BookingFields(edit draft: Draft<Booking>) {
  <div class="field-pairs">
    <Field label="Day" type="date" value={edit @draft.day} required/>
    <Field label="Start time" type="time" value={edit @draft.time} required/>
    <Field label="Minutes booked" inputmode="numeric" value={edit @draft.minutes} required/>
    <label>
      "Repeat"
      <select value={edit @draft.repeat}>
        for choice in Repeat.all { <option value={choice.name}>{choice.label}</option> }
      </select>
    </label>
  </div>
  <p class="muted">"Finishing a visit that repeats books the next one, counting from this day."</p>
}

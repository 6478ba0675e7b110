// The last step of a visit, which says what's about to be recorded.
import calls
import drafts
import editing { Draft }
import widgets/dialog
import widgets/toasts
import ../../src/model/home { Note }
import ../../src/next_visit { NextVisit }
import ../../src/visits
import ./chore_parts { quoted_list }
import ./layout { FormButtons }

pub view FinishDialog(home_id: Text, visit: NextVisit, on.close) {
  var note = Draft<Note>.blank()
  live decision = calls.deciding_on(visit.done_ids)
  live skipped = visit.planned.filter(it => not it.is_done).map(it => Text(it.chore.details.name))
  live left_behind = visit.planned
    .filter(it => it.is_pinned and not it.is_done and not visit.ids_to_carry.has(it.chore.id))
    .map(it => Text(it.chore.details.name))
  live set_aside = visit.left_out
    .filter(it => it.is_set_aside and not it.is_done)
    .map(it => Text(it.chore.details.name))

  <dialog.Dialog aria-label="Finish this visit" on.close={on.close()}>
    <form
      edits={edit @note}
      key={visit.id}
      on.submit={
        await Server.visits.finish(home_id, visit.id, @decision.seen, form)
        toasts.show("That visit is finished, and is now under Past visits.", kind: :success)
      }
    >
      <h2>"Finish with {visit.done_ids.size.with_noun("chore", "chores")} done?"</h2>
      if not @skipped.is_empty() {
        <p>"Skipped: {quoted_list(@skipped)}. A skipped chore keeps its place in line."</p>
      }
      if not @left_behind.is_empty() { <p>"Won't carry over: {quoted_list(@left_behind)}."</p> }
      if not @set_aside.is_empty() { <p>"Set aside: {quoted_list(@set_aside)}."</p> }
      <label>
        "A note for the client, if you like"
        <textarea value={edit @note} placeholder="You're nearly out of dish soap."></textarea>
      </label>
      <drafts.Autosave name="note {visit.id}"/>
      <FormButtons submit="Finish" cancel="Not yet" on.cancel={on.close()}/>
    </form>
  </dialog.Dialog>
}

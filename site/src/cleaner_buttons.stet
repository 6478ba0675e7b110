// What a cleaner can do with the next visit.
import calls
import icons { Icon }
import widgets/dialog
import widgets/menus
import ../../src/next_visit { NextVisit }
import ../../src/visits
import ./booking_dialogs { RebookDialog }
import ./finish_dialog { FinishDialog }
import ./start_button { StartButton }

pub view CleanerButtons(home_id: Text, visit: NextVisit) {
  live decision = calls.deciding_on(visit.booking)
  var is_rebooking = false
  var is_finishing = false

  action cancel() {
    skip if running

    is_sure = await dialog.confirm(
      "Cancel this visit?",
      detail: "Its pins are dropped, and it won't repeat. To skip a week, change its day instead.",
      accept: "Cancel it",
      decline: "Keep it",
      is_destructive: true,
    )
    if is_sure {
      await Server.visits.cancel(home_id, visit.id, @decision.seen)
    }
  }

  <div class="row">
    if visit.is_under_way {
      <button
        class="primary"
        disabled={not Server.visits.tick.pending.is_empty()}
        on.click={@is_finishing = true}
      >
        <Icon name={icons.check}/>"Finish visit"
      </button>
    } else {
      <StartButton home_id={home_id} visit={visit}/>
    }
    <menus.Menu class="icon" aria-label="Visit options">
      view label() { <Icon name={icons.ellipsis}/> }
      <menus.MenuItem on.click={@is_rebooking = true}>"Change the day or length"</menus.MenuItem>
      if visit.is_under_way {
        <menus.MenuItem on.click={Server.visits.undo_start(home_id, visit.id)}>
          "Undo the start"
        </menus.MenuItem>
      } else {
        <menus.MenuItem on.click={cancel()}>"Cancel the visit"</menus.MenuItem>
      }
    </menus.Menu>
  </div>
  if @is_finishing {
    <FinishDialog home_id={home_id} visit={visit} on.close={@is_finishing = false}/>
  }
  if @is_rebooking {
    <RebookDialog home_id={home_id} visit={visit} on.close={@is_rebooking = false}/>
  }
}

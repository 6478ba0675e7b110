// The top of the visit screen, with the visit's time and the cleaner's buttons.
import calls
import icons { Icon }
import locale
import widgets/dialog
import widgets/menus
import ../../share/wording
import ../../src/homes { HomeSummary }
import ../../src/next_visit { NextVisit }
import ../../src/visits
import ./booking_dialogs { RebookDialog }
import ./dates
import ./time_bar { TimeBar, TimeScale }

pub view VisitCard(home: HomeSummary, visit: NextVisit, at_risk: [Text]) {
  live booking = visit.booking
  live planned_minutes = visit.planned.sum(it => it.chore.details.minutes)

  <div class="card visit-card">
    <div class="top">
      <div class="when">
        <p class="eyebrow">
          "{locale.relative_date(@booking.day, visit.today)} · {@booking.repeat.label}"
        </p>
        <h2>{dates.day(@booking.day)}</h2>
        <p class="muted">
          "{dates.hours(@booking)} · "
          <b>
            "{wording.minutes(@planned_minutes)} of {wording.minutes(@booking.minutes)} planned"
          </b>
        </p>
      </div>
      if home.may_manage { <CleanerButtons home_id={home.id} visit={visit}/> }
    </div>
    <div>
      <TimeBar planned={visit.planned} booked={@booking.minutes} at_risk={at_risk}/>
      <TimeScale booking={@booking}/>
    </div>
  </div>
}

view CleanerButtons(home_id: Text, visit: NextVisit) {
  live decision = calls.deciding_on(visit.booking)
  var is_rebooking = false

  action cancel() {
    skip if running

    is_sure = await dialog.confirm(
      "Cancel this visit?",
      detail: "Its pins are dropped, and it won't repeat. To skip a week, change its day instead.",
      accept: "Cancel it",
      decline: "Keep it",
      is_destructive: true,
    )
    if is_sure {
      await Server.visits.cancel(home_id, visit.id, @decision.seen)
    }
  }

  <div class="row">
    <menus.Menu class="icon" aria-label="Visit options">
      view label() { <Icon name={icons.ellipsis}/> }
      <menus.MenuItem on.click={@is_rebooking = true}>"Change the day or length"</menus.MenuItem>
      <menus.MenuItem on.click={cancel()}>"Cancel the visit"</menus.MenuItem>
    </menus.Menu>
  </div>
  if @is_rebooking {
    <RebookDialog home_id={home_id} visit={visit} on.close={@is_rebooking = false}/>
  }
}

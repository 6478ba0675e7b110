// The top of the visit screen, with the visit's time and the cleaner's buttons.
import icons { Icon }
import locale
import ../../share/wording
import ../../src/homes { HomeSummary }
import ../../src/next_visit { NextVisit }
import ./cleaner_buttons { CleanerButtons }
import ./dates
import ./time_bar { TimeBar, TimeScale }

pub view VisitCard(home: HomeSummary, visit: NextVisit, at_risk: [Text]) {
  live booking = visit.booking
  live planned_minutes = visit.planned.sum(it => it.chore.details.minutes)

  <div class="card visit-card">
    <div class="top">
      <div class="when">
        <p class="eyebrow">
          if visit.is_under_way {
            "Under way"
          } else {
            "{locale.relative_date(@booking.day, visit.today)}"
          }
          " · {@booking.repeat.label}"
        </p>
        <h2>{dates.day(@booking.day)}</h2>
        <p class="muted">
          "{dates.hours(@booking)} · "
          <b>
            "{wording.minutes(@planned_minutes)} of {wording.minutes(@booking.minutes)} planned"
          </b>
        </p>
        if visit.counts_for > @booking.day {
          <p class="muted">"It was started late, and counts for {dates.day(visit.counts_for)}."</p>
        }
      </div>
      if home.may_manage { <CleanerButtons home_id={home.id} visit={visit}/> }
    </div>
    if visit.counts_for < visit.today { <Unfinished home={home} visit={visit}/> }
    <div>
      <TimeBar planned={visit.planned} booked={@booking.minutes} at_risk={at_risk}/>
      <TimeScale booking={@booking}/>
    </div>
    if home.may_manage and not home.details.notes.is_blank() {
      <p class="note">
        <Icon name={icons.key_round}/><span class="typed">{home.details.notes}</span>
      </p>
    }
  </div>
}

view Unfinished(home: HomeSummary, visit: NextVisit) {
  <p class="note unfinished">
    <Icon name={icons.hourglass}/>
    <span>
      "The visit of {dates.day(visit.counts_for)} is not finished yet. "
      if not home.may_manage {
        "Pinning opens again once {home.cleaner} has dealt with it."
      } else if visit.is_under_way {
        "Clients can't pin until you finish it."
      } else {
        "Clients can't pin until you finish it or move it."
      }
    </span>
  </p>
}

// The chores that fit in the next visit, beside those that don't.
import icons { Icon }
import ../../share/pin_limits { PinRefusal, max_pins }
import ../../src/homes { HomeSummary }
import ../../src/next_visit { NextVisit }
import ./at_risk { LeftOutRow, at_risk }
import ./pin_row { PinRow }

pub view Suggestion(home: HomeSummary, visit: NextVisit, risk: at_risk) {
  live pin_count = visit.planned.count(it => it.is_pinned)

  <div class="halves">
    <section class="planned">
      <div class="row">
        <h2>"In this visit"</h2>
        if visit.has_started {
          <span class="badge end"><Icon name={icons.lock}/>"Pins are locked"</span>
        } else {
          <span class="badge primary end">"{@pin_count} of {max_pins} pins used"</span>
        }
      </div>
      <p class="muted">
        if visit.planned.any(it => it.is_basic) {
          "Pinned chores come first, then the basics, and then those that are most overdue on the day."
        } else {
          "Pinned chores come first, and then those that are most overdue on the day."
        }
      </p>
      if visit.planned.is_empty() {
        <p class="empty">
          "Nothing is planned yet. " <a href="/homes/{home.id}/chores">"See the chores"</a>
        </p>
      }
      <ol class="rows">
        for item in visit.planned key item.chore.id {
          <PinRow home_id={home.id} visit={visit} item={item}/>
        }
      </ol>
    </section>
    <section class="left-out">
      <h2>"Left for another time"</h2>
      <p class="muted">
        if visit.has_started {
          "These keep their place in line."
        } else if @pin_count == max_pins {
          "{PinRefusal.too_many.reason()}"
        } else {
          "These keep their place in line. Pin one before the visit starts to bring it in."
        }
      </p>
      if visit.left_out.is_empty() { <p class="empty">"Nothing has to wait."</p> }
      <ol class="rows">
        for item in visit.left_out key item.chore.id {
          <LeftOutRow home_id={home.id} visit={visit} item={item} risk={risk}/>
        }
      </ol>
    </section>
  </div>
}

// A visit drawn to scale. The bar is the booked time, and each chore takes its share of it.
import icons { Icon }
import ../../share/wording
import ../../src/chores { ListedChore }
import ../../src/model/visit { Booking }
import ../../src/next_visit { VisitChore }
import ./chore_parts { RoomSymbol }
import ./dates

fn percent(minutes: Int, booked: Int) -> F64 { 100.0 * F64(minutes) / F64(booked) }

// Roughly how wide a stretch has to be for this name to fit on two lines.
fn rems_needed(name: Str) -> F64 {
  longest_word = name.split(' ').list().map(word => word.char_count()).max() else 0
  0.8 + 0.52 * F64(max(longest_word, name.char_count() / 2 + 1))
}

// The list below the bar says the same in words, so screen readers skip this. `at_risk` names the
// chores to cross out, which at_risk.stet decides.
pub view TimeBar(planned: [VisitChore], booked: Int, at_risk: [Text]) {
  <div class="time-bar" aria-hidden="true">
    for item in planned key item.chore.id {
      details = item.chore.details
      label = if item.is_basic { ", every visit" } else { "" }
      <div
        class="stretch room-{details.room.name}"
        class.pinned={item.is_pinned}
        class.at-risk={at_risk.has(details.name)}
        style.width="{percent(details.minutes, booked)}%"
        style.font-size="{rems_needed(details.name)}rem"
        data-tip="{details.name}, {wording.minutes(details.minutes)}{label}"
      >
        if item.is_done {
          <span class="sign"><Icon name={icons.circle_check}/></span>
        } else if item.is_pinned {
          <span class="sign"><Icon name={icons.pin}/></span>
        } else if item.is_basic {
          <span class="sign"><Icon name={icons.repeat}/></span>
        }
        <span class="name">{details.name}</span>
        <span class="symbol"><RoomSymbol room={details.room}/></span>
        <span class="length">"{details.minutes}"<span class="unit">" min"</span></span>
      </div>
    }
  </div>
}

pub view TimeScale(booking: Booking) {
  // A mark that's near the end would run into the finishing time.
  live hours_apart = booking.minutes.ceil_div(240)
  live marks = [1, 2, 3].map(n => n * @hours_apart * 60).filter(at => at * 4 <= booking.minutes * 3)

  <div class="time-scale" aria-hidden="true">
    <span>{dates.clock_after(booking, 0)}</span>
    for at in @marks {
      <span class="mark" style.left="{percent(at, booking.minutes)}%">
        {dates.clock_after(booking, at)}
      </span>
    }
    <span>{dates.clock_after(booking, booking.minutes)}</span>
  </div>
}

pub view SmallTimeBar(planned: [ListedChore], booked: Int) {
  <div class="time-bar thin" aria-hidden="true">
    for chore in planned {
      <div
        class="stretch room-{chore.details.room.name}"
        style.width="{percent(chore.details.minutes, booked)}%"
      ></div>
    }
  </div>
}

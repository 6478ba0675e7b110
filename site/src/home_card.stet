// One home on the first screen, with its next visit in miniature.
import icons { Icon }
import locale
import ../../src/model/visit { Booking }
import ../../src/overview { Glance }
import ./chore_parts { Lateness }
import ./dates
import ./time_bar { SmallTimeBar }

pub view HomeCard(glance: Glance) {
  live home = glance.home

  <li class="card home-card">
    <div>
      <h3><a href="/homes/{@home.id}/visit">{@home.details.name}</a></h3>
      <p class="muted">
        if @home.may_manage { {@home.details.address} } else { "Cleaned by {@home.cleaner}" }
      </p>
    </div>
    if glance.booking is some(booking) {
      <div class="next">
        <p class="eyebrow">{status(glance, booking)}</p>
        <p><b>{dates.day(booking.day)}</b>" · {dates.hours(booking)}"</p>
      </div>
      <SmallTimeBar planned={glance.planned} booked={booking.minutes}/>
    } else {
      <p class="next muted">"No visit is booked."</p>
    }
    if not glance.pinned.is_empty() {
      <p class="fact">
        <Icon name={icons.pin}/><span>"Pinned: {glance.pinned.join(", ")}"</span>
      </p>
    }
    if glance.most_overdue is some(chore) {
      <p class="fact">
        <Icon name={icons.hourglass}/>
        <span>
          "Waiting longest: {chore.details.name}, "<Lateness days_overdue={chore.days_overdue}/>
        </span>
      </p>
    }
  </li>
}

fn status(glance: Glance, booking: Booking) -> Text {
  when: Text = if glance.is_under_way {
    "Under way"
  } else {
    locale.relative_date(booking.day, glance.today)
  }

  if glance.counts_for is some(day) and day < glance.today {
    "{when} · not finished yet"
  } else {
    when
  }
}

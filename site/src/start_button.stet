// Starts a visit, and asks first if today isn't its booked day.
import calls
import icons { Icon }
import widgets/dialog
import ../../src/next_visit { NextVisit }
import ../../src/visits
import ./dates

pub view StartButton(home_id: Text, visit: NextVisit) {
  var is_asking_day = false

  action start() {
    skip if running

    if visit.booking.day < visit.today {
      @is_asking_day = true
      return
    }

    if visit.booking.day > visit.today {
      detail = "It's booked for {dates.day(visit.booking.day)}. Starting it locks the pins."
      if not await dialog.confirm("Start this visit early?", detail, accept: "Start today") {
        return
      }
    }

    // The booked day may have passed since this screen was drawn.
    await Server.visits.start(home_id, visit.id, none) catch refusal {
      if refusal.code != "day_needed" { fail refusal }
      @is_asking_day = true
    }
  }

  <button class.primary={visit.booking.day <= visit.today} on.click={start()}>
    <Icon name={icons.play}/>"Start visit"
  </button>
  if @is_asking_day {
    <WhichDayDialog home_id={home_id} visit={visit} on.close={@is_asking_day = false}/>
  }
}

view WhichDayDialog(home_id: Text, visit: NextVisit, on.close) {
  live booked_day = visit.booking.day

  <dialog.Dialog aria-label="Which day is this visit for?" on.close={on.close()}>
    <h2>"Which day is this visit for?"</h2>
    <p>
      "Was it done on its booked day, or is it being done today? "
      "The chores that you tick and the report get that date."
    </p>
    <div class="answers">
      <button on.click={await Server.visits.start(home_id, visit.id, :booked(@booked_day))}>
        "Done on {dates.day(@booked_day)}"
      </button>
      <button on.click={await Server.visits.start(home_id, visit.id, :today)}>
        "Being done today"
      </button>
    </div>
    <footer><button class="ghost" autofocus on.click={on.close()}>"Cancel"</button></footer>
  </dialog.Dialog>
}

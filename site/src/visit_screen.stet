// A home's next visit: when it is, what fits in it and what doesn't.
import icons { Icon }
import ../../src/homes { HomeSummary }
import ../../src/next_visit
import ./at_risk { at_risk }
import ./booking_dialogs { BookDialog }
import ./checklist { Checklist }
import ./home_layout { HomeLayout }
import ./suggestion { Suggestion }
import ./visit_card { VisitCard }
import ./waiting_longest { WaitingLongestLink }

view VisitScreen(home_id: Text) at "/homes/{home_id}/visit" in HomeLayout {
  live home = await Server.homes.one(home_id)
  live next = await Server.next_visit.show(home_id)
  live risk = at_risk(@next)

  if @next is some(visit) {
    <VisitCard home={@home} visit={visit} at_risk={@risk.names} key={visit.id}/>
    <WaitingLongestLink home_id={home_id}/>
    if visit.is_under_way {
      <Checklist home={@home} visit={visit}/>
    } else {
      <Suggestion home={@home} visit={visit} risk={@risk}/>
    }
  } else {
    <NoVisit home={@home}/>
    <WaitingLongestLink home_id={home_id}/>
  }
}

view NoVisit(home: HomeSummary) {
  var is_booking = false

  <div class="empty">
    <Icon name={icons.calendar}/>
    <h2>"No visit is booked"</h2>
    if home.may_manage {
      <p>"Book one, and it's filled with the chores that are most overdue."</p>
      <button class="primary" on.click={@is_booking = true}>"Book a visit"</button>
    } else {
      <p>"Once {home.cleaner} has booked one, you can see the plan and pin chores here."</p>
    }
  </div>
  if @is_booking {
    <BookDialog home_id={home.id} on.close={@is_booking = false}/>
  }
}

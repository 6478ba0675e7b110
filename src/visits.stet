// What a cleaner does with a home's next visit.
import calls { Edit, Seen }
import server/backend { Tx, User }
import ./access
import ./model/visit { Booking }
import ./state { State }

export mutation book(user: User, edit db: State, edit tx: Tx, home_id: Text, booking: Booking) {
  var home = access.home_for(db, user, home_id, :manage)
  if home.visit is not none { fail calls.invalid("The next visit is already booked.") }
  home.book(tx.new_id(), booking, tx.now)
  db.save_home(home_id, home)
}

export mutation rebook(
  user: User,
  edit db: State,
  edit tx: Tx,
  home_id: Text,
  visit_id: Text,
  change: Edit<Booking>,
) -> Booking {
  var home = access.home_for(db, user, home_id, :manage)
  booking = change.over(home.visit_with_id(visit_id).booking)
  home.book(visit_id, booking, tx.now)
  db.save_home(home_id, home)
  booking
}

export mutation cancel(
  user: User,
  edit db: State,
  home_id: Text,
  visit_id: Text,
  seen: Seen<Booking>,
) {
  var home = access.home_for(db, user, home_id, :manage)
  seen.check_unchanged(home.visit_with_id(visit_id).booking)
  home.visit = none
  db.save_home(home_id, home)
}

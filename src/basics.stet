// Setting a basic aside for one visit, and putting it back. Anyone in the home may.
import server/backend { Tx, User }
import ./access
import ./state { State }

export mutation set_aside(
  user: User,
  edit db: State,
  edit tx: Tx,
  home_id: Text,
  visit_id: Text,
  chore_id: Text,
) {
  claim if succeeds {
    db.has_same_chores(old db, home_id) and db.has_same_pins(old db, home_id)
  }

  var home = access.home_for(db, user, home_id, :set_aside)
  home.set_aside(visit_id, chore_id, tx.now)
  db.save_home(home_id, home)
}

export mutation put_back(
  user: User,
  edit db: State,
  edit tx: Tx,
  home_id: Text,
  visit_id: Text,
  chore_id: Text,
) {
  claim if succeeds {
    db.has_same_chores(old db, home_id) and db.has_same_pins(old db, home_id)
  }

  var home = access.home_for(db, user, home_id, :set_aside)
  home.put_back(visit_id, chore_id, tx.now)
  db.save_home(home_id, home)
}

// Setting a basic aside for one visit, and putting it back. Anyone in the home may.
import server/backend { Tx, User }
import ./access
import ./state { State }

export mutation set_aside(
  user: User,
  edit db: State,
  edit tx: Tx,
  home_id: Text,
  visit_id: Text,
  chore_id: Text,
) {
  claim if succeeds {
    (old db).saved_home(home_id) is some(was)
      and db.saved_home(home_id) is some(saved)
      and saved.differs_only_in_aside(was, chore_id, is_aside: true)
  }

  var home = access.home_for(db, user, home_id, :set_aside)
  home.set_aside(visit_id, chore_id, tx.now)
  db.save_home(home_id, home)
}

export mutation put_back(
  user: User,
  edit db: State,
  edit tx: Tx,
  home_id: Text,
  visit_id: Text,
  chore_id: Text,
) {
  claim if succeeds {
    (old db).saved_home(home_id) is some(was)
      and db.saved_home(home_id) is some(saved)
      and saved.differs_only_in_aside(was, chore_id, is_aside: false)
  }

  var home = access.home_for(db, user, home_id, :set_aside)
  home.put_back(visit_id, chore_id, tx.now)
  db.save_home(home_id, home)
}

// Pinning and unpinning. A cleaner may too, for a client who asks in person.
import calls { Seen }
import server/backend { Tx, User }
import ./access
import ./state { State }

// `seen` is the names of the chores that the person was told this would push out.
export mutation pin(
  user: User,
  edit db: State,
  edit tx: Tx,
  home_id: Text,
  visit_id: Text,
  chore_id: Text,
  seen: Seen<List<Text>>,
) {
  var home = access.home_for(db, user, home_id, :pin)
  pushed_out = home.pin(visit_id, chore_id, tx.now)
  seen.check_unchanged(
    pushed_out,
    "The plan has just changed. Check what this would push out now, and pin it again.",
  )
  db.save_home(home_id, home)
}

export mutation unpin(
  user: User,
  edit db: State,
  edit tx: Tx,
  home_id: Text,
  visit_id: Text,
  chore_id: Text,
) {
  var home = access.home_for(db, user, home_id, :pin)
  home.unpin(visit_id, chore_id, tx.now)
  db.save_home(home_id, home)
}

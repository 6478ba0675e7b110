// Pinning and unpinning. A cleaner may too, for a client who asks in person.
import calls { Seen }
import server/backend { Tx, User }
import ./access
import ./model/home { Home }
import ./model/plan
import ./model/visit { are_names_of }
import ./state { State }

// `seen` is the names of the chores that the person was told this would push out.
export mutation pin(
  user: User,
  edit db: State,
  edit tx: Tx,
  home_id: Text,
  visit_id: Text,
  chore_id: Text,
  seen: Seen<List<Text>>,
) {
  // The chores that leave the visit are just those that the person was told of.
  claim if succeeds {
    (old db).saved_home(home_id) is some(was)
      and db.saved_home(home_id) is some(saved)
      and costs_what_was_seen(was, saved, chore_id, seen.value)
  }

  claim if succeeds {
    db.has_same_chores(old db, home_id) and db.has_same_asides(old db, home_id)
  }

  var home = access.home_for(db, user, home_id, :pin)
  pushed_out = home.pin(visit_id, chore_id, tx.now)
  seen.check_unchanged(
    pushed_out,
    "The plan has just changed. Check what this would push out now, and pin it again.",
  )
  db.save_home(home_id, home)
}

spec fn costs_what_was_seen(before: Home, after: Home, chore_id: Text, names: [Text]) -> Bool {
  (some(was), some(visit)) = (before.visit, after.visit) else return false
  gone = plan.lost(was.planned(before.chores), visit.planned(after.chores))
  visit.pins.has(chore_id) and (was.pins.has(chore_id) or are_names_of(names, gone))
}

export mutation unpin(
  user: User,
  edit db: State,
  edit tx: Tx,
  home_id: Text,
  visit_id: Text,
  chore_id: Text,
) {
  claim if succeeds {
    db.has_same_chores(old db, home_id) and db.has_same_asides(old db, home_id)
  }

  var home = access.home_for(db, user, home_id, :pin)
  home.unpin(visit_id, chore_id, tx.now)
  db.save_home(home_id, home)
}

// A home's list of chores, which its cleaner keeps.
import calls { Edit, Seen }
import fields
import time { Date }
import server/backend { Now, Tx, User }
import ./access
import ./model/chore { Chore, ChoreDetails, most_overdue_first }
import ./state { State }

pub data ListedChore { key id: Text, details: ChoreDetails, days_overdue: Int }

pub ListedChore is fields.Fields

pub fn listed(chore: Chore, day: Date) -> ListedChore {
  claim result.id == chore.id and result.details == chore.details
  claim result.days_overdue == chore.days_overdue(day)

  ListedChore { id: chore.id, details: chore.details, days_overdue: chore.days_overdue(day) }
}

// Every chore as it stands today, starting with the one that has been waiting longest.
export query list(user: User, db: State, now: Now, home_id: Text) -> List<ListedChore> {
  claim if succeeds {
    db.saved_home(home_id) is some(saved)
      and if saved.date_at(now) returns day {
        identical(result, most_overdue_first(saved.chores).map(it => listed(it, day)))
      }
  }

  home = access.home_for(db, user, home_id, :see)
  today = home.date_at(now)
  most_overdue_first(home.chores).map(it => listed(it, today))
}

export mutation add(user: User, edit db: State, edit tx: Tx, home_id: Text, details: ChoreDetails) {
  claim if succeeds {
    (old db).saved_home(home_id) is some(was)
      and db.saved_home(home_id) is some(saved)
      and saved.chores.last() is some(added)
      and added.details == details
      and identical(saved.chores[..], was.chores + [added])
  }

  var home = access.home_for(db, user, home_id, :manage)
  home.add_chore(tx.new_id(), details, tx.now)
  db.save_home(home_id, home)
}

export mutation update(
  user: User,
  edit db: State,
  now: Now,
  home_id: Text,
  chore_id: Text,
  change: Edit<ChoreDetails>,
) -> ChoreDetails {
  claim if succeeds { db.has_same_pins(old db, home_id) }

  var home = access.home_for(db, user, home_id, :manage)
  details = change.over(home.chore(chore_id).details)
  home.change_chore(chore_id, details, now)
  db.save_home(home_id, home)
  details
}

export mutation remove(
  user: User,
  edit db: State,
  home_id: Text,
  chore_id: Text,
  seen: Seen<ChoreDetails>,
) {
  claim if succeeds { db.has_same_pins(old db, home_id) }

  // `State.rules` lets any one chore go, so this says which.
  claim if succeeds {
    (old db).saved_home(home_id) is some(was)
      and db.saved_home(home_id) is some(saved)
      and identical(saved.chores, was.chores.filter(it => it.id != chore_id))
  }

  var home = access.home_for(db, user, home_id, :manage)
  seen.check_unchanged(home.chore(chore_id).details)
  home.remove_chore(chore_id)
  db.save_home(home_id, home)
}

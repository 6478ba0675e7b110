// Adding, changing and deleting homes.
import calls { Edit, Seen }
import tzdata
import server/backend { Tx, User }
import ./access
import ./account
import ./model/calendar
import ./model/home { Home, HomeDetails }
import ./state { State }

const max_homes = 100

pub data HomeSummary { key id: Text, details: HomeDetails, cleaner: Text, may_manage: Bool }

pub fn summary(user: User, db: State, id: Str, home: Home) -> HomeSummary {
  HomeSummary {
    id,
    details: home.details,
    cleaner: account.name_of(db, home.cleaner_id),
    may_manage: access.may(user, home, :manage),
  }
}

export query one(user: User, db: State, home_id: Text) -> HomeSummary {
  summary(user, db, home_id, access.home_for(db, user, home_id, :see))
}

// Whoever adds a home is its cleaner.
pub fn new_home(user: User, db: State, details: HomeDetails) -> Home {
  calendar.check_zone(details.zone)
  if access.home_ids(db, user).size >= max_homes {
    fail calls.invalid("You can have up to {max_homes} homes. Delete one that you no longer clean.")
  }

  Home { cleaner_id: user.id, details }
}

export mutation add(user: User, edit db: State, edit tx: Tx, details: HomeDetails) -> Text {
  id = tx.new_id()
  db.add_home(id, new_home(user, db, details))
  id
}

export mutation update(
  user: User,
  edit db: State,
  home_id: Text,
  change: Edit<HomeDetails>,
) -> HomeDetails {
  var home = access.home_for(db, user, home_id, :manage)
  details = change.over(home.details)
  home.set_details(details)
  db.save_home(home_id, home)
  details
}

export mutation delete(user: User, edit db: State, home_id: Text, seen: Seen<HomeDetails>) {
  seen.check_unchanged(access.home_for(db, user, home_id, :manage).details)
  db.homes.remove(home_id)
  _ = db.reports.remove_range(:under(home_id))
}

export query zones(_user: User) -> List<Text> { tzdata.names() }

// Proves that what someone is sent depends only on what they may see. Each function makes the same
// call on two servers that look alike to the user, and compares the replies, refusals included.
// Nothing calls this code.
part privacy_changes

import calls { CallError, Edit, Seen }
import server/backend { Now, Tx, User }
import ./basics
import ./chores
import ./clients { Greeting }
import ./history
import ./homes
import ./model/chore { ChoreDetails }
import ./model/home { Home, HomeDetails, Invitee, Note }
import ./model/visit { Booking, DayMeant }
import ./next_visit
import ./overview
import ./pins
import ./state { State }
import ./visits

// All that someone may know of a home. This doesn't call access.stet, or a slip there would change
// the rule along with the code.
spec fn known_to(user: User, db: State, home_id: Str) -> Home? {
  home = try db.saved_home(home_id)
  if home.cleaner_id == user.id { return home }
  if home.client_ids.has(user.id) { Home { ..home, invitations: [] } } else { none }
}

// They may differ in every other home and its people's names, in this one's invitations if the user
// is its client, and in whether it even exists if they're a stranger.
spec fn look_alike(user: User, db: State, other: State, home_id: Str) -> Bool {
  known = known_to(user, db, home_id)
  identical(known, known_to(user, other, home_id))
    and if known is some(home) {
      db.names.row(home.cleaner_id) == other.names.row(home.cleaner_id)
        and every id in home.client_ids { db.names.row(id) == other.names.row(id) }
    }
}

spec fn opens_door(db: State, home_id: Str, code: Str, now: Moment) -> Bool {
  db.saved_home(home_id) is some(home) and any invitation in home.invitations {
    invitation.code == code and now < invitation.expires_at
  }
}

type Outcome<T, E> = replied(T) | refused(E)

fn outcome<T, E>(call: fn() -> T fails E) -> Outcome<T, E> {
  :replied(call() catch refusal { return :refused(refusal) })
}

pub fn summaries_agree(user: User, db: State, other: State, home_id: Text) -> ProofOnly<Bool>
    fails nothing {
  claim result

  first = outcome(() => homes.one(user, db, home_id))
  second = outcome(() => homes.one(user, other, home_id))
  proof_only(if look_alike(user, db, other, home_id) { identical(first, second) })
}

pub fn chores_agree(user: User, db: State, other: State, now: Now, home_id: Text) -> ProofOnly<Bool>
    fails nothing {
  claim result

  first = outcome(() => chores.list(user, db, now, home_id))
  second = outcome(() => chores.list(user, other, now, home_id))
  proof_only(if look_alike(user, db, other, home_id) { identical(first, second) })
}

pub fn households_agree(
  user: User,
  db: State,
  other: State,
  now: Now,
  home_id: Text,
) -> ProofOnly<Bool> fails nothing {
  claim result

  first = outcome(() => clients.list(user, db, now, home_id))
  second = outcome(() => clients.list(user, other, now, home_id))
  proof_only(if look_alike(user, db, other, home_id) { identical(first, second) })
}

pub fn visits_agree(user: User, db: State, other: State, now: Now, home_id: Text) -> ProofOnly<Bool>
    fails nothing {
  claim result

  first = outcome(() => next_visit.show(user, db, now, home_id))
  second = outcome(() => next_visit.show(user, other, now, home_id))
  proof_only(if look_alike(user, db, other, home_id) { identical(first, second) })
}

pub fn greeting_needs_a_code(
  user: User,
  db: State,
  now: Now,
  home_id: Text,
  code: Text,
) -> ProofOnly<Bool> fails nothing {
  claim result

  greeting = clients.greeting(user, db, now, home_id, code) catch _ { return proof_only(false) }
  proof_only(
    if opens_door(db, home_id, code, now) {
      db.saved_home(home_id) is some(home)
        and greeting == some(Greeting {
          home_name: home.details.name,
          cleaner: db.names.row(home.cleaner_id) else "",
        })
    } else {
      greeting is none
    }
  )
}

// A proof can't compare two walks of different tables. So for one of the home's people,
// `history.list` claims instead that each report is that home's own.
pub fn histories_agree(
  user: User,
  db: State,
  other: State,
  home_id: Text,
  before: Text?,
) -> ProofOnly<Bool> fails nothing {
  claim result

  first = outcome(() => history.list(user, db, home_id, before))
  second = outcome(() => history.list(user, other, home_id, before))
  proof_only(
    if look_alike(user, db, other, home_id)
        and (known_to(user, db, home_id) is none or identical(db.reports, other.reports)) {
      identical(first, second)
    }
  )
}

// A proof can't compare two walks of an index. So this is about each card in the list of homes, and
// `overview.list` claims that it has no others.
pub fn glances_agree(
  user: User,
  db: State,
  other: State,
  now: Now,
  home_id: Text,
) -> ProofOnly<Bool> fails nothing {
  claim result

  first = outcome(() => overview.timed_glance(user, db, home_id, now))
  second = outcome(() => overview.timed_glance(user, other, home_id, now))
  proof_only(if look_alike(user, db, other, home_id) { identical(first, second) })
}

// Who may see and do what. Queries and mutations get their rows from here, and don't test the user
// themselves.
import calls
import server/backend { User }
import server/private_rows
import server/store
import ./model/home { Home, Invitation, Role }
import ./model/report { Report }
import ./state { State }

pub type Action = see | pin | set_aside | manage | leave

table refusal(role: Role, action: Action) -> Str? {
  _        | :see or :pin or :set_aside => none
  :cleaner | :manage                    => none
  :client  | :manage                    => "Only this home's cleaner can do that."
  :client  | :leave                     => none
  :cleaner | :leave                     => "You clean this home, so you can't leave it. You can delete it."
}

// Returns the home if `user` may do `action` there. A stranger gets the same answer as for a home
// that doesn't exist.
pub fn home_for(db: State, user: User, id: Str, action: Action) -> Home {
  claim if succeeds {
    result.cleaner_id == user.id or result.client_ids.has(user.id)
  }

  claim if succeeds and action is :manage { result.cleaner_id == user.id }

  // Nobody is kept out of their own home.
  claim if db.saved_home(id) is some(saved) {
    if saved.cleaner_id == user.id {
      succeeds == (action is not :leave)
    } else if saved.client_ids.has(user.id) {
      succeeds == (action is not :manage)
    }
  }

  claim if succeeds {
    db.homes.row(id) is some(row)
      and row.read(private_rows.read_as(id)) is some(saved)
      and identical(saved, result)
  }

  stored = db.homes.get(id) else fail no_such_home()
  home = stored.read(private_rows.read_as(id)) else fail no_such_home()
  role = home.role_of(user.id) else fail no_such_home()
  if refusal(role, action) is some(reason) { fail calls.forbidden(reason) }
  home
}

fn no_such_home() -> calls.CallError { calls.not_found("We can't find that among your homes.") }

// The page is sent this, so that it only offers what the server would allow.
pub fn may(user: User, home: Home, action: Action) -> Bool {
  home.role_of(user.id) is some(role) and refusal(role, action) is none
}

// The homes where `user` is the cleaner or a client, oldest first.
pub fn home_ids(db: State, user: User) -> List<Text> {
  claim every id: Text {
    if db.saved_home(id) is some(home) {
      result.has(id) == (home.cleaner_id == user.id or home.client_ids.has(user.id))
    }
  }

  db.homes.all_with_key(it => it.person, user.id).keys()
}

// A client who could read a link could let someone else in.
pub fn invitations(user: User, home: Home) -> List<Invitation> {
  if may(user, home, :manage) { home.invitations } else { [] }
}

// The only way to a home for someone who isn't yet one of its people.
pub fn home_by_invitation(db: State, id: Str, code: Str, now: Moment) -> Home? {
  claim if result is some(found) {
    found.invitations.any(it => it.code == code and now < it.expires_at)
  }

  stored = try db.homes.get(id)
  home = try stored.read(private_rows.read_as(id))
  if home.is_invited(code, now) { home } else { none }
}

pub fn newest_reports(
  db: State,
  user: User,
  home_id: Str,
  cursor: Str,
  count: Int,
) -> store.Page<Report> {
  claim if succeeds { home_for(id: home_id) returned _ }
  claim if succeeds {
    every report in result.items { db.is_report_of(home_id, report) }
  }

  _ = home_for(db, user, home_id, :see)
  reader = private_rows.read_as(home_id)
  db.reports.all()
    .under(home_id)
    .reversed()
    .page(cursor, count, (_, stored) => copy stored.read(reader))
}

// A home's clients, and the links that invite them.
import calls
import server/backend { Now, Tx, User }
import ./access
import ./account
import ./model/home { Home, Invitation, Invitee }
import ./state { State }

pub data Client { key id: Text, name: Text }
pub data Household { clients: List<Client>, invitations: List<Invitation> }

export query list(user: User, db: State, now: Now, home_id: Text) -> Household {
  home = access.home_for(db, user, home_id, :see)
  Household {
    clients: home.client_ids.map(id => Client { id, name: account.name_of(db, id) }),
    invitations: access.invitations(user, home).filter(it => now < it.expires_at),
  }
}

export mutation invite(user: User, edit db: State, edit tx: Tx, home_id: Text, invitee: Invitee) {
  // The code isn't saved anywhere that a client can read.
  claim if succeeds {
    (old db).saved_home(home_id) is some(was)
      and db.saved_home(home_id) is some(saved)
      and db.has_saved_only(old db, home_id, Home { ..was, invitations: saved.invitations })
  }

  var home = access.home_for(db, user, home_id, :manage)
  home.invite(tx.new_id(), invitee, tx.now)
  db.save_home(home_id, home)
}

export mutation withdraw(user: User, edit db: State, home_id: Text, code: Text) {
  claim if succeeds {
    db.saved_home(home_id) is some(saved) and every left in saved.invitations { left.code != code }
  }

  var home = access.home_for(db, user, home_id, :manage)

  // If the link went to the wrong person, the cleaner needs to know that it's too late.
  if not home.invitations.any(it => it.code == code) {
    fail calls.invalid("That link has already been used or withdrawn. Check the list of clients.")
  }

  home.invitations.retain(it => it.code != code)
  db.save_home(home_id, home)
}

// All that someone is told before they accept.
pub data Greeting { home_name: Text, cleaner: Text }

export query greeting(_user: User, db: State, now: Now, home_id: Text, code: Text) -> Greeting? {
  home = try access.home_by_invitation(db, home_id, code, now)
  Greeting { home_name: home.details.name, cleaner: account.name_of(db, home.cleaner_id) }
}

export mutation accept(user: User, edit db: State, edit tx: Tx, home_id: Text, code: Text) {
  var home = access.home_by_invitation(db, home_id, code, tx.now)
    else fail calls.not_found("This link no longer works. Ask your cleaner for a new one.")
  home.admit(user.id, code)
  db.save_home(home_id, home)
}

export mutation remove(user: User, edit db: State, home_id: Text, client_id: Text) {
  // Whatever the client has done first, the cleaner can shut them out, with no way back in.
  claim if (old db).saved_home(home_id) is some(was) and was.cleaner_id == user.id {
    db.saved_home(home_id) is some(saved)
      and saved.client_ids == was.client_ids.filter(id => id != client_id)
      and saved.invitations.is_empty()
  }

  var home = access.home_for(db, user, home_id, :manage)

  // Even if they've just left, they may have a second link, and there's no telling which it is.
  may_have_access = home.client_ids.has(client_id) or not home.invitations.is_empty()
  if not may_have_access { fail calls.not_found("They're no longer a client here.") }
  home.client_ids.retain(id => id != client_id)
  home.invitations.clear()
  db.save_home(home_id, home)
}

export mutation leave(user: User, edit db: State, home_id: Text) {
  claim if succeeds {
    db.saved_home(home_id) is some(saved) and saved.role_of(user.id) is none
  }

  var home = access.home_for(db, user, home_id, :leave)
  home.client_ids.retain(id => id != user.id)
  db.save_home(home_id, home)
}

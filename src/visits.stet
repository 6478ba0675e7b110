// What a cleaner does with a home's next visit.
import calls { Edit, Seen }
import server/backend { Tx, User }
import ./access
import ./model/home { Note }
import ./model/visit { Booking, DayMeant }
import ./state { State }

export mutation book(user: User, edit db: State, edit tx: Tx, home_id: Text, booking: Booking) {
  claim if succeeds { db.has_same_chores(old db, home_id) }

  var home = access.home_for(db, user, home_id, :manage)
  if home.visit is not none { fail calls.invalid("The next visit is already booked.") }
  home.book(tx.new_id(), booking, tx.now)
  db.save_home(home_id, home)
}

export mutation rebook(
  user: User,
  edit db: State,
  edit tx: Tx,
  home_id: Text,
  visit_id: Text,
  change: Edit<Booking>,
) -> Booking {
  claim if succeeds {
    db.has_same_chores(old db, home_id)
      and db.has_same_pins(old db, home_id)
      and db.has_same_asides(old db, home_id)
      and db.has_same_ticks(old db, home_id)
  }

  var home = access.home_for(db, user, home_id, :manage)
  booking = change.over(home.visit_with_id(visit_id).booking)
  home.book(visit_id, booking, tx.now)
  db.save_home(home_id, home)
  booking
}

export mutation cancel(
  user: User,
  edit db: State,
  home_id: Text,
  visit_id: Text,
  seen: Seen<Booking>,
) {
  claim if succeeds { db.has_same_chores(old db, home_id) }

  var home = access.home_for(db, user, home_id, :manage)
  visit = home.visit_with_id(visit_id)
  seen.check_unchanged(visit.booking)
  if visit.work is not none {
    fail calls.invalid("This visit is under way. To cancel it, undo its start.")
  }

  home.visit = none
  db.save_home(home_id, home)
}

// After the booked day, `meant` has to say which day the visit is for.
export mutation start(
  user: User,
  edit db: State,
  edit tx: Tx,
  home_id: Text,
  visit_id: Text,
  meant: DayMeant?,
) {
  claim if succeeds { db.has_same_chores(old db, home_id) }
  claim if succeeds { db.has_same_ticks(old db, home_id) }

  // Only the cleaner knows which day a late start is for, so it's never guessed.
  claim if succeeds {
    (old db).saved_home(home_id) is some(was)
      and was.visit is some(visit)
      and db.saved_home(home_id)?.visit?.work is some(work)
      and if visit.work is none and was.date_at(old tx.now) returns today {
        match meant {
          none => work.day == today and today <= visit.booking.day
          some(:today) => work.day == today
          some(:booked(day)) => work.day == day and day == visit.booking.day and day <= today
        }
      }
  }

  // This is what locks the pins before the booked time.
  claim if succeeds { db.saved_home(home_id)?.visit?.work is not none }

  var home = access.home_for(db, user, home_id, :manage)
  home.start(visit_id, meant, tx.now)
  db.save_home(home_id, home)
}

export mutation undo_start(user: User, edit db: State, home_id: Text, visit_id: Text) {
  claim if succeeds { db.has_same_chores(old db, home_id) }
  claim if succeeds { db.has_same_ticks(old db, home_id) }

  var home = access.home_for(db, user, home_id, :manage)
  home.undo_start(visit_id)
  db.save_home(home_id, home)
}

// The chore comes first, since the page finds a tick that's being saved by its first argument.
export mutation tick(
  user: User,
  edit db: State,
  chore_id: Text,
  home_id: Text,
  visit_id: Text,
  is_done: Bool,
) {
  claim if succeeds { db.has_same_chores(old db, home_id) }

  var home = access.home_for(db, user, home_id, :manage)
  home.tick(visit_id, chore_id, is_done)
  db.save_home(home_id, home)
}

// `seen` is the ids of the chores that the cleaner saw ticked.
export mutation finish(
  user: User,
  edit db: State,
  edit tx: Tx,
  home_id: Text,
  visit_id: Text,
  seen: Seen<List<Text>>,
  note: Note,
) {
  // The report goes by the home as it was, before the ticked chores were dated.
  claim if succeeds {
    (old db).saved_home(home_id) is some(was)
      and was.visit is some(visit)
      and visit.work is some(work)
      and db.saved_report(home_id, visit_id) is some(saved)
      and saved.is_true_to(was.chores, visit, work)
  }

  // The report marks just the pins that the next visit now has, and those are the skipped ones.
  claim if succeeds {
    (old db).saved_home(home_id)?.visit is some(ended)
      and db.saved_home(home_id) is some(saved)
      and saved.has_carried_over(ended)
      and db.saved_report(home_id, visit_id) is some(written)
      and written.carried_ids == (saved.visit?.pins else [])
  }

  // A chore that was done doesn't stay overdue.
  claim if succeeds {
    (old db).saved_home(home_id) is some(was)
      and was.visit?.work is some(work)
      and db.saved_home(home_id) is some(saved)
      and saved.chores.size == was.chores.size
      and every i, chore in was.chores {
        if work.done_ids.has(chore.id) { identical(saved.chores[i], chore.done_on(work.day)) }
      }
  }

  var home = access.home_for(db, user, home_id, :manage)
  seen.check_unchanged(home.visit_with_id(visit_id).done_ids())
  report = home.finish(visit_id, note, tx.new_id(), tx.now)
  db.add_report(home_id, report)
  db.save_home(home_id, home)
  prove identical(db.saved_report(home_id, visit_id), some(report))
}

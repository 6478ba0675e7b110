// Proves that a mutation's reply or refusal gives nothing away.
part of privacy

// Every mutation that names a home, with its other parameters. Add a case for each new one.
pub type Change =
  | update_home(Edit<HomeDetails>)
  | delete_home(Seen<HomeDetails>)
  | add_chore(ChoreDetails)
  | update_chore(Text, Edit<ChoreDetails>)
  | remove_chore(Text, Seen<ChoreDetails>)
  | invite(Invitee)
  | withdraw(Text)
  | accept(Text)
  | remove_client(Text)
  | leave
  | pin(Text, Text, Seen<List<Text>>)
  | unpin(Text, Text)
  | set_aside(Text, Text)
  | put_back(Text, Text)
  | book(Booking)
  | rebook(Text, Edit<Booking>)
  | cancel(Text, Seen<Booking>)
  | start(Text, DayMeant?)
  | undo_start(Text)
  | tick(Text, Text, Bool)
  | finish(Text, Seen<List<Text>>, Note)

pub type Saved = nothing | home(HomeDetails) | chore(ChoreDetails) | booking(Booking)

// Someone who isn't allowed gets a fixed refusal, whatever is in the home.
pub fn make(user: User, edit db: State, edit tx: Tx, id: Text, change: Change) -> Saved {
  spec known = known_to(user, old db, id)
  claim if known is none and change is not :accept(_) {
    fails CallError(refusal)
      and identical(refusal, calls.not_found("We can't find that among your homes."))
  }

  claim if known is some(home)
      and home.cleaner_id != user.id
      and change is not (:accept(_) | :leave | :pin(_, _, _) | :unpin(_, _))
      and change is not (:set_aside(_, _) | :put_back(_, _)) {
    fails CallError(refusal)
      and identical(refusal, calls.forbidden("Only this home's cleaner can do that."))
  }

  claim if change is :accept(code) and not opens_door(old db, id, code, old tx.now) {
    fails CallError(refusal)
      and identical(
        refusal,
        calls.not_found("This link no longer works. Ask your cleaner for a new one."),
      )
  }

  match change {
    :update_home(details) => return :home(homes.update(user, edit db, id, details))
    :delete_home(seen) => homes.delete(user, edit db, id, seen)
    :add_chore(details) => chores.add(user, edit db, edit tx, id, details)
    :update_chore(chore_id, details) =>
      return :chore(chores.update(user, edit db, tx.now, id, chore_id, details))
    :remove_chore(chore_id, seen) => chores.remove(user, edit db, id, chore_id, seen)
    :invite(invitee) => clients.invite(user, edit db, edit tx, id, invitee)
    :withdraw(code) => clients.withdraw(user, edit db, id, code)
    :accept(code) => clients.accept(user, edit db, edit tx, id, code)
    :remove_client(client_id) => clients.remove(user, edit db, id, client_id)
    :leave => clients.leave(user, edit db, id)
    :pin(visit_id, chore_id, seen) => pins.pin(user, edit db, edit tx, id, visit_id, chore_id, seen)
    :unpin(visit_id, chore_id) => pins.unpin(user, edit db, edit tx, id, visit_id, chore_id)
    :set_aside(visit_id, chore_id) =>
      basics.set_aside(user, edit db, edit tx, id, visit_id, chore_id)
    :put_back(visit_id, chore_id) => basics.put_back(user, edit db, edit tx, id, visit_id, chore_id)
    :book(booking) => visits.book(user, edit db, edit tx, id, booking)
    :rebook(visit_id, booking) =>
      return :booking(visits.rebook(user, edit db, edit tx, id, visit_id, booking))
    :cancel(visit_id, seen) => visits.cancel(user, edit db, id, visit_id, seen)
    :start(visit_id, meant) => visits.start(user, edit db, edit tx, id, visit_id, meant)
    :undo_start(visit_id) => visits.undo_start(user, edit db, id, visit_id)
    :tick(visit_id, chore_id, is_done) =>
      visits.tick(user, edit db, chore_id, id, visit_id, is_done)
    :finish(visit_id, seen, note) => visits.finish(user, edit db, edit tx, id, visit_id, seen, note)
  }

  :nothing
}

// This covers those who are let in too, so a refusal can't tell a client of an invitation, or a
// cleaner of someone else's home. Accepting has to depend on the code, so `make` covers that.
pub fn changes_agree(
  user: User,
  edit db: State,
  edit other: State,
  edit tx: Tx,
  edit other_tx: Tx,
  home_id: Text,
  change: Change,
) -> ProofOnly<Bool> fails nothing {
  claim result

  if change is :accept(_) { return proof_only(true) }
  spec are_alike = identical(tx, other_tx) and look_alike(user, db, other, home_id)
  first = outcome(() => make(user, edit db, edit tx, home_id, change))
  second = outcome(() => make(user, edit other, edit other_tx, home_id, change))
  proof_only(if are_alike { identical(first, second) })
}

// What the server saves, and the rules that every change has to follow.
import server/members
import server/private_rows { Private }
import server/saved_state
import server/store
import ./model/home { Home }
import ./model/report { Report }
import ./rules

pub type UserName = Text
  where not it.is_blank() and it.char_count() <= 100, "Enter a name of up to 100 characters."

// A private row's owner is the id of its home. Only access.stet and the rules can look inside one.
pub type State {
  pub names: store.Table<Text, UserName> = store.Table(),  // by user id
  pub homes: store.Table<Text, Private<Home>, store.InMemory, HomeIndexes> = store.Table(),

  // By the ids of the home and the visit, which puts each home's in the order that they happened.
  pub reports: store.Table<(Text, Text), Private<Report>> = store.Table(),
}

pub State is store.Tables

pub data HomeIndexes { person: store.Index<Text> }

pub HomeIndexes is store.Indexes<Text, Private<Home>> {
  fn add_keys(edit self, _id: Text, stored: Private<Home>) {
    claim every id: Text {
      @person.has(id)
        == ((old @person).has(id) or stored.read_for_index(old @person).role_of(id) is not none)
    }

    home = stored.read_for_index(@person)
    @person.add(home.cleaner_id)
    for client_id in home.client_ids { @person.add(client_id) }
  }
}

// With the claims on these two, the proofs of `State.rules` needn't look inside the table.
pub fn State.add_home(edit self, id: Str, take home: Home) {
  claim (old @homes).row(id) is none and @has_saved_only(old self, id, old home)

  @homes.insert(id, Private(id, home))
}

pub fn State.save_home(edit self, id: Str, take home: Home) {
  claim @has_saved_only(old self, id, old home)

  @homes.put(id, Private(id, home))
}

pub spec fn State.has_saved_only(self, before: State, id: Str, home: Home) -> Bool {
  identical(self, State { ..before, homes: @homes })
    and @homes.differs_only_at(before.homes, id)
    and identical(@saved_home(id), some(home))
}

pub spec fn State.saved_home(self, id: Str) -> Home? {
  inside(@homes.row(id), private_rows.read_as(id))
}

pub spec fn State.has_same_chores(self, before: State, id: Str) -> Bool {
  (some(was), some(home)) = (before.saved_home(id), @saved_home(id)) else return false
  identical(home.chores, was.chores)
}

pub spec fn State.has_same_pins(self, before: State, id: Str) -> Bool {
  (some(was), some(home)) = (before.saved_home(id), @saved_home(id)) else return false
  home.visit?.pins == was.visit?.pins
}

pub spec fn State.has_same_asides(self, before: State, id: Str) -> Bool {
  (some(was), some(home)) = (before.saved_home(id), @saved_home(id)) else return false
  home.visit?.aside_ids == was.visit?.aside_ids
}

pub spec fn State.has_same_ticks(self, before: State, id: Str) -> Bool {
  (some(was), some(visit)) =
    (before.saved_home(id)?.visit, @saved_home(id)?.visit) else return false
  every chore_id: Text { visit.is_ticked(chore_id) == was.is_ticked(chore_id) }
}

pub fn State.add_report(edit self, home_id: Str, report: Report) {
  @reports.insert((home_id, report.visit_id), Private(home_id, report))
}

pub spec fn State.saved_report(self, home_id: Str, visit_id: Str) -> Report? {
  (try @reports.row((home_id, visit_id))).read(private_rows.read_as(home_id))
}

pub spec fn State.is_report_of(self, home_id: Str, report: Report) -> Bool {
  any key: (Text, Text) {
    @reports.row(key) is some(row)
      and row.read(private_rows.read_as(home_id)) is some(saved)
      and identical(saved, report)
  }
}

pub const database = saved_state.Database<State>.new()

// Users sign in with an email address that they've shown is theirs. Their session is in a cookie.
pub const store_options: saved_state.Options = saved_state.Options {
  members: members.Options { token_transport: :cookie, names: :confirmed_emails },
}

pub State is saved_state.Stored {
  keeps_members = true
  keeps_jobs = true

  // This runs after every change, whichever mutation made it. If a rule is broken, nothing is
  // saved.
  fn rules(before: State, after: State, edit tx: saved_state.Tx) {
    State { names, homes, reports } = after

    only_own_name = names.all_changes(before.names, (user_id, _, _) => user_id == tx.user_id)
    kept_only_own_name = tx.keeps_rule("nobody can set someone else's name", only_own_name)
    proved require kept_only_own_name

    // The other rules can't look inside a row that has the wrong owner, and would let it through.
    well_filed = homes.all_changes(before.homes, (id, _, row) => row is none or row?.owner == id)
      and reports.all_changes(before.reports, (key, _, row) => row is none or row?.owner == key.0)
    kept_well_filed = tx.keeps_rule("each row is filed under its own home", well_filed)
    proved require kept_well_filed

    only_cleaner = homes.all_changes(before.homes, (id, old_row, new_row) => {
      reader = private_rows.read_as(id)
      rules.is_theirs_to_change(tx.user_id, inside(old_row, reader), inside(new_row, reader))
    })

    kept_only_cleaner = tx.keeps_rule(
      "only its cleaner can change a home, apart from its pins, what's set aside and its clients",
      only_cleaner,
    )
    proved require kept_only_cleaner

    only_invited = homes.all_changes(before.homes, (id, old_row, new_row) => {
      reader = private_rows.read_as(id)
      (was, home) = (inside(old_row, reader), inside(new_row, reader))
      rules.clients_were_invited(tx.user_id, tx.now, was, home)
    })

    kept_only_invited =
      tx.keeps_rule("a new client uses up an invitation from the cleaner", only_invited)
    proved require kept_only_invited

    // A proof has to start from any rows at all. `invariants` makes sure that they start out sound.
    pins_fit = homes.all_changes(before.homes, (id, old_row, new_row) => {
      reader = private_rows.read_as(id)
      rules.can_still_be_planned(inside(old_row, reader), inside(new_row, reader))
    })

    kept_pins_fit =
      tx.keeps_rule("the pins, the basics and the plan still fit in the visit", pins_fit)
    proved require kept_pins_fit

    pins_locked = homes.all_changes(before.homes, (id, old_row, new_row) => {
      reader = private_rows.read_as(id)
      rules.pins_stay_locked(tx.now, inside(old_row, reader), inside(new_row, reader))
    })

    kept_pins_locked = tx.keeps_rule("pins don't change once the visit has started", pins_locked)
    proved require kept_pins_locked

    labels_kept = homes.all_changes(before.homes, (id, old_row, new_row) => {
      reader = private_rows.read_as(id)
      rules.labels_follow_pins(inside(old_row, reader), inside(new_row, reader))
    })

    kept_labels_kept = tx.keeps_rule("a carried pin is labeled until it's unpinned", labels_kept)
    proved require kept_labels_kept

    asides_chosen = homes.all_changes(before.homes, (id, old_row, new_row) => {
      reader = private_rows.read_as(id)
      rules.asides_are_chosen(tx.now, inside(old_row, reader), inside(new_row, reader))
    })

    kept_asides_chosen =
      tx.keeps_rule("a basic is only set aside by choice, while the pins are open", asides_chosen)
    proved require kept_asides_chosen

    start_held = homes.all_changes(before.homes, (id, old_row, new_row) => {
      reader = private_rows.read_as(id)
      rules.start_is_held(inside(old_row, reader), inside(new_row, reader))
    })

    kept_start_held = tx.keeps_rule("Start fixes a visit's plan and its day", start_held)
    proved require kept_start_held

    on_time = homes.all_changes(before.homes, (id, old_row, new_row) => {
      reader = private_rows.read_as(id)
      rules.start_follows_booking(inside(old_row, reader), inside(new_row, reader))
    })

    kept_on_time = tx.keeps_rule("a visit starts at its booked time in the home's zone", on_time)
    proved require kept_on_time

    places_kept = homes.all_changes(before.homes, (id, old_row, new_row) => {
      reader = private_rows.read_as(id)
      rules.skipped_chores_stay(inside(old_row, reader), inside(new_row, reader))
    })

    kept_places_kept =
      tx.keeps_rule("a chore that a visit didn't do is left as it was", places_kept)
    proved require kept_places_kept

    by_cleaner = reports.all_changes(before.reports, (key, _, new_row) => {
      new_row is none
        or inside(homes.get(key.0), private_rows.read_as(key.0))?.cleaner_id == tx.user_id
    })

    kept_by_cleaner = tx.keeps_rule("only a home's cleaner can add a report", by_cleaner)
    proved require kept_by_cleaner

    reports_last = reports.all_changes(before.reports, (key, old_row, new_row) => {
      old_row is none or (new_row is none and not homes.has(key.0))
    })

    kept_reports_last =
      tx.keeps_rule("a visit's report never changes, and only goes with its home", reports_last)
    proved require kept_reports_last
  }

  // This runs after every change too, and on all the rows that a new release starts with.
  fn invariants(before: State, after: State, edit checks: saved_state.Checks) {
    pins_fit = after.homes.all_changes(before.homes, (id, _, new_row) => {
      home = inside(new_row, private_rows.read_as(id)) else return true
      rules.can_be_planned(home)
    })

    checks.guard_rule("the pins, the basics and the plan fit in the visit", pins_fit)
  }
}

fn inside(row: Private<Home>?, reader: private_rows.Reader) -> Home? { (try row).read(reader) }

// What the server saves, and the rules that every change has to follow.
import server/members
import server/private_rows { Private }
import server/saved_state
import server/store
import ./model/home { Home }
import ./model/report { Report }
import ./rules

pub type UserName = Text
  where not it.is_blank() and it.char_count() <= 100, "Enter a name of up to 100 characters."

// A private row's owner is the id of its home. Only access.stet and the rules can look inside one.
pub type State {
  pub names: store.Table<Text, UserName> = store.Table(),  // by user id
  pub homes: store.Table<Text, Private<Home>, store.InMemory, HomeIndexes> = store.Table(),

  // By the ids of the home and the visit, which puts each home's in the order that they happened.
  pub reports: store.Table<(Text, Text), Private<Report>> = store.Table(),
}

pub State is store.Tables

pub data HomeIndexes { person: store.Index<Text> }

pub HomeIndexes is store.Indexes<Text, Private<Home>> {
  fn add_keys(edit self, _id: Text, stored: Private<Home>) {
    claim every id: Text {
      @person.has(id)
        == ((old @person).has(id) or stored.read_for_index(old @person).role_of(id) is not none)
    }

    home = stored.read_for_index(@person)
    @person.add(home.cleaner_id)
    for client_id in home.client_ids { @person.add(client_id) }
  }
}

// With the claims on these two, the proofs of `State.rules` needn't look inside the table.
pub fn State.add_home(edit self, id: Str, take home: Home) {
  claim (old @homes).row(id) is none and @has_saved_only(old self, id, old home)

  @homes.insert(id, Private(id, home))
}

pub fn State.save_home(edit self, id: Str, take home: Home) {
  claim @has_saved_only(old self, id, old home)

  @homes.put(id, Private(id, home))
}

pub spec fn State.has_saved_only(self, before: State, id: Str, home: Home) -> Bool {
  identical(self, State { ..before, homes: @homes })
    and @homes.differs_only_at(before.homes, id)
    and identical(@saved_home(id), some(home))
}

pub spec fn State.saved_home(self, id: Str) -> Home? {
  inside(@homes.row(id), private_rows.read_as(id))
}

pub spec fn State.has_same_chores(self, before: State, id: Str) -> Bool {
  (some(was), some(home)) = (before.saved_home(id), @saved_home(id)) else return false
  identical(home.chores, was.chores)
}

pub spec fn State.has_same_pins(self, before: State, id: Str) -> Bool {
  (some(was), some(home)) = (before.saved_home(id), @saved_home(id)) else return false
  home.visit?.pins == was.visit?.pins
}

pub spec fn State.has_same_asides(self, before: State, id: Str) -> Bool {
  (some(was), some(home)) = (before.saved_home(id), @saved_home(id)) else return false
  home.visit?.aside_ids == was.visit?.aside_ids
}

pub spec fn State.has_same_ticks(self, before: State, id: Str) -> Bool {
  (some(was), some(visit)) =
    (before.saved_home(id)?.visit, @saved_home(id)?.visit) else return false
  every chore_id: Text { visit.is_ticked(chore_id) == was.is_ticked(chore_id) }
}

pub fn State.add_report(edit self, home_id: Str, report: Report) {
  @reports.insert((home_id, report.visit_id), Private(home_id, report))
}

pub spec fn State.saved_report(self, home_id: Str, visit_id: Str) -> Report? {
  (try @reports.row((home_id, visit_id))).read(private_rows.read_as(home_id))
}

pub spec fn State.is_report_of(self, home_id: Str, report: Report) -> Bool {
  any key: (Text, Text) {
    @reports.row(key) is some(row)
      and row.read(private_rows.read_as(home_id)) is some(saved)
      and identical(saved, report)
  }
}

pub const database = saved_state.Database<State>.new()

// Users sign in with an email address that they've shown is theirs. Their session is in a cookie.
pub const store_options: saved_state.Options = saved_state.Options {
  members: members.Options { token_transport: :cookie, names: :confirmed_emails },
}

pub State is saved_state.Stored {
  keeps_members = true
  keeps_jobs = true

  // This runs after every change, whichever mutation made it. If a rule is broken, nothing is
  // saved. Each rule's `proved require` has it proved of every mutation as well.
  fn rules(before: State, after: State, edit tx: saved_state.Tx) {
    State { names, homes, reports } = after
    (user_id, now) = (tx.user_id, tx.now)

    only_own_name = tx.keeps_rule(
      "nobody can set someone else's name",
      names.all_changes(before.names, (id, _, _) => id == user_id),
    )
    proved require only_own_name

    // The other rules can't look inside a row that has the wrong owner, and would let it through.
    well_filed = tx.keeps_rule(
      "each row is filed under its own home",
      homes.all_changes(before.homes, (id, _, row) => row is none or row?.owner == id)
        and reports.all_changes(
          before.reports,
          (key, _, row) => row is none or row?.owner == key.0,
        ),
    )
    proved require well_filed

    only_cleaner = tx.keeps_rule(
      "only its cleaner can change a home, apart from its pins, what's set aside and its clients",
      all_homes(before, after, (was, home) => rules.is_theirs_to_change(user_id, was, home)),
    )
    proved require only_cleaner

    only_invited = tx.keeps_rule(
      "a new client uses up an invitation from the cleaner",
      all_homes(before, after, (was, home) => rules.clients_were_invited(user_id, now, was, home)),
    )
    proved require only_invited

    // A proof has to start from any rows at all. `invariants` makes sure that they start out sound.
    can_still_be_planned = tx.keeps_rule(
      "the pins, the basics and the plan still fit in the visit",
      all_homes(before, after, rules.can_still_be_planned),
    )
    proved require can_still_be_planned

    pins_stay_locked = tx.keeps_rule(
      "pins don't change once the visit has started",
      all_homes(before, after, (was, home) => rules.pins_stay_locked(now, was, home)),
    )
    proved require pins_stay_locked

    labels_follow_pins = tx.keeps_rule(
      "a carried pin is labeled until it's unpinned",
      all_homes(before, after, rules.labels_follow_pins),
    )
    proved require labels_follow_pins

    asides_are_chosen = tx.keeps_rule(
      "a basic is only set aside by choice, while the pins are open",
      all_homes(before, after, (was, home) => rules.asides_are_chosen(now, was, home)),
    )
    proved require asides_are_chosen

    start_is_held = tx.keeps_rule(
      "Start fixes a visit's plan and its day",
      all_homes(before, after, rules.start_is_held),
    )
    proved require start_is_held

    start_follows_booking = tx.keeps_rule(
      "a visit starts at its booked time in the home's zone",
      all_homes(before, after, rules.start_follows_booking),
    )
    proved require start_follows_booking

    skipped_chores_stay = tx.keeps_rule(
      "a chore that a visit didn't do is left as it was",
      all_homes(before, after, rules.skipped_chores_stay),
    )
    proved require skipped_chores_stay

    only_cleaner_reports = tx.keeps_rule(
      "only a home's cleaner can add a report",
      reports.all_changes(before.reports, (key, _, new_row) => {
        new_row is none
          or inside(homes.get(key.0), private_rows.read_as(key.0))?.cleaner_id == user_id
      }),
    )
    proved require only_cleaner_reports

    reports_last = tx.keeps_rule(
      "a visit's report never changes, and only goes with its home",
      reports.all_changes(before.reports, (key, old_row, new_row) => {
        old_row is none or (new_row is none and not homes.has(key.0))
      }),
    )
    proved require reports_last
  }

  // This runs after every change too, and on all the rows that a new release starts with.
  fn invariants(before: State, after: State, edit checks: saved_state.Checks) {
    can_be_planned = after.homes.all_changes(before.homes, (id, _, new_row) => {
      home = inside(new_row, private_rows.read_as(id)) else return true
      rules.can_be_planned(home)
    })

    checks.guard_rule("the pins, the basics and the plan fit in the visit", can_be_planned)
  }
}

// Whether a rule holds for each home that has changed. It's given the home as it was and as it is.
fn all_homes(before: State, after: State, holds: fn(Home?, Home?) -> Bool) -> Bool {
  after.homes.all_changes(before.homes, (id, old_row, new_row) => {
    reader = private_rows.read_as(id)
    holds(inside(old_row, reader), inside(new_row, reader))
  })
}

fn inside(row: Private<Home>?, reader: private_rows.Reader) -> Home? { (try row).read(reader) }

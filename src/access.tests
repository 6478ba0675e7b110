import calls { Edit, ExportCall, Seen }
import test_tabs
import server/access_test { Customer }
import server/scenarios { Reply, TestClient, anonymous, checkpoint }
import server/two_worlds
import ./account { joined, mailed_code }
import ./main { play }
import ./model/chore { basic, weekly }
import ./model/home { HomeDetails, HomeName }
import ./scene { TestHome, elm_road, on_day }
import ./basics
import ./homes
import ./chores { ListedChore }
import ./visits
import ./clients
import ./sample
import ./history
import ./next_visit { NextVisit }
import ./pins
import ./reset

with scenarios

// This finds each export by itself, and fails if one lets a user see or change what's another's.
test "each route keeps users apart" {
  set_time_limit(5m)
  access_test.run(play, set_up_users, [
    :shared("/_calls/account/join"),
    :shared("/_calls/reset/*"),
    :shared("/_calls/homes/zones"),
    :shared_input("POST /_calls/clients/greeting", "code"),
    :shared_input("POST /_calls/clients/accept", "code"),
  ])
}

// Elm Road after one visit, with Dust pinned for the next. Returns its client too.
fn lived_in_home() -> (TestHome, TestClient) {
  home = elm_road().with_basics().booked()
  bo = home.client("bo")
  home.start_and_tick(["Mop"])
  home.cleaner.send(home.finish(note: "The key is in the shed."))
  bo.send(home.pin("Dust"))
  reset_a_password()
  (home, bo)
}

// This shows two_worlds what that call's arguments look like.
fn reset_a_password() {
  _ = joined("di")
  since = checkpoint()
  anonymous().send(Server.reset.send_link("di@example.com"))
  anonymous().send(Server.reset.set_password(mailed_code("di", since), "another-password"))
}

// Ann lives in another home that the same cleaner looks after.
fn neighbor_of(home: TestHome) -> TestClient {
  id = home.cleaner.send(Server.homes.add(HomeDetails { name: "Oak Lane" }))
  TestHome { id, cleaner: home.cleaner }.client("ann")
}

// These play a scene twice, changing only the secret, and compare all that the outsiders are sent.
test "nothing tells the same cleaner's other client where a home's key is kept" {
  set_time_limit(10m)
  two_worlds.run(play, worlds => {
    (home, _) = lived_in_home()
    (rosa, target) = (home.cleaner, target_in(home))
    outsiders = [neighbor_of(home), anonymous()]

    // The outsiders are handed every code in the scene, and one that works tells the home's name.
    rosa.send(Server.clients.withdraw(home.id, target.code))
    in_shed = Edit.of(target.details, HomeDetails { name: "Oak", notes: "In the shed" })
    under_pot = Edit.of(target.details, HomeDetails { name: "Ash", notes: "Under a pot" })
    _ = worlds.secretly_either(
      owner: rosa,
      outsiders: outsiders,
      () => rosa.post_call(Server.homes.update(home.id, in_shed)),
      () => rosa.post_call(Server.homes.update(home.id, under_pot)),
    )

    for outsider in outsiders { _ = try_every_call(outsider, target) }
  })
}

test "nothing tells another home's client, or one who was removed, whether a home exists" {
  set_time_limit(10m)
  two_worlds.run(play, worlds => {
    (home, bo) = lived_in_home()
    (rosa, target) = (home.cleaner, target_in(home))
    rosa.send(Server.clients.remove(home.id, target.client_id))
    outsiders = [neighbor_of(home), bo, anonymous()]
    _ = worlds.secretly(
      owner: rosa,
      outsiders: outsiders,
      () => rosa.post_call(Server.homes.delete(home.id, Seen.of(target.details))),
    )

    for outsider in outsiders { _ = try_every_call(outsider, target) }
  })
}

// The secret can't be the code itself, which the outsiders would be handed.
test "nothing tells a home's own client who is invited, or sends them a code" {
  set_time_limit(10m)
  two_worlds.run(play, worlds => {
    (home, bo) = lived_in_home()
    (rosa, cy, target) = (home.cleaner, home.client("cy"), target_in(home))
    _ = worlds.secretly_either(
      owner: rosa,
      outsiders: [bo, cy],
      () => rosa.post_call(Server.clients.invite(home.id, "The lodger")),
      () => rosa.post_call(Server.clients.invite(home.id, "The nephew")),
    )

    // Cy ends by leaving the home, and Bo stays for the calls that two_worlds makes.
    replies = try_every_call(cy, target) + try_link(bo, target) + try_cleaners_calls(bo, target)
    expect not replies.any(reply => reply.contains(target.code))
  })
}

test "a client is refused each of the cleaner's calls, and a stranger is told there's no such home" {
  play(() => {
    home = elm_road().with_basics().booked()
    (ann, mal) = (home.client("ann"), joined("mal"))
    target = target_in(home)
    for reply in try_cleaners_calls(ann, target) {
      expect reply.text_at("message") == "Only this home's cleaner can do that."
    }

    for reply in try_cleaners_calls(mal, target) + try_clients_calls(mal, target) {
      expect reply.text_at("message") == "We can't find that among your homes."
    }

    expect try_clients_calls(ann, target).all(reply => reply.status() == 200)
    expect mal.post_call(Server.homes.one("nowhere")).body
      == mal.post_call(Server.homes.one(home.id)).body
  })
}

test "a client's screens offer none of the cleaner's controls" with test_tabs {
  play(() => {
    home = elm_road().booked()
    tab = home.open(home.client("ann"), each("visit", "chores", "details"))
    expect tab.is_visible("Cleaned by rosa")
    for control in [
      "Visit options", "Add a chore", "Options for Oven", "Save", "Make a link", "Remove ann",
    ] {
      expect not tab.is_visible(control)
    }
  })
}

// What someone would need to know to make each call on a home work.
data Target {
  id: Text,
  details: HomeDetails,
  visit: NextVisit,
  oven: ListedChore,
  vacuum_id: Text,
  pin: ExportCall<()>,
  client_id: Text,
  code: Text,
}

fn target_in(home: TestHome) -> Target {
  Target {
    id: home.id,
    details: home.cleaner.send(Server.homes.one(home.id)).details,
    visit: home.visit(),
    oven: home.chore("Oven"),
    vacuum_id: home.chore("Vacuum").id,
    pin: home.pin("Oven"),
    client_id: home.cleaner.send(Server.clients.list(home.id)).clients[0].id,
    code: home.new_code(),
  }
}

// two_worlds can't make up arguments that agree, and compares these replies by itself.
fn try_every_call(person: TestClient, target: Target) -> List<Reply> {
  try_link(person, target) + try_cleaners_calls(person, target) + try_clients_calls(person, target)
}

fn try_link(person: TestClient, target: Target) -> List<Reply> {
  [
    person.post_call(Server.clients.greeting(target.id, target.code)),
    person.post_call(Server.clients.accept(target.id, target.code)),
  ]
}

fn try_cleaners_calls(person: TestClient, target: Target) -> List<Reply> {
  Target { id, details, visit, oven, client_id, code, .. } = target
  [
    person.post_call(Server.homes.update(id, Edit.of(details, details))),
    person.post_call(Server.homes.delete(id, Seen.of(details))),
    person.post_call(Server.chores.add(id, weekly("Hob", 5, 0))),
    person.post_call(Server.chores.update(id, oven.id, Edit.of(oven.details, oven.details))),
    person.post_call(Server.chores.remove(id, oven.id, Seen.of(oven.details))),
    person.post_call(Server.clients.invite(id, "A friend")),
    person.post_call(Server.clients.withdraw(id, code)),
    person.post_call(Server.clients.remove(id, client_id)),
    person.post_call(Server.visits.book(id, on_day(2))),
    person.post_call(Server.visits.rebook(id, visit.id, Edit.of(visit.booking, on_day(2)))),
    person.post_call(Server.visits.cancel(id, visit.id, Seen.of(visit.booking))),
    person.post_call(Server.visits.start(id, visit.id, none)),
    person.post_call(Server.visits.undo_start(id, visit.id)),
    person.post_call(Server.visits.tick(oven.id, id, visit.id, true)),
    person.post_call(Server.visits.finish(id, visit.id, Seen.of(visit.done_ids), "")),
  ]
}

fn try_clients_calls(person: TestClient, target: Target) -> List<Reply> {
  Target { id, visit, oven, vacuum_id, pin, .. } = target
  [
    person.post_call(Server.homes.one(id)),
    person.post_call(Server.chores.list(id)),
    person.post_call(Server.clients.list(id)),
    person.post_call(Server.history.list(id, none)),
    person.post_call(Server.next_visit.show(id)),
    person.post_call(pin),
    person.post_call(Server.pins.unpin(id, visit.id, oven.id)),
    person.post_call(Server.basics.set_aside(id, visit.id, vacuum_id)),
    person.post_call(Server.basics.put_back(id, visit.id, vacuum_id)),
    person.post_call(Server.clients.leave(id)),
  ]
}

// This is called for each of two users, on one server.
fn set_up_users(name: Str) -> Customer {
  (user, signed_out) = (joined(name), joined("old-{name}"))
  expect signed_out.post("/_calls/sign_out", "").status() == 204
  title = HomeName.of(name) else never
  home = TestHome { id: user.send(Server.homes.add(HomeDetails { name: title })), cleaner: user }
  (leaver, client) = (home.client("left-{name}"), home.client("client-{name}"))
  leaver_id = user.send(Server.clients.list(home.id)).clients[0].id
  _ = user.send(Server.clients.greeting(home.id, home.new_code()))
  play_a_visit(home, title)
  _ = user.send(Server.sample.add("UTC"))
  Customer {
    people: [copy user, copy client],
    refused: [(signed_out, "/_calls/account/my_name"), (client, only_for_cleaners)],
    leavers: [(leaver, user.new_call(Server.clients.remove(home.id, leaver_id)))],
  }
}

// What a client may use comes after `except`, so that a route that's added later is tested too.
const only_for_cleaners = """
  /_calls/homes/* /_calls/chores/* /_calls/clients/* /_calls/visits/* except
  /_calls/homes/one /_calls/homes/add /_calls/homes/zones /_calls/chores/list
  /_calls/clients/list /_calls/clients/greeting /_calls/clients/accept /_calls/clients/leave
  """

// This makes the calls whose arguments the test can't work out by itself.
fn play_a_visit(home: TestHome, name: HomeName) {
  cleaner = home.booked().cleaner
  for chore_name in [name, "Spare"] { home.add_chore(weekly(chore_name, 30, 1)) }
  home.edit_chore("Spare", _ => {})
  home.remove_chore("Spare")
  home.cancel()
  home.booked().rebook(on_day(20))
  home.add_chore(basic("Bins", 5, 1))
  cleaner.send(home.set_aside("Bins"))
  cleaner.send(home.pin(name))
  home.start_and_tick([name], meant: :today)
  cleaner.send(home.finish())
}

import calls { Edit, Seen }
import test_tabs
import server/access_test { Customer }
import server/scenarios { Reply, TestClient, anonymous }
import server/two_worlds
import ./account { joined }
import ./main { play }
import ./model/chore { weekly }
import ./model/home { HomeDetails, HomeName }
import ./scene { TestHome, elm_road, on_day }
import ./homes
import ./chores
import ./visits
import ./clients
import ./sample
import ./history
import ./next_visit
import ./pins

with scenarios

// This finds each export by itself, and fails if one lets a user see or change what's another's.
test "each route keeps users apart" {
  set_time_limit(5m)
  access_test.run(play, set_up_users, [
    :shared("/_calls/account/join"),
    :shared("/_calls/reset/*"),
    :shared("/_calls/homes/zones"),
    :shared_input("POST /_calls/clients/greeting", "code"),
    :shared_input("POST /_calls/clients/accept", "code"),
  ])
}

// This plays a scene twice, changing only the secret, and compares all that the outsiders are sent.
test "nothing tells the same cleaner's other client where a home's key is kept" {
  set_time_limit(10m)
  two_worlds.run(play, worlds => {
    rosa = joined("rosa")
    elm = TestHome { id: rosa.send(Server.homes.add(HomeDetails { name: "Elm" })), cleaner: rosa }
    _ = worlds.secretly_either(
      owner: rosa,
      outsiders: [elm.client("ann"), anonymous()],
      () => rosa.post_call(Server.homes.add(HomeDetails { name: "Oak", notes: "In the shed" })),
      () => rosa.post_call(Server.homes.add(HomeDetails { name: "Ash", notes: "Under a pot" })),
    )
  })
}

test "a client is refused each of the cleaner's calls, and a stranger is told there's no such home" {
  play(() => {
    home = elm_road().booked()
    (ann, mal) = (home.client("ann"), joined("mal"))
    for reply in try_cleaners_calls(ann, home) {
      expect reply.text_at("message") == "Only this home's cleaner can do that."
    }

    for reply in try_cleaners_calls(mal, home) + try_clients_calls(mal, home) {
      expect reply.text_at("message") == "We can't find that among your homes."
    }

    expect try_clients_calls(ann, home).all(reply => reply.status() == 200)
    expect mal.post_call(Server.homes.one("nowhere")).body
      == mal.post_call(Server.homes.one(home.id)).body
  })
}

test "a client's screens offer none of the cleaner's controls" with test_tabs {
  play(() => {
    home = elm_road().booked()
    tab = home.open(home.client("ann"), each("visit", "chores", "details"))
    expect tab.is_visible("Cleaned by rosa")
    for control in [
      "Visit options", "Add a chore", "Options for Oven", "Save", "Make a link", "Remove ann",
    ] {
      expect not tab.is_visible(control)
    }
  })
}

fn try_cleaners_calls(person: TestClient, home: TestHome) -> List<Reply> {
  (id, visit, oven) = (home.id, home.visit(), home.chore("Oven"))
  details = HomeDetails { name: "Elm Road" }
  client_id = home.cleaner.send(Server.clients.list(id)).clients[0].id
  [
    person.post_call(Server.homes.update(id, Edit.of(details, details))),
    person.post_call(Server.homes.delete(id, Seen.of(details))),
    person.post_call(Server.chores.add(id, weekly("Hob", 5, 0))),
    person.post_call(Server.chores.update(id, oven.id, Edit.of(oven.details, oven.details))),
    person.post_call(Server.chores.remove(id, oven.id, Seen.of(oven.details))),
    person.post_call(Server.clients.invite(id, "A friend")),
    person.post_call(Server.clients.withdraw(id, home.new_code())),
    person.post_call(Server.clients.remove(id, client_id)),
    person.post_call(Server.visits.book(id, on_day(2))),
    person.post_call(Server.visits.rebook(id, visit.id, Edit.of(visit.booking, on_day(2)))),
    person.post_call(Server.visits.cancel(id, visit.id, Seen.of(visit.booking))),
    person.post_call(Server.visits.start(id, visit.id)),
    person.post_call(Server.visits.undo_start(id, visit.id)),
    person.post_call(Server.visits.tick(oven.id, id, visit.id, true)),
    person.post_call(home.finish()),
  ]
}

fn try_clients_calls(person: TestClient, home: TestHome) -> List<Reply> {
  [
    person.post_call(Server.homes.one(home.id)),
    person.post_call(Server.chores.list(home.id)),
    person.post_call(Server.clients.list(home.id)),
    person.post_call(Server.history.list(home.id, none)),
    person.post_call(Server.next_visit.show(home.id)),
    person.post_call(home.pin("Oven")),
    person.post_call(Server.pins.unpin(home.id, home.visit().id, home.chore("Oven").id)),
    person.post_call(Server.clients.leave(home.id)),
  ]
}

// This is called for each of two users, on one server.
fn set_up_users(name: Str) -> Customer {
  (user, signed_out) = (joined(name), joined("old-{name}"))
  expect signed_out.post("/_calls/sign_out", "").status() == 204
  title = HomeName.of(name) else never
  home = TestHome { id: user.send(Server.homes.add(HomeDetails { name: title })), cleaner: user }
  (leaver, client) = (home.client("left-{name}"), home.client("client-{name}"))
  leaver_id = user.send(Server.clients.list(home.id)).clients[0].id
  _ = user.send(Server.clients.greeting(home.id, home.new_code()))
  play_a_visit(home, title)
  _ = user.send(Server.sample.add("UTC"))
  Customer {
    people: [copy user, copy client],
    refused: [(signed_out, "/_calls/account/my_name"), (client, only_for_cleaners)],
    leavers: [(leaver, user.new_call(Server.clients.remove(home.id, leaver_id)))],
  }
}

// What a client may use comes after `except`, so that a route that's added later is tested too.
const only_for_cleaners = """
  /_calls/homes/* /_calls/chores/* /_calls/clients/* /_calls/visits/* except
  /_calls/homes/one /_calls/homes/add /_calls/homes/zones /_calls/chores/list
  /_calls/clients/list /_calls/clients/greeting /_calls/clients/accept /_calls/clients/leave
  """

// This makes the calls whose arguments the test can't work out by itself.
fn play_a_visit(home: TestHome, name: HomeName) {
  TestHome { id, cleaner } = home.booked()
  for chore_name in [name, "Spare"] {
    cleaner.send(Server.chores.add(id, weekly(chore_name, 30, 1)))
  }

  spare = home.chore("Spare")
  _ = cleaner.send(Server.chores.update(id, spare.id, Edit.of(spare.details, spare.details)))
  cleaner.send(Server.chores.remove(id, spare.id, Seen.of(spare.details)))
  cleaner.send(Server.visits.cancel(id, home.visit().id, Seen.of(on_day(1))))
  home.booked().rebook(on_day(20))
  cleaner.send(home.pin(name))
  home.start_and_tick([name])
  cleaner.send(home.finish())
}

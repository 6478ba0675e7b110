import calls { Edit, Seen }
import server/access_test { Customer }
import server/scenarios { anonymous }
import server/two_worlds
import ./account { joined }
import ./main { play }
import ./model/chore { weekly }
import ./model/home { HomeDetails, HomeName }
import ./scene { TestHome, on_day }
import ./homes
import ./chores
import ./visits
import ./clients
import ./sample

with scenarios

// This finds each export by itself, and fails if one lets a user see or change what's another's.
test "each route keeps users apart" {
  set_time_limit(5m)
  access_test.run(play, set_up_users, [
    :shared("/_calls/account/join"),
    :shared("/_calls/reset/*"),
    :shared("/_calls/homes/zones"),
    :shared_input("POST /_calls/clients/greeting", "code"),
    :shared_input("POST /_calls/clients/accept", "code"),
  ])
}

// This plays a scene twice, changing only the secret, and compares all that the outsiders are sent.
test "nothing tells an outsider where a home's key is kept" {
  set_time_limit(5m)
  two_worlds.run(play, worlds => {
    (rosa, mal) = (joined("rosa"), joined("mal"))
    _ = worlds.secretly_either(
      owner: rosa,
      outsiders: [mal, anonymous()],
      () => rosa.post_call(Server.homes.add(HomeDetails { name: "Oak", notes: "In the shed" })),
      () => rosa.post_call(Server.homes.add(HomeDetails { name: "Ash", notes: "Under a pot" })),
    )
  })
}

// This is called for each of two users, on one server.
fn set_up_users(name: Str) -> Customer {
  (user, signed_out) = (joined(name), joined("old-{name}"))
  expect signed_out.post("/_calls/sign_out", "").status() == 204
  title = HomeName.of(name) else never
  home = TestHome { id: user.send(Server.homes.add(HomeDetails { name: title })), cleaner: user }
  (leaver, client) = (home.client("left-{name}"), home.client("client-{name}"))
  leaver_id = user.send(Server.clients.list(home.id)).clients[0].id
  _ = user.send(Server.clients.greeting(home.id, home.new_code()))
  play_a_visit(home, title)
  _ = user.send(Server.sample.add("UTC"))
  Customer {
    people: [copy user, copy client],
    refused: [(signed_out, "/_calls/account/my_name"), (client, only_for_cleaners)],
    leavers: [(leaver, user.new_call(Server.clients.remove(home.id, leaver_id)))],
  }
}

// What a client may use comes after `except`, so that a route that's added later is tested too.
const only_for_cleaners = """
  /_calls/homes/* /_calls/chores/* /_calls/clients/* /_calls/visits/* except
  /_calls/homes/one /_calls/homes/add /_calls/homes/zones /_calls/chores/list
  /_calls/clients/list /_calls/clients/greeting /_calls/clients/accept /_calls/clients/leave
  """

// This makes the calls whose arguments the test can't work out by itself.
fn play_a_visit(home: TestHome, name: HomeName) {
  TestHome { id, cleaner } = home.booked()
  for chore_name in [name, "Spare"] {
    cleaner.send(Server.chores.add(id, weekly(chore_name, 30, 1)))
  }

  spare = home.chore("Spare")
  _ = cleaner.send(Server.chores.update(id, spare.id, Edit.of(spare.details, spare.details)))
  cleaner.send(Server.chores.remove(id, spare.id, Seen.of(spare.details)))
  cleaner.send(Server.visits.cancel(id, home.visit().id, Seen.of(on_day(1))))
  home.booked().rebook(on_day(20))
  cleaner.send(home.pin(name))
  home.start_and_tick([name])
  cleaner.send(home.finish())
}

import tasks
import test_tabs { css, open_tab }
import server/scenarios { becomes_true, wait }
import ./account { join_by_form, joined }
import ./main { play }
import ./scene { elm_road }

with scenarios

test "a newcomer opens the cleaner's link, joins and sees the home" with test_tabs {
  play(() => {
    home = elm_road()
    rosa = home.open(home.cleaner, "details")
    rosa.type("Invite a client", "Mrs Lee")
    rosa.click("Make a link")
    expect rosa.is_visible("Invited until Mar 15")
    rosa.click("Copy link for Mrs Lee")
    link = rosa.copied() else never

    ann = open_tab("/join/{link.cut_text("/join/").1 else never}", browser: "phone")
    join_by_form(ann, "ann")
    expect ann.is_visible("rosa has invited you to Elm Road")
    ann.click("Accept")
    expect ann.is_visible("Cleaned by rosa") and not ann.is_visible("Book a visit")
    expect becomes_true(5s, () => rosa.texts(css(".people b")) == ["rosa", "ann"])
  })
}

test "a client who is removed or leaves loses the home, even on an open screen" with test_tabs {
  play(() => {
    home = elm_road().booked()
    (ann, bo) = (home.open(home.client("ann"), "visit"), home.open(home.client("bo"), "details"))
    rosa = home.open(home.cleaner, "details")
    rosa.click("Remove ann")
    rosa.click("Remove")
    expect becomes_true(5s, () => ann.is_visible("We can't find that among your homes."))
    wait(3s)
    bo.click("Leave this home")
    bo.click("Leave")
    expect bo.is_visible("No homes yet")
  })
}

test "of three people who race for one link, just one gets in" {
  play(() => {
    home = elm_road()
    accept = Server.clients.accept(home.id, home.new_code())
    people = ["ann", "bo", "cy"].map(name => joined(name))
    simulate(only: [], () => {
      replies = tasks.map_index(people.size, i => people[i].post_call(accept))
      expect replies.map(it => it.status()).sorted() == [200, 404, 404]
    })
  })
}

test "a link doesn't work if it's guessed, withdrawn or two weeks old" with test_tabs {
  play(() => {
    (home, ann) = (elm_road(), joined("ann"))
    (withdrawn, aging) = (home.new_code(), home.new_code())
    home.cleaner.send(Server.clients.withdraw(home.id, withdrawn))
    for code in ["", "guess", withdrawn] {
      expect ann.send(Server.clients.accept(home.id, code)) fails e and e.kind is :not_found
    }

    wait(24h * 14 - 1m)
    expect ann.send(Server.clients.greeting(home.id, aging)) is not none
    wait(2m)
    expect ann.send(Server.clients.accept(home.id, aging)) fails e and e.kind is :not_found
    expect ann.open_tab("/join/{home.id}#{aging}").is_visible("This link no longer works")
  })
}

test "only the cleaner sees a link, and trying it doesn't use it up" {
  play(() => {
    home = elm_road()
    (ann, code) = (home.client("ann"), home.new_code())
    expect ann.send(Server.clients.list(home.id)).invitations.is_empty()
    home.cleaner.send(Server.clients.accept(home.id, code))
    joined("bo").send(Server.clients.accept(home.id, code))
    expect ann.send(Server.clients.list(home.id)).clients.map(it => it.name) == ["ann", "bo"]
    expect home.cleaner.send(Server.clients.withdraw(home.id, code)) fails e
      and e.message.contains("already been used")
    expect home.cleaner.send(Server.clients.leave(home.id)) fails e and e.kind is :forbidden
  })
}

test "a client who has been removed can't come back with a spare link" {
  play(() => {
    home = elm_road()
    (ann, spare) = (home.client("ann"), home.new_code())
    ann_id = ann.send(Server.clients.list(home.id)).clients[0].id
    home.cleaner.send(Server.clients.remove(home.id, ann_id))
    expect ann.send(Server.clients.accept(home.id, spare)) fails e and e.kind is :not_found
  })
}

test "a client can't save a spare link by leaving just before they're removed" {
  play(() => {
    home = elm_road()
    (ann, spare) = (home.client("ann"), home.new_code())
    ann_id = ann.send(Server.clients.list(home.id)).clients[0].id
    ann.send(Server.clients.leave(home.id))
    home.cleaner.send(Server.clients.remove(home.id, ann_id))
    expect ann.send(Server.clients.accept(home.id, spare)) fails e and e.kind is :not_found
  })
}

test "a home has room for ten clients, counting those who are invited" {
  play(() => {
    home = elm_road()
    _ = home.client("ann")
    for _ in 0..9 { _ = home.new_code() }
    expect home.new_code() fails e and e.message.contains("up to 10 clients")
  })
}

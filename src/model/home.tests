import bytes
import codec
import ./chore { march, saved, weekly }
import ../scene { on_day }

// The release before Start fixed a plan wrote this row. Its visit is under way, with Oven pinned.
const first_version = """
  h1IHTArzIcKq67g+xHHMRHJvc2GF2F34iba8+NdY6ERuZXh0gtnEssViQ01vcERCZWRzGY5RHgComxSiaAZhRE92ZW6E
  UmixcbLF2MYYtMDHsRmOURsAUSUCoQNvGNt7xZUeAECSoTppBkJCb0ZzZWNyZXSEOQXfMEvd199ASEVsbSBSb2FkQENV
  VENhQ2FubmEZh1GlA9hdLG/CqkRPdmVuGY5RhYcF+R7fMFJocdDAXHUZh1FET3ZlbhgyB0REdXN0GY5RhYcF+R7fMFJo
  cdDAXHUZglFERHVzdBgeB0RCYXRoGY5RhYcF+R7fMFJocdDAXHUZc1FEQmF0aBg8B0NNb3AZjlGFhwX5Ht8wUmhx0MBc
  dRl9UUNNb3AYLQdEQmVkcxmOUYWHBfke3zBSaHHQwFx1GYZRREJlZHMYIwc=
  """

test "a visit that was already under way keeps its ticks and the plan that it showed" {
  row = codec.from_base64(first_version.replace("\n", "")) else never
  var home = bytes.read_row<Home>(row) else panic("it can't be read")
  expect Home { ..home, visit: none } == Home {
    cleaner_id: "rosa",
    details: HomeDetails { name: "Elm Road" },
    client_ids: ["ann"],
    invitations: [
      Invitation { code: "secret", invitee: "Bo", expires_at: march(9).start_of_day() },
    ],
    chores: [
      weekly("Oven", 50, 0), weekly("Dust", 30, 5), weekly("Bath", 60, 20), weekly("Mop", 45, 10),
      weekly("Beds", 35, 1),
    ].map(saved),
    latest_visit_days: [march(-6)],
  }

  visit = home.visit_with_id("next")
  expect visit.booking == on_day(1) and visit.starts_at == march(1).start_of_day() + 10h
  expect visit.pins == ["Oven"] and visit.done_ids() == ["Mop", "Beds"]
  expect visit.work?.day == march(1) and rules.can_be_planned(home)

  home.add_chore("Garage", weekly("Garage", 130, 40), visit.starts_at)
  expect visit.chores_to_do(home.chores).map(it => it.id) == ["Oven", "Bath", "Mop"]
  expect visit.cost_of_pin(home.chores, plan.line_up(home.chores, []), "Oven") == ["Dust", "Beds"]
}

// The release before there were basics wrote this one. Oven is pinned, and Mop is ticked.
const before_basics = """
  iAAAUgdMCvMhwqrruD7EccwCRHJvc2GF2F34iba8+NdY6ERuZXh0g9lw2cSyxYI1q3HMoQLVaQ7ZRE92ZW5iRER1c3RE
  QmVkc6MD2F0sb8KqRE92ZW4ZjlGFhwX5Ht8wUmhx0MBcdRmHUURPdmVuGDIHREJhdGgZjlGFhwX5Ht8wUmhx0MBcdRlz
  UURCYXRoGDwHQ01vcBmOUYWHBfke3zBSaHHQwFx1GX1RQ01vcBgtB2FDTW9wGY5RHgComxSiaAZhRE92ZW6EUmixcbLF
  2MYYtMDHsRmOURsAUSUCYIQ5Bd8wS93X30BIRWxtIFJvYWRAQ1VUQ2BgpQPYXSxvwqpET3ZlbhmOUYWHBfke3zBSaHHQ
  wFx1GYdRRE92ZW4YMgdERHVzdBmOUYWHBfke3zBSaHHQwFx1GYJRRER1c3QYHgdEQmF0aBmOUYWHBfke3zBSaHHQwFx1
  GXNRREJhdGgYPAdDTW9wGY5RhYcF+R7fMFJocdDAXHUZfVFDTW9wGC0HREJlZHMZjlGFhwX5Ht8wUmhx0MBcdRmGUURC
  ZWRzGCMH
  """

test "a home from an earlier release has no basics, and keeps its plan and its ticks" {
  row = codec.from_base64(before_basics.replace("\n", "")) else never
  home = bytes.read_row<Home>(row) else panic("it can't be read")
  expect home.chores.size == 5 and not home.chores.any(it => it.details.is_basic)
  visit = home.visit_with_id("next")
  expect visit.chores_to_do(home.chores)
    == [home.chore("Oven"), home.chore("Bath"), home.chore("Mop")]
  expect visit.cost_of_pin(home.chores, plan.line_up(home.chores, []), "Oven") == ["Dust", "Beds"]
  expect visit.pins == ["Oven"] and visit.carried.is_empty()
  expect visit.done_ids() == ["Mop"] and rules.can_be_planned(home)
}

// That release wrote this when the same visit was finished.
const report_before_basics = """
  ha6Ap52CprLFmctEbmV4dERIb3QuoQWHBd8wUmgTjkq3wFx1Q01vcBgtAENNb3AZjlGiBYcF3zBSaBOOSrfAXHVET3Zl
  bhgyAURPdmVuwFx1REJhdGgYPABEQmF0aA==
  """

test "a report from an earlier release is as it was, with nothing set aside or carried" {
  row = codec.from_base64(report_before_basics.replace("\n", "")) else never
  report = bytes.read_row<Report>(row) else panic("it can't be read")
  expect report.done.map(it => it.name) == ["Mop"] and report.note == "Hot."
  expect report.skipped.map(it => it.name) == ["Oven", "Bath"] and report.set_aside.is_empty()
  expect report.skipped[0].was_pinned and report.carried_ids.is_empty()
}

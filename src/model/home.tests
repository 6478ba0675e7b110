import bytes
import codec
import ./chore { march, saved, weekly }
import ../scene { on_day }

// The release before Start fixed a plan wrote this row. Its visit is under way, with Oven pinned.
const first_version = """
  h1IHTArzIcKq67g+xHHMRHJvc2GF2F34iba8+NdY6ERuZXh0gtnEssViQ01vcERCZWRzGY5RHgComxSiaAZhRE92ZW6E
  UmixcbLF2MYYtMDHsRmOURsAUSUCoQNvGNt7xZUeAECSoTppBkJCb0ZzZWNyZXSEOQXfMEvd199ASEVsbSBSb2FkQENV
  VENhQ2FubmEZh1GlA9hdLG/CqkRPdmVuGY5RhYcF+R7fMFJocdDAXHUZh1FET3ZlbhgyB0REdXN0GY5RhYcF+R7fMFJo
  cdDAXHUZglFERHVzdBgeB0RCYXRoGY5RhYcF+R7fMFJocdDAXHUZc1FEQmF0aBg8B0NNb3AZjlGFhwX5Ht8wUmhx0MBc
  dRl9UUNNb3AYLQdEQmVkcxmOUYWHBfke3zBSaHHQwFx1GYZRREJlZHMYIwc=
  """

test "a visit that was already under way keeps its ticks and the plan that it showed" {
  row = codec.from_base64(first_version.replace("\n", "")) else never
  var home = bytes.read_row<Home>(row) else panic("it can't be read")
  expect Home { ..home, visit: none } == Home {
    cleaner_id: "rosa",
    details: HomeDetails { name: "Elm Road" },
    client_ids: ["ann"],
    invitations: [
      Invitation { code: "secret", invitee: "Bo", expires_at: march(9).start_of_day() },
    ],
    chores: [
      weekly("Oven", 50, 0), weekly("Dust", 30, 5), weekly("Bath", 60, 20), weekly("Mop", 45, 10),
      weekly("Beds", 35, 1),
    ].map(saved),
    latest_visit_days: [march(-6)],
  }

  visit = home.visit_with_id("next")
  expect visit.booking == on_day(1) and visit.starts_at == march(1).start_of_day() + 10h
  expect visit.pins == ["Oven"] and visit.done_ids() == ["Mop", "Beds"]
  expect visit.work?.day == march(1) and rules.can_be_planned(home)

  home.add_chore("Garage", weekly("Garage", 130, 40), visit.starts_at)
  queue = most_overdue_first(home.chores)
  expect visit.chores_to_do(queue).map(it => it.id) == ["Oven", "Bath", "Mop"]
  expect visit.cost_of_pin(queue, "Oven") == ["Dust", "Beds"]
}

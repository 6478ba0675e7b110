// What each of the rules in `State.rules` allows. These compare a home as it was before a change
// with how it is after. `before` is none if it's being added, and `after` if it's being deleted.
import ./model/calendar
import ./model/chore { Chore }
import ./model/fixed_plan { FixedPlan }
import ./model/home { Home }
import ./model/plan
import ./model/visit { Visit }

pub fn is_theirs_to_change(user_id: Str, before: Home?, after: Home?) -> Bool {
  match (before, after) {
    (some(was), some(home)) => {
      if user_id == was.cleaner_id { return home.cleaner_id == user_id }
      chosen = if was.client_ids.has(user_id) { home.visit } else { was.visit }
      (pins, aside_ids) = (chosen?.pins else [], chosen?.aside_ids else [])
      visit = was.visit.map(it => Visit { ..it, pins, aside_ids, carried: chosen?.carried else [] })
      home == Home { ..was, client_ids: home.client_ids, invitations: home.invitations, visit }
    }
    (some(home), none) | (none, some(home)) => home.cleaner_id == user_id
    (none, none) => true
  }
}

pub fn clients_were_invited(user_id: Str, now: Moment, before: Home?, after: Home?) -> Bool {
  home = after else return true
  was = before else return home.client_ids.is_empty()
  if user_id == was.cleaner_id { return home.client_ids.all(id => was.client_ids.has(id)) }

  if home.invitations == was.invitations {
    return home.client_ids == was.client_ids
      or home.client_ids == was.client_ids.filter(id => id != user_id)
  }

  home.client_ids == was.client_ids + [Text(user_id)] and was.invitations.any(used => {
    now < used.expires_at and home.invitations == was.invitations.filter(it => it.code != used.code)
  })
}

pub fn can_still_be_planned(before: Home?, after: Home?) -> Bool {
  home = after else return true
  can_be_planned(home) or (before is some(was) and not can_be_planned(was))
}

// This counts the basics that aren't set aside. It doesn't call home_fit.stet, or a slip there
// would change the rule along with the code.
pub fn pins_and_basics_fit(home: Home) -> Bool {
  visit = home.visit else return true
  home.chores.sum(it => if visit.pins.has(it.id) { Int(it.details.minutes) } else { 0 })
      + home.chores.sum(it => {
        if it.details.is_basic and not visit.aside_ids.has(it.id) {
          Int(it.details.minutes)
        } else {
          0
        }
      })
    <= visit.booking.minutes
}

// The visit after this one has them all back.
pub fn all_basics_fit(home: Home) -> Bool {
  visit = home.visit else return true
  home.chores.sum(it => if it.details.is_basic { Int(it.details.minutes) } else { 0 })
    <= visit.booking.minutes
}

pub fn is_basic(chores: [Chore], id: Str) -> Bool {
  chores.any(it => it.id == id and it.details.is_basic)
}

// Start fixes what's aside, and none of that is in the plan that it fixes.
pub fn only_basics_are_aside(home: Home) -> Bool {
  visit = home.visit else return true
  work = visit.work else return visit.aside_ids.all(id => is_basic(home.chores, id))
  work.plan.chores.all(it => not visit.aside_ids.has(it.id))
}

pub fn no_basic_is_pinned(home: Home) -> Bool {
  visit = home.visit else return true
  home.chores.all(it => not (it.details.is_basic and visit.pins.has(it.id)))
}

// A pin on a chore that has gone would fit, and yet never be done.
pub fn pins_are_on_chores(home: Home) -> Bool {
  visit = home.visit else return true
  visit.pins.all(pin => home.chores.any(chore => chore.id == pin))
}

pub fn chore_ids_differ(home: Home) -> Bool { ids_differ(home.chores) }

pub fn ids_differ(chores: [Chore]) -> Bool {
  every j in 0..chores.size {
    every i in 0..j { chores[i].id != chores[j].id }
  }
}

pub fn has_id(chores: [Chore], id: Str) -> Bool { chores.any(it => it.id == id) }

// The minutes of the planned chores that the home still has.
pub fn minutes_left(planned: [Chore], chores: [Chore]) -> Int {
  planned.sum(it => if has_id(chores, it.id) { Int(it.details.minutes) } else { 0 })
}

pub fn fixed_plan_fits(home: Home) -> Bool {
  visit = home.visit else return true
  work = visit.work else return true
  minutes_left(work.plan.chores, home.chores) <= visit.booking.minutes
}

// A plan that Start has fixed has every pin and no chore twice, and what's left of it fits.
pub fn fixed_plan_is_sound(home: Home) -> Bool {
  visit = home.visit else return true
  work = visit.work else return true
  planned = work.plan.chores
  ids_differ(planned) and visit.pins.all(pin => has_id(planned, pin)) and fixed_plan_fits(home)
}

// The planner's claims about pins rest on this.
pub fn can_be_planned(home: Home) -> Bool {
  chore_ids_differ(home)
    and pins_are_on_chores(home)
    and pins_and_basics_fit(home)
    and all_basics_fit(home)
    and no_basic_is_pinned(home)
    and only_basics_are_aside(home)
    and fixed_plan_is_sound(home)
}

// A start saves the plan as it then is. After that its plan and its day are left alone, and a
// removed chore doesn't come back.
pub fn start_is_held(before: Home?, after: Home?) -> Bool {
  home = after else return true
  visit = home.visit else return true
  work = visit.work else return true
  was = before else return false
  if was.visit is some(earlier) and earlier.id == visit.id and earlier.work is some(begun) {
    return work.plan == begun.plan
      and work.day == begun.day
      and work.plan.chores.all(it => has_id(was.chores, it.id) or not has_id(home.chores, it.id))
  }

  was.visit?.id == visit.id
    and work.plan
      == FixedPlan(plan.line_up(home.chores, visit.aside_ids), visit.pins, visit.booking.minutes)
}

pub fn pins_stay_locked(now: Moment, before: Home?, after: Home?) -> Bool {
  visit = after?.visit else return true
  if before?.visit is some(was) and was.id == visit.id {
    return visit.pins == was.pins or not (was.has_started(now) or visit.has_started(now))
  }

  // Otherwise a new id would be a way round the lock. Only the sample home arrives with a pin
  // that no visit skipped.
  visit.pins.all(pin => before?.visit is some(ended) and is_skipped_pin(ended, pin))
    or (before is none and not visit.has_started(now))
}

fn is_skipped_pin(ended: Visit, chore_id: Str) -> Bool {
  ended.work is some(work) and ended.pins.has(chore_id) and not work.done_ids.has(chore_id)
}

// A carried pin is labeled with the day of the visit that skipped it, until it's unpinned. No other
// pin is labeled.
pub fn labels_follow_pins(before: Home?, after: Home?) -> Bool {
  visit = after?.visit else return true
  was = before?.visit else return visit.carried.is_empty()
  if was.id == visit.id {
    return visit.carried.all(it => was.carried.has(it)) and was.carried.all(it => {
      not was.pins.has(it.chore_id) or visit.carried.has(it) == visit.pins.has(it.chore_id)
    })
  }

  visit.carried.map(it => it.chore_id) == visit.pins
    and visit.carried.all(it => it.skipped_on == was.work?.day)
}

// What's aside changes in only two ways, and in neither once the visit is under way. A chore that
// has ceased to be a basic drops out, and while the pins are open, someone chooses, in a change
// that does nothing else.
pub fn asides_are_chosen(now: Moment, before: Home?, after: Home?) -> Bool {
  home = after else return true
  visit = home.visit else return true
  if before is some(old_home) and old_home.visit is some(was) and was.id == visit.id {
    if visit.aside_ids == was.aside_ids { return true }
    if visit.work is not none { return false }
    return visit.aside_ids == was.aside_ids.filter(id => is_basic(home.chores, id))
      or (not was.has_started(now)
        and home == Home { ..old_home, visit: Visit { ..was, aside_ids: visit.aside_ids } })
  }

  visit.aside_ids.is_empty()
}

// A start that's left alone isn't tested again, since a newer release may have other rules for its
// zone, and would then refuse every change to the home.
pub fn start_follows_booking(before: Home?, after: Home?) -> Bool {
  home = after else return true
  visit = home.visit else return true
  is_left_alone = before is some(old_home)
    and old_home.visit is some(was)
    and old_home.details.zone == home.details.zone
    and was.booking.day == visit.booking.day
    and was.booking.time == visit.booking.time
    and was.starts_at == visit.starts_at
  is_left_alone or starts_as_booked(home)
}

pub fn starts_as_booked(home: Home) -> Bool {
  visit = home.visit else return true
  visit.starts_at == calendar.moment_at(home.details.zone, visit.booking.day, visit.booking.time)
}

// Chores change in only two ways. The end of a visit dates those that were ticked, and the cleaner
// edits the list, in a change that does nothing else, apart from ending a basic's time aside.
pub fn skipped_chores_stay(before: Home?, after: Home?) -> Bool {
  (some(was), some(home)) = (before, after) else return true
  if home.chores == was.chores { return true }
  if was.visit is some(visit) and not (home.visit is some(next) and next.id == visit.id) {
    return differ_only_if_ticked(was.chores, home.chores, visit)
  }

  visit = was.visit.map(it => Visit { ..it, aside_ids: home.visit?.aside_ids else [] })
  home == Home { ..was, chores: home.chores, visit } and is_one_edit(was.chores, home.chores)
}

fn differ_only_if_ticked(before: [Chore], after: [Chore], visit: Visit) -> Bool {
  work = visit.work else return false
  after.size == before.size and every i in 0..before.size {
    after[i] == before[i]
      or (work.done_ids.has(before[i].id) and after[i] == before[i].done_on(work.day))
  }
}

// Ties go by the order of the list, so no edit may shuffle it.
fn is_one_edit(before: [Chore], after: [Chore]) -> Bool {
  if after.size > before.size { return after[..before.size] == before }
  if after.size < before.size {
    return before.any(
      gone => not after.has(gone) and after == before.filter(it => it.id != gone.id)[..]
    )
  }

  every edited in 0..before.size {
    after[edited] == before[edited]
      or (after[edited].id == before[edited].id
        and after[edited].added_on == before[edited].added_on
        and every i in 0..before.size {
          after[i] == before[i] or before[i].id == before[edited].id
        })
  }
}

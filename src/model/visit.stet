// A visit that has been booked, and not yet finished.
import time { Date, TimeOfDay }
import /share/repeats { Repeat }
import ./chore { Chore, Minutes }
import ./fixed_plan { FixedPlan }
import ./plan

pub data Booking { day: Date, time: TimeOfDay, minutes: Minutes = 180, repeat: Repeat = :weekly }

// Which day a late start is for. The booked day is named, in case the visit has since been moved.
// Today isn't, since a screen that was left open has the wrong date for it.
pub type DayMeant = booked(Date) | today

// `day` is when the chores count as done, however long afterward they're ticked.
pub data Work { day: Date, plan: FixedPlan, done_ids: List<Text> = [] }

// A pin that came from the visit before. `skipped_on` is the date of that visit's report.
pub data CarriedPin { chore_id: Text, skipped_on: Date }

pub data Visit {
  id: Text,
  booking: Booking,
  starts_at: Moment,      // The booking's day and time, in the home's zone.
  pins: List<Text> = [],  // The chores' ids, in the order that they were pinned.
  work: Work? = none,     // This is there once the cleaner has pressed Start.

  // The basics that have been set aside. From Start this is left as it was, even if one of them is
  // unmarked or removed.
  aside_ids: List<Text> = [],

  // Those of the pins that were carried over, and haven't been unpinned since.
  carried: List<CarriedPin> = [],
}

pub fn Visit.has_started(self, now: Moment) -> Bool { now >= @starts_at or @work is not none }

// The day on which its chores count as done. Once that has passed, it's "not finished yet".
pub fn Visit.counts_for(self) -> Date { @work?.day else @booking.day }

pub fn Visit.done_ids(self) -> List<Text> { @work?.done_ids else [] }

pub fn Visit.is_ticked(self, chore_id: Str) -> Bool {
  @work is some(work) and work.done_ids.has(chore_id)
}

// The rules and the code that they check both call those two, so only this would notice a mistake.
pub proof fn started_and_ticked_mean(visit: Visit, now: Moment, chore_id: Text) {
  claim (not visit.has_started(now)) == (now < visit.starts_at and visit.work is none)
  claim visit.is_ticked(chore_id)
    == (visit.work is some(work) and any id in work.done_ids { id == chore_id })
}

pub fn Visit.skipped_on(self, chore_id: Str) -> Date? {
  @carried.first_where(it => it.chore_id == chore_id)?.skipped_on
}

// Marking or unmarking a chore after Start makes no difference to this visit.
pub fn Visit.has_as_basic(self, chore: Chore) -> Bool {
  work = @work else return chore.details.is_basic
  @aside_ids.has(chore.id) or work.plan.chores.any(it => it.id == chore.id and it.details.is_basic)
}

// Here and below, `chores` is all of the home's, in the order that they were added.
pub spec fn Visit.planned(self, chores: [Chore]) -> [Chore] {
  if @work is some(work) { return work.plan.remaining(chores) }
  plan.visit_with(plan.basics_first(chores, @aside_ids), @pins, @booking.minutes)
}

// The plan follows the home's chores until the cleaner presses Start.
pub fn Visit.chores_to_do(self, chores: [Chore]) -> List<Chore> {
  claim identical(result[..], @planned(chores))

  match @work {
    some(work) => work.plan.remaining(chores)
    none => plan.suggest(plan.line_up(chores, @aside_ids), @pins, @booking.minutes)
  }
}

// The chores that this one has pushed out, or would if it were pinned.
pub spec fn Visit.displaced_by(self, chores: [Chore], chore_id: Text) -> [Chore] {
  if @work is some(work) { return work.plan.pushed_out_by(chores, chore_id) }
  queue = plan.basics_first(chores, @aside_ids)
  if @pins.has(chore_id) {
    return plan.blamed_on(queue, @pins, @booking.minutes, chore_id)
  }

  plan.lost(@planned(chores), plan.visit_with(queue, @pins + [chore_id], @booking.minutes))
}

pub spec fn are_names_of(names: [Text], chores: [Chore]) -> Bool {
  names.size == chores.size and every i, chore in chores { names[i] == chore.details.name }
}

// The caller lines the chores up, since a screen asks this of every one.
pub fn Visit.cost_of_pin(self, chores: [Chore], queue: [Chore], chore_id: Str) -> List<Text> {
  proved require identical(queue, plan.basics_first(chores, @aside_ids))

  claim are_names_of(result, @displaced_by(chores, chore_id))

  pushed_out = if @work is some(work) {
    work.plan.pushed_out_by(chores, chore_id)
  } else if @pins.has(chore_id) {
    plan.pushed_out_by(queue, @pins, @booking.minutes, chore_id)
  } else {
    plan.would_push_out(queue, @pins, @booking.minutes, chore_id)
  }

  pushed_out.map(it => Text(it.details.name))
}

// The first booking after both this one and the day that it was done. Any that would already have
// passed are left out.
pub fn Booking.next(self, done_on: Date, today: Date) -> Booking? {
  claim if result is some(next) { next.day > @day and next.day > done_on and next.day >= today }

  days_apart = try @repeat.days
  least_days = max(time.days_between(@day, done_on) + 1, time.days_between(@day, today))
  turns = max(1, least_days.ceil_div(days_apart))
  Booking { ..self, day: try @day.plus_days(turns * days_apart) }
}

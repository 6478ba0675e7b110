// What fits in a visit. Every change that could leave one too short is checked here, and so is
// every pin. This goes by the chores as they now are, even once the visit is under way, since its
// start may be undone.
part of home

// The minutes that a visit has to hold, before any go to the overdue chores.
pub data Load { pinned: Int, kept_basics: Int, all_basics: Int }

pub fn Load.new(chores: [Chore], pins: [Text], aside_ids: [Text]) -> Load {
  Load {
    pinned: minutes_where(chores, it => pins.has(it.id)),
    kept_basics: minutes_where(chores, it => it.details.is_basic and not aside_ids.has(it.id)),
    all_basics: minutes_where(chores, it => it.details.is_basic),
  }
}

fn minutes_where(chores: [Chore], counts: fn(Chore) -> Bool) -> Int {
  chores.sum(it => if counts(it) { Int(it.details.minutes) } else { 0 })
}

fn Load.pins_and_basics(self) -> Int { @pinned + @kept_basics }

pub fn Home.load_of(self, visit: Visit) -> Load { Load(@chores, visit.pins, visit.aside_ids) }

// ## Room for a pin

pub spec fn Home.has_room_for(self, visit: Visit, chore: Chore) -> Bool {
  pinned = @chores.filter(it => visit.pins.has(it.id)).sum(it => it.details.minutes)
  basics = @chores
    .filter(it => it.details.is_basic and not visit.aside_ids.has(it.id))
    .sum(it => it.details.minutes)
  not chore.details.is_basic
    and visit.pins.size < 3
    and pinned + basics + chore.details.minutes <= visit.booking.minutes
}

spec fn Home.has_room_without_basics(self, visit: Visit, chore: Chore) -> Bool {
  pinned = @chores.filter(it => visit.pins.has(it.id)).sum(it => it.details.minutes)
  not chore.details.is_basic
    and visit.pins.size < 3
    and pinned + chore.details.minutes <= visit.booking.minutes
}

// The caller adds up the load, since a screen asks this of every chore.
pub fn Home.pin_refusal(self, visit: Visit, load: Load, chore: Chore) -> PinRefusal? {
  proved require load == @load_of(visit)

  claim (result is none) == @has_room_for(visit, chore)
  claim if result is some(refusal) {
    refusal.advises_setting_aside() == @has_room_without_basics(visit, chore)
  }

  (minutes, booked) = (chore.details.minutes, visit.booking.minutes)
  if chore.details.is_basic { return :basic }
  if minutes > booked { return :longer_than_visit }
  after_basics = booked - load.kept_basics
  spare = booked - load.pins_and_basics()
  aside_helps = visit.pins.size < max_pins and minutes <= booked - load.pinned
  if minutes > after_basics {
    return :longer_than_basics_leave(after_basics, spare, aside_helps)
  }

  if visit.pins.size >= max_pins { return :too_many }
  if minutes <= spare { return none }
  if after_basics < booked { :too_long_with_basics(spare, aside_helps) } else { :too_long(spare) }
}

fn Home.check_room_for(self, visit: Visit, chore: Chore) {
  claim succeeds == @has_room_for(visit, chore)

  load = @load_of(visit)
  refusal = @pin_refusal(visit, load, chore) else return
  if refusal is :basic | :too_many { fail calls.invalid(refusal.reason()) }
  needed = load.pins_and_basics() + chore.details.minutes
  fail calls.invalid("{refusal.reason()} This pin would need a visit of {needed} minutes.")
}

// A visit that's newly booked has none of its basics aside.
fn fit_in_new_visit(chores: [Chore], pins: [Text], booking: Booking) -> Bool {
  Load(chores, pins, []).pins_and_basics() <= booking.minutes
}

// ## Any other change

// Refuses a change that has left the visit too short. `before` is the home without that change.
fn Home.check_fit(self, before: Home, now: Moment, field: Str? = none) {
  claim succeeds
    == (rules.pins_and_basics_fit(self)
      and rules.all_basics_fit(self)
      and rules.fixed_plan_fits(self))

  visit = @visit else return
  shortage = @shortage(visit, before, now) else return
  fail calls.invalid(shortage.reason(), field)
}

// A visit has to hold its checklist, all of the basics, which the visit after it has back, and its
// pins with the basics that aren't aside. If it's too short, this names the longest of the three.
fn Home.shortage(self, visit: Visit, before: Home, now: Moment) -> Shortage? {
  proved require identical(@visit, some(visit))

  claim (result is none)
    == (rules.pins_and_basics_fit(self)
      and rules.all_basics_fit(self)
      and rules.fixed_plan_fits(self))
  claim if result is some(shortage) and shortage.advises_setting_aside() {
    @fits_if_set_aside_first(visit, before, now)
  }

  load = @load_of(visit)
  checklist = visit.work.map(it => plan.total_minutes(it.plan.remaining(@chores))) else 0
  proof if visit.work is some(work) { same_minutes_left(work.plan.chores, @chores) }
  needed = max(checklist, max(load.all_basics, load.pins_and_basics()))
  if needed <= visit.booking.minutes { return none }
  cause: Cause = if needed == checklist {
    :checklist
  } else if needed == load.all_basics {
    :basics(load.kept_basics < load.all_basics)
  } else {
    :pins(load.kept_basics > 0, @advice(visit, load, before, now))
  }

  Shortage { cause, needed, booked: visit.booking.minutes }
}

// What could be done first, to let a change through that leaves too little time for the pins.
fn Home.advice(self, visit: Visit, load: Load, before: Home, now: Moment) -> Advice {
  booked = visit.booking.minutes
  if before.are_pins_locked(now) or load.all_basics > booked { return :nothing }

  // A basic that the change adds, marks or puts back is in the visit, whatever was set aside first.
  was_aside = before.visit?.aside_ids else []
  brought_in = minutes_where(@chores, it => {
    it.details.is_basic
      and not visit.aside_ids.has(it.id)
      and (was_aside.has(it.id) or not rules.is_basic(before.chores, it.id))
  })

  if load.pinned + brought_in <= booked { :unpin_or_set_aside } else { :unpin }
}

// The pins were open before the change, and it would fit had the planned basics been set aside
// then.
spec fn Home.fits_if_set_aside_first(self, visit: Visit, before: Home, now: Moment) -> Bool {
  was_aside = before.visit?.aside_ids else []
  not before.are_pins_locked(now) and every aside_ids: List<Text> {
    if every id: Text {
      aside_ids.has(id)
        == (visit.aside_ids.has(id)
          or (rules.is_basic(before.chores, id) and not was_aside.has(id)))
    } {
      rules.all_basics_fit(self)
        and rules.pins_and_basics_fit(Home { ..self, visit: Visit { ..visit, aside_ids } })
    }
  }
}

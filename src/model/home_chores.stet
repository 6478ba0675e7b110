// Changes to a home's list of chores.
part of home

const max_chores = 120

pub fn Home.chore(self, id: Str) -> Chore {
  @chores.first_where(it => it.id == id) else fail calls.not_found("That chore has been removed.")
}

pub fn Home.add_chore(edit self, id: Str, details: ChoreDetails, now: Moment) {
  claim if succeeds and rules.can_be_planned(old self) { rules.can_be_planned(self) }

  if @chores.any(it => it.id == id)
      or (@visit?.work is some(work) and work.plan.chores.any(it => it.id == id)) {
    panic("each chore has an id of its own")
  }

  if @chores.size >= max_chores {
    fail calls.invalid("A home can have up to {max_chores} chores.")
  }

  @check_details(id, details, now)
  before = copy self
  @chores.push(Chore { id, details, added_on: @date_at(now) })
  @check_fit(before, now, field: "minutes")
}

pub fn Home.change_chore(edit self, id: Str, details: ChoreDetails, now: Moment) {
  claim identical(self, Home { ..old self, chores: @chores, visit: @visit })
  claim if succeeds {
    @chores.size == (old @chores).size and every i, chore in old @chores {
      identical(@chores[i], if chore.id == id { Chore { ..chore, details } } else { chore })
    }
  }

  claim if succeeds and rules.can_be_planned(old self) { rules.can_be_planned(self) }

  @check_details(id, details, now)
  before = copy self
  @chores = @chores.map(it => if it.id == id { Chore { ..it, details } } else { it })
  prove every i in 0..@chores.size { @chores[i].id == (old @chores)[i].id }
  prove if rules.chore_ids_differ(old self) { rules.chore_ids_differ(self) }
  prove if rules.pins_are_on_chores(old self) { rules.pins_are_on_chores(self) }
  prove if rules.no_basic_is_pinned(old self) { rules.no_basic_is_pinned(self) }
  prove if rules.fixed_plan_is_sound(old self) { rules.fixed_plan_is_sound(self) }
  @keep_only_basics_aside()
  @check_fit(before, now, field: "minutes")
}

pub fn Home.remove_chore(edit self, id: Str) {
  claim if succeeds and rules.can_be_planned(old self) { rules.can_be_planned(self) }

  if @pins().has(id) {
    fail calls.invalid("That chore can't be removed while it's pinned.")
  }

  if @visit is some(visit) and visit.is_ticked(id) {
    fail calls.invalid("That chore is ticked. Finish the visit first, or untick it.")
  }

  @chores.retain(it => it.id != id)
  prove if rules.pins_and_basics_fit(old self) { rules.pins_and_basics_fit(self) }
  prove if rules.all_basics_fit(old self) { rules.all_basics_fit(self) }
  prove if rules.chore_ids_differ(old self) { rules.chore_ids_differ(self) }
  prove if rules.pins_are_on_chores(old self) { rules.pins_are_on_chores(self) }
  prove if rules.no_basic_is_pinned(old self) { rules.no_basic_is_pinned(self) }
  proof if @visit?.work is some(work) { fewer_minutes_left(work.plan.chores, old @chores, @chores) }
  prove if rules.fixed_plan_is_sound(old self) { rules.fixed_plan_is_sound(self) }
  @keep_only_basics_aside()
}

fn Home.check_details(self, id: Str, details: ChoreDetails, now: Moment) {
  // A pin names the chores that it pushes out, so each name has to mean one chore.
  name_key = unicode.name_key(details.name)
  if @chores.any(it => it.id != id and unicode.name_key(it.details.name) == name_key) {
    fail calls.invalid("This home already has a chore with that name.", field: "name")
  }

  if details.last_done is some(day) and day > @date_at(now) {
    fail calls.invalid("That day hasn't come yet.", field: "last_done")
  }

  if details.is_basic and @pins().has(id) {
    fail calls.invalid("This chore can't be made a basic while it's pinned.", field: "is_basic")
  }
}

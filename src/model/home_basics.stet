// Setting a basic aside for the next visit, and putting it back.
part of home

pub fn Home.set_aside(edit self, visit_id: Str, chore_id: Str, now: Moment) {
  claim if rules.chore_ids_differ(old self) {
    succeeds == ((old self).is_open(visit_id, now) and rules.is_basic(old @chores, chore_id))
  }

  claim if succeeds { @differs_only_in_aside(old self, chore_id, is_aside: true) }
  claim if succeeds { (old self).is_open(visit_id, now) }
  claim if succeeds and rules.can_be_planned(old self) { rules.can_be_planned(self) }

  var visit = @visit_open_to_asides(visit_id, now)
  if not @chore(chore_id).details.is_basic {
    fail calls.invalid("Only a chore that's done at every visit can be set aside.")
  }

  if not visit.aside_ids.has(chore_id) { visit.aside_ids.push(chore_id) }
  @visit = visit
}

pub fn Home.put_back(edit self, visit_id: Str, chore_id: Str, now: Moment) {
  claim if succeeds { @differs_only_in_aside(old self, chore_id, is_aside: false) }
  claim if succeeds { (old self).is_open(visit_id, now) }
  claim if succeeds and rules.can_be_planned(old self) { rules.can_be_planned(self) }

  var visit = @visit_open_to_asides(visit_id, now)
  before = copy self
  visit.aside_ids.retain(id => id != chore_id)
  @visit = visit
  @check_fit(before, now)
}

spec fn Home.is_open(self, visit_id: Str, now: Moment) -> Bool {
  @visit is some(visit) and visit.id == visit_id and not visit.has_started(now)
}

pub spec fn Home.differs_only_in_aside(self, before: Home, chore_id: Str, is_aside: Bool) -> Bool {
  (some(was), some(new)) = (before.visit, @visit) else return false
  identical(self, Home { ..before, visit: @visit })
    and identical(new, Visit { ..was, aside_ids: new.aside_ids })
    and every id: Text {
      new.aside_ids.has(id) == if id == chore_id { is_aside } else { was.aside_ids.has(id) }
    }
}

fn Home.visit_open_to_asides(self, id: Str, now: Moment) -> Visit {
  visit = @visit_with_id(id)
  if visit.has_started(now) {
    fail calls.invalid("The visit has started, so basics can't be set aside or put back.")
  }

  visit
}

// A chore is no longer aside once it has ceased to be a basic, unless Start has fixed that.
fn Home.keep_only_basics_aside(edit self) {
  claim if rules.pins_and_basics_fit(old self) { rules.pins_and_basics_fit(self) }
  claim if @visit?.work is none {
    rules.only_basics_are_aside(self)
  } else {
    identical(self, old self)
  }

  var visit = copy (@visit else return)
  if visit.work is not none { return }
  visit.aside_ids.retain(id => @chores.any(it => it.id == id and it.details.is_basic))
  @visit = visit
}

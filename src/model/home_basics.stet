// Setting a basic aside for the next visit, and putting it back.
part of home

pub fn Home.set_aside(edit self, visit_id: Str, chore_id: Str, now: Moment) {
  var visit = @visit_open_to_asides(visit_id, now)
  if not @chore(chore_id).details.is_basic {
    fail calls.invalid("Only a chore that's done at every visit can be set aside.")
  }

  if not visit.aside_ids.has(chore_id) { visit.aside_ids.push(chore_id) }
  @visit = visit
}

pub fn Home.put_back(edit self, visit_id: Str, chore_id: Str, now: Moment) {
  var visit = @visit_open_to_asides(visit_id, now)
  visit.aside_ids.retain(id => id != chore_id)
  @visit = visit
  @check_fit(is_locked: false)
}

fn Home.visit_open_to_asides(self, id: Str, now: Moment) -> Visit {
  visit = @visit_with_id(id)
  if visit.has_started(now) {
    fail calls.invalid("The visit has started, so basics can't be set aside or put back.")
  }

  visit
}

// A chore is no longer aside once it has ceased to be a basic, unless Start has fixed that.
fn Home.keep_only_basics_aside(edit self) {
  var visit = copy (@visit else return)
  if visit.work is not none { return }
  visit.aside_ids.retain(id => @chores.any(it => it.id == id and it.details.is_basic))
  @visit = visit
}

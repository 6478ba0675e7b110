// A visit's plan as it was when the cleaner pressed Start. What's saved never changes. It's read
// beside the home's chores, which say what each is now called, and which have been removed.
import time { Date }
import ./chore { Chore, ChoreDetails, Minutes }
import ./plan

pub data PinCost { pin: Text, pushed_out_ids: List<Text> }
pub data FixedPlan { chores: List<Chore>, costs: List<PinCost> }

pub fn FixedPlan.new(queue: [Chore], pins: [Text], booked: Minutes) -> FixedPlan {
  claim identical(result.chores[..], plan.visit_with(queue, pins, booked))
  claim result.costs.size == pins.size and every i, pin in pins {
    result.costs[i].pin == pin
      and identical(
        result.costs[i].pushed_out_ids,
        plan.blamed_on(queue, pins, booked, pin).map(it => it.id),
      )
  }

  FixedPlan {
    chores: plan.suggest(queue, pins, booked),
    costs: pins.map(pin => PinCost {
      pin,
      pushed_out_ids: plan.pushed_out_by(queue, pins, booked, pin).map(it => it.id),
    }),
  }
}

// The plan, less the chores that have been removed.
pub fn FixedPlan.remaining(self, chores: [Chore]) -> List<Chore> {
  spec kept = @chores.filter(it => plan.includes(chores, it.id))
  claim result.size == kept.size and every i, planned in kept {
    any current in chores {
      current.id == planned.id and is_relabeled(result[i], planned, current)
    }
  }

  claim if @chores.all_distinct(it => it.id) { result.all_distinct(it => it.id) }
  claim plan.total_minutes(result)
    == @chores.sum(it => if plan.includes(chores, it.id) { Int(it.details.minutes) } else { 0 })

  @chores.filter_map(planned => with_id(chores, planned.id).map(it => relabeled(planned, it)))
}

pub fn FixedPlan.pushed_out_by(self, chores: [Chore], pin: Str) -> List<Chore> {
  spec ids = @costs.first_where(it => it.pin == pin)?.pushed_out_ids else []
  claim result.map(it => it.id) == ids.filter(id => plan.includes(chores, id))
  claim every chore in result { chores.has(chore) }

  cost = @costs.first_where(it => it.pin == pin) else return []
  cost.pushed_out_ids.filter_map(id => with_id(chores, id))
}

// One of the home's chores as this visit counts it, whether or not it's in the plan.
pub fn FixedPlan.version_of(self, chore: Chore) -> Chore {
  claim match @chores.first_where(it => it.id == chore.id) {
    some(planned) => is_relabeled(result, planned, chore)
    none => identical(result, chore)
  }

  relabeled(with_id(@chores, chore.id) else return chore, chore)
}

fn with_id(chores: [Chore], id: Str) -> Chore? { chores.first_where(it => it.id == id) }

// A new name or room shows at once. Other edits wait for the next visit.
fn relabeled(planned: Chore, current: Chore) -> Chore {
  ChoreDetails { name, room, .. } = current.details
  Chore { ..planned, details: ChoreDetails { ..planned.details, name, room } }
}

spec fn is_relabeled(shown: Chore, planned: Chore, current: Chore) -> Bool {
  shown.id == planned.id
    and shown.details.minutes == planned.details.minutes
    and shown.details.name == current.details.name
    and shown.details.room == current.details.room
    and every day: Date { shown.days_overdue(day) == planned.days_overdue(day) }
}

// A visit's plan as it was when the cleaner pressed Start. What's saved never changes. It's read
// beside the home's chores, which say what each is now called, and which have been removed.
import ./chore { Chore, ChoreDetails, Minutes }
import ./plan

pub data PinCost { pin: Text, pushed_out_ids: List<Text> }
pub data FixedPlan { chores: List<Chore>, costs: List<PinCost> }

pub fn FixedPlan.new(queue: [Chore], pins: [Text], booked: Minutes) -> FixedPlan {
  FixedPlan {
    chores: plan.suggest(queue, pins, booked),
    costs: pins.map(pin => PinCost {
      pin,
      pushed_out_ids: plan.pushed_out_by(queue, pins, booked, pin).map(it => it.id),
    }),
  }
}

// The plan, less the chores that have been removed.
pub fn FixedPlan.remaining(self, chores: [Chore]) -> List<Chore> {
  @chores.filter_map(planned => with_id(chores, planned.id).map(it => relabeled(planned, it)))
}

pub fn FixedPlan.pushed_out_by(self, chores: [Chore], pin: Str) -> List<Chore> {
  cost = @costs.first_where(it => it.pin == pin) else return []
  cost.pushed_out_ids.filter_map(id => with_id(chores, id))
}

// One of the home's chores as this visit counts it, whether or not it's in the plan.
pub fn FixedPlan.version_of(self, chore: Chore) -> Chore {
  relabeled(with_id(@chores, chore.id) else return chore, chore)
}

fn with_id(chores: [Chore], id: Str) -> Chore? { chores.first_where(it => it.id == id) }

// A new name or room shows at once. Other edits wait for the next visit.
fn relabeled(planned: Chore, current: Chore) -> Chore {
  ChoreDetails { name, room, .. } = current.details
  Chore { ..planned, details: ChoreDetails { ..planned.details, name, room } }
}

// Why a change would leave a visit too short, and how that's worded. home_fit.stet decides it.

pub data Shortage { cause: Cause, needed: Int, booked: Int }

pub type Cause = checklist | basics(are_some_aside: Bool) | pins(has_basics: Bool, advice: Advice)

pub table Advice     | ending: Str {
  nothing            | ""
  unpin              | " Unpin a chore first."
  unpin_or_set_aside | " Unpin a chore or set a basic aside first."
}

pub fn Shortage.advises_setting_aside(self) -> Bool { @cause is :pins(_, :unpin_or_set_aside) }

pub fn Shortage.reason(self) -> Text {
  // However the advice is worded, it's given just when it was decided on.
  claim result.ends_with(Advice.unpin_or_set_aside.ending) == @advises_setting_aside()

  need = "would need {@needed} minutes, in a visit of {@booked}."
  prove not need.ends_with("first.")
  match @cause {
    :checklist => "This visit is under way, and its checklist takes {@needed} minutes."
    :basics(false) => "The basics {need}"
    :basics(true) =>
      "The basics {need} That counts any set aside, since the next visit has them back."
    :pins(false, advice) => "The pinned chores {need}{advice.ending}"
    :pins(true, advice) => "The pinned chores and the basics {need}{advice.ending}"
  }
}

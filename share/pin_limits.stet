// Why a chore may not be pinned. The page shows this beforehand, and the server refuses with it.
import ./wording

pub const max_pins = 3

// `spare` is how many of the booked minutes the basics and the other pins leave. `aside_helps` says
// whether the chore could be pinned with every basic set aside.
pub type PinRefusal =
  | basic
  | too_many
  | too_long(spare: Int)
  | too_long_with_basics(spare: Int, aside_helps: Bool)
  | longer_than_basics_leave(after_basics: Int, spare: Int, aside_helps: Bool)
  | longer_than_visit

pub fn PinRefusal.advises_setting_aside(self) -> Bool {
  self is :too_long_with_basics(_, true) | :longer_than_basics_leave(_, _, true)
}

pub fn PinRefusal.reason(self) -> Text {
  advice = if @advises_setting_aside() { " Setting a basic aside makes room." } else { "" }
  match self {
    :basic => "This is done at every visit, so it can't be pinned."
    :too_many => "All {max_pins} pins are in use. Unpin a chore to pin another."
    :too_long(spare) => "Too long to pin. The other pins leave {wording.minutes(spare)}."
    :too_long_with_basics(spare, _) => {
      left = spare.with_noun("minute", "minutes")
      "Too long to pin. The basics and the other pins leave {left}.{advice}"
    }
    :longer_than_basics_leave(after_basics, spare, _) => {
      left = after_basics.with_noun("minute", "minutes")
      pins: Text = if spare < after_basics { " The pins leave {spare} of those." } else { "" }
      "This takes longer than the {left} that the basics leave.{pins}{advice}"
    }
    :longer_than_visit => "This takes longer than the whole visit."
  }
}

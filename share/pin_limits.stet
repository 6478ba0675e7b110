// Why a chore may not be pinned. The page shows this beforehand, and the server refuses with it.
import ./wording

pub const max_pins = 3

// `spare` is how many of the booked minutes the other pins leave.
pub type PinRefusal = too_many | too_long(spare: Int) | longer_than_visit

pub fn PinRefusal.reason(self) -> Text {
  match self {
    :too_many => "All {max_pins} pins are in use. Unpin a chore to pin another."
    :too_long(spare) => "Too long to pin. The other pins leave {wording.minutes(spare)}."
    :longer_than_visit => "This takes longer than the whole visit."
  }
}

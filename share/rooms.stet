// The parts of a home that a chore can belong to.

pub table Room | label: Str {
  kitchen      | "Kitchen"
  bathroom     | "Bathroom"
  bedroom      | "Bedroom"
  living       | "Living room"
  laundry      | "Laundry"
  whole_home   | "Whole home"
}

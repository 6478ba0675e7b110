// Chores that most homes have, which save a cleaner some typing.
import ./rooms { Room }

pub table CommonChore | title: Str           | room: Room  | minutes: Int | every_days: Int | is_basic: Bool {
  counters            | "Counters and sink"  | :kitchen    | 20           | 7               | true
  toilet              | "Toilet and basin"   | :bathroom   | 15           | 7               | true
  vacuum              | "Vacuum"             | :whole_home | 35           | 7               | true
  shower              | "Scrub the shower"   | :bathroom   | 25           | 14              | false
  mop                 | "Mop the floors"     | :whole_home | 25           | 14              | false
  beds                | "Change the beds"    | :bedroom    | 20           | 14              | false
  dust                | "Dust the shelves"   | :living     | 20           | 14              | false
  ironing             | "Ironing"            | :laundry    | 40           | 21              | false
  mirrors             | "Polish the mirrors" | :bathroom   | 10           | 21              | false
  fridge              | "Clean the fridge"   | :kitchen    | 30           | 30              | false
  sofa                | "Under the sofa"     | :living     | 15           | 60              | false
  windows             | "Wash the windows"   | :whole_home | 60           | 60              | false
  oven                | "Clean the oven"     | :kitchen    | 45           | 90              | false
  baseboards          | "Baseboards"         | :whole_home | 30           | 90              | false
}

// Chores that most homes have, which save a cleaner some typing.
import ./rooms { Room }

pub table CommonChore | title: Str           | room: Room  | minutes: Int | every_days: Int {
  counters            | "Counters and sink"  | :kitchen    | 20           | 7
  toilet              | "Toilet and basin"   | :bathroom   | 15           | 7
  vacuum              | "Vacuum"             | :whole_home | 35           | 7
  shower              | "Scrub the shower"   | :bathroom   | 25           | 14
  mop                 | "Mop the floors"     | :whole_home | 25           | 14
  beds                | "Change the beds"    | :bedroom    | 20           | 14
  dust                | "Dust the shelves"   | :living     | 20           | 14
  ironing             | "Ironing"            | :laundry    | 40           | 21
  mirrors             | "Polish the mirrors" | :bathroom   | 10           | 21
  fridge              | "Clean the fridge"   | :kitchen    | 30           | 30
  sofa                | "Under the sofa"     | :living     | 15           | 60
  windows             | "Wash the windows"   | :whole_home | 60           | 60
  oven                | "Clean the oven"     | :kitchen    | 45           | 90
  baseboards          | "Baseboards"         | :whole_home | 30           | 90
}

// How soon one visit is followed by another.

pub table Repeat | label: Str       | days: Int? {
  weekly         | "Every week"     | 7
  two_weeks      | "Every 2 weeks"  | 14
  three_weeks    | "Every 3 weeks"  | 21
  four_weeks     | "Every 4 weeks"  | 28
  once           | "Just this once" | none
}

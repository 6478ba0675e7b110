// Lengths of time in words, for the page and for the server's refusals.

pub fn minutes(count: Int) -> Text {
  match (count / 60, count % 60) {
    (0, rest) => "{rest} min"
    (hours, 0) => "{hours} h"
    (hours, rest) => "{hours} h {rest} min"
  }
}

expect [0, 59, 60, 135].map(minutes) == ["0 min", "59 min", "1 h", "2 h 15 min"]

pub fn how_often(days: Int) -> Text {
  match days {
    1 => "Every day"
    7 => "Every week"
    30 => "Every month"
    365 => "Every year"
    _ if days % 30 == 0 => "Every {days / 30} months"
    _ if days % 7 == 0 => "Every {days / 7} weeks"
    else => "Every {days} days"
  }
}

expect [7, 10, 14, 90].map(how_often)
  == ["Every week", "Every 10 days", "Every 2 weeks", "Every 3 months"]

pub fn lateness(days_overdue: Int) -> Text {
  days = days_overdue.abs().with_noun("day", "days")
  if days_overdue == 0 { return "Due" }
  if days_overdue > 0 { "{days} overdue" } else { "Not due for {days}" }
}

expect [-2, 0, 1].map(lateness) == ["Not due for 2 days", "Due", "1 day overdue"]

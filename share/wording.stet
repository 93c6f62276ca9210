// How dates, numbers of days and the like are put into words.
import time { Date }
import ./calendar { Workweek }

pub fn days(count: Int) -> Text { count.with_noun("day", "days") }

// A count of the days that a project counts, where "3 days" could be taken to include a weekend.
pub fn project_days(count: Int, workweek: Workweek) -> Text {
  count.with_noun(workweek.unit, "{workweek.unit}s")
}

// For an entry or a refusal, which the server words without knowing the reader's language.
pub fn date(day: Date) -> Text {
  "{time.month_names[day.month - 1].first_bytes(3)} {day.day}, {day.year}"
}

pub fn signed(count: Int) -> Text {
  if count > 0 { "+{count}" } else if count < 0 { "−{-count}" } else { "0" }
}

pub fn signed_days(count: Int) -> Text {
  "{signed(count)} {if count.abs() == 1 { "day" } else { "days" }}"
}

pub fn standing(days_late: Int, workweek: Workweek) -> Text {
  if days_late == 0 { return "On time" }
  "{project_days(days_late.abs(), workweek)} {if days_late > 0 { "late" } else { "early" }}"
}

// The server refuses with this, and a form warns with it first.
pub fn would_move_finished(title: Str) -> Text {
  "That would move “{title}”, which is finished. It would have to be reopened first."
}

expect date(Date { year: 2027, month: 12, day: 5 }) == "Dec 5, 2027"
expect standing(1, :weekdays) == "1 working day late"
expect standing(-3, :every_day) == "3 days early"
expect standing(0, :weekdays) == "On time"
expect [2, -1, 0].map(signed_days) == ["+2 days", "−1 day", "0 days"]

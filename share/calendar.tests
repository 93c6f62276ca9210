// March 1, 2027 is a Monday.
fn march(day: Int) -> Date { Date.of(2027, 3, day) else panic("March has no such day") }

test "six days from a Monday end on Saturday, or on Monday if weekends don't count" {
  expect Calendar { start: march(1), workweek: :every_day }.end_date(6) == march(6)
  expect Calendar { start: march(1), workweek: :weekdays }.end_date(5) == march(5)
  expect Calendar { start: march(1), workweek: :weekdays }.end_date(6) == march(8)
}

test "a weekend belongs to the Monday after it" {
  calendar = Calendar { start: march(3), workweek: :weekdays }
  expect calendar.day_of(march(each(6, 7, 8))) == 3
  expect calendar.day_of(march(1)) == -2
}

test "dates agree with counting them off one by one, from each day of the week" {
  calendar = Calendar {
    start: march(each(1..8)),
    workweek: each(Workweek.weekdays, Workweek.every_day),
  }

  dates = calendar.start.through(Date { year: 2028, month: 4, day: 1 })
  counted = dates.filter(date => calendar.workweek is :every_day or date.weekday() <= 5)
  for day, date in counted { expect calendar.date_of(day) == date }
}

test "as a last day, a weekend belongs to the Friday before it" {
  calendar = Calendar { start: march(3), workweek: :weekdays }
  expect [2, 4, 5, 6, 7, 8].map(day => calendar.days_through(march(day))) == [0, 2, 3, 3, 3, 4]
  expect Calendar { ..calendar, workweek: :every_day }.days_through(march(7)) == 5
}

test "a date has passed from noon UTC on the day after it" {
  noon = march(6).start_of_day() + 12h
  expect has_passed(march(5), noon) and not has_passed(march(5), noon - 1ms)
}

test "a date is in the future until 10:00 UTC on the day before it" {
  ten = march(4).start_of_day() + 10h
  expect is_in_future(march(5), ten - 1ms) and not is_in_future(march(5), ten)
}

test "the first date that a caller can send isn't in the future, and the last one is" {
  now = march(1).start_of_day()
  expect not is_in_future(Date { year: 0, month: 1, day: 1 }, now)
  expect is_in_future(Date { year: 9999, month: 12, day: 31 }, now)
}

// A project counts in its own days, from day 0. This turns those into dates.
import time { Date }

// `size` is how many days of each week count, starting from Monday.
pub table Workweek | size: Int | label: Str         | unit: Str {
  weekdays         | 5         | "Monday to Friday" | "working day"
  every_day        | 7         | "Every day"        | "day"
}

pub type StartDate = Date where 2000 <= it.year <= 2100, "Choose a date from 2000 to 2100."

pub data Calendar { start: StartDate, workweek: Workweek }

// If work starts on a day that doesn't count, day 0 is the next one that does.
pub fn Calendar.date_of(self, day: Int) -> Date {
  claim @day_of(result) == day

  counted = @days_before(@start) + day
  since_monday = counted.floor_div(@workweek.size) * 7 + counted.floor_mod(@workweek.size)
  Date.from_day_number(first_monday + since_monday)
}

// The project's day that falls on `date`, or else the next one. It's negative before the start.
pub fn Calendar.day_of(self, date: Date) -> Int { @days_before(date) - @days_before(@start) }

// The date of the last day of work, if it's all done after `length` days.
pub fn Calendar.end_date(self, length: Int) -> Date { @date_of(length - 1) }

// How many of the project's days have gone by at the end of `date`. So as a last day, a date that
// doesn't count means the previous one that does.
pub fn Calendar.days_through(self, date: Date) -> Int {
  counts = date.weekday() <= @workweek.size
  @day_of(date) + if counts { 1 } else { 0 }
}

// A date hasn't passed until it's over in the last time zone, 12 hours behind UTC.
pub fn has_passed(date: Date, now: Moment) -> Bool { date < time.date(now - 12h) }

// It's in the future until it has begun in the first time zone, 14 hours ahead of UTC.
pub fn is_in_future(date: Date, now: Moment) -> Bool { now < first_begins(date) }

pub fn first_begins(date: Date) -> Moment { date.start_of_day() - 14h }

// The day number of the Monday that weeks are counted from.
const first_monday = 4

fn Calendar.days_before(self, date: Date) -> Int {
  since_monday: Int = date.day_number() - first_monday
  since_monday.floor_div(7) * @workweek.size + min(since_monday.floor_mod(7), @workweek.size)
}

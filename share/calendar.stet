// A project counts in its own days, from day 0. This turns those into dates.
import time { Date }

pub table Workweek | label: Str         | unit: Str {
  weekdays         | "Monday to Friday" | "working day"
  every_day        | "Every day"        | "day"
}

pub type StartDate = Date where 2000 <= it.year <= 2100, "Choose a date from 2000 to 2100."

pub data Calendar { start: StartDate, workweek: Workweek }

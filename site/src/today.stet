// The reader's own date, which stays right in a tab that's left open overnight.
import locale
import time { Date }

// This can be minutes behind, so a form that offers today calls `read_clock` as it opens.
pub var date = read_clock()

task follow_clock {
  loop {
    await sleep(10m)
    @date = read_clock()
  }
}

pub fn read_clock() -> Date { locale.local_date(Clock.now()) else time.date(Clock.now()) }

// Today, for a form that read the clock as it opened. That reading is ahead of `date` just after
// the computer has slept, and behind it if the form stays open past midnight.
pub fn latest(opened_on: Date) -> Date { max(opened_on, @date) }

// Leaves out the year if it's this one.
pub fn short_date(day: Date) -> Text {
  if day.year == @date.year { locale.date(day, :month_and_day) } else { locale.date(day) }
}

// How a task's dates and its condition are shown, wherever it appears.
import time { Date }
import ../../share/calendar { Calendar }
import ../../share/wording
import ../../src/forecast { ScheduledTask, Span }
import ./today

pub fn dates(span: Span, calendar: Calendar) -> Text {
  first = today.short_date(calendar.date_of(span.start))
  if span.end - span.start == 1 { return first }
  "{first} – {today.short_date(calendar.end_date(span.end))}"
}

pub fn is_overdue(row: ScheduledTask, calendar: Calendar, date: Date) -> Bool {
  not row.task.is_finished and calendar.end_date(row.span.end) < date
}

pub view TaskStatus(row: ScheduledTask, calendar: Calendar) {
  if row.task.is_finished {
    <span class="badge">"Finished"</span>
  } else if is_overdue(row, calendar, today.date) {
    <span class="badge warning">"Overdue"</span>
  } else if row.slack == 0 {
    <span class="badge primary">"Controls launch"</span>
  } else {
    <span class="muted nowrap">"{wording.days(row.slack)} of slack"</span>
  }
}

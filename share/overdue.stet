// What overdue work would mean for the launch. Nothing here is recorded, or changes the forecast.
import time { Date }
import ./calendar { Calendar }
import ./plan { Task }
import ./schedule

// When each task would end if no unfinished one ended before `today`, or the next day that counts.
fn end_days(tasks: [Task], calendar: Calendar, today: Date) -> List<Int> {
  spec planned = schedule.end_days(tasks, calendar)
  claim result.size == tasks.size and every i in 0..tasks.size {
    is_pushed_back(tasks, result, i, planned[i], calendar.day_of(today) + 1)
  }

  var ends = List<Int>()
  for i, planned_end in schedule.end_days(tasks, calendar) {
    var end = planned_end
    if not tasks[i].is_finished {
      end = max(end, calendar.day_of(today) + 1)
      for j in 0..i {
        if tasks[i].waits_for(tasks[j]) { end = max(end, ends[j] + tasks[i].days) }
      }
    }

    ends.push(end)
  }

  ends
}

// A finished task stays put. Any other ends as soon as its plan, today and its prerequisites allow.
spec fn is_pushed_back(tasks: [Task], ends: [Int], i: Int, planned: Int, today_end: Int) -> Bool {
  require 0 <= i < ends.size <= tasks.size

  if tasks[i].is_finished { return ends[i] == planned }
  start = ends[i] - tasks[i].days
  ends[i] >= max(planned, today_end)
    and (every j in 0..i { not tasks[i].waits_for(tasks[j]) or ends[j] <= start })
    and (ends[i] == max(planned, today_end)
      or any j in 0..i { tasks[i].waits_for(tasks[j]) and ends[j] == start })
}

// How many days it would then take to reach the launch.
pub fn length(tasks: [Task], calendar: Calendar, today: Date) -> Int {
  // It's never more hopeful than the forecast, or in the past while there's work to do.
  claim result >= schedule.length(tasks, calendar)
  claim if tasks.any(task => not task.is_finished) { result > calendar.day_of(today) }

  end_days(tasks, calendar, today).max() else 0
}

// The last `today` for which that would still keep a promise that the forecast keeps. It's none if
// everything is finished.
pub fn at_risk_after(tasks: [Task], calendar: Calendar, promised: Date) -> Date? {
  if tasks.all(task => task.is_finished) { return none }

  // On the promised day, each day over is one that the unfinished work was needed sooner.
  promised_day = calendar.day_of(promised)
  days_over = length(tasks, calendar, promised) - 1 - promised_day
  calendar.date_of(promised_day - days_over)
}

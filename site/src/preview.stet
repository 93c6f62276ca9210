// What a change to the schedule would do. The server measures it again as it saves.
import time { Date }
import ../../share/calendar { Calendar }
import ../../share/plan { Task }
import ../../share/schedule
import ../../src/forecast { Forecast, Span }
import ./shown_plan { tasks_of }

// `span` is when the changed task would be, or none if it's being dropped.
pub data Preview { span: Span?, launch: Date, outcome: Outcome }

pub type Outcome = drafted | moves_finished(title: Text) | recorded(moved: Int)

// Returns none while the form doesn't amount to a plan.
pub fn of(shown: Forecast, proposed: List<Task>?, task_id: Int) -> Preview? {
  tasks = try proposed
  if tasks.is_empty() { return none }
  length = schedule.length(tasks, shown.calendar)
  Preview {
    span: span_of(task_id, tasks, shown.calendar),
    launch: shown.calendar.end_date(length),
    outcome: outcome_of(shown, tasks, length),
  }
}

fn span_of(task_id: Int, tasks: [Task], calendar: Calendar) -> Span? {
  at = try tasks.find_where(task => task.id == task_id)
  end = schedule.end_days(tasks, calendar)[at]
  Span { start: end - tasks[at].days, end }
}

fn outcome_of(shown: Forecast, proposed: [Task], length: Int) -> Outcome {
  if shown.promised is none { return :drafted }
  saved = tasks_of(shown)
  if schedule.moved_finished_task(saved, proposed, shown.calendar) is some(finished) {
    return :moves_finished(finished.title)
  }

  :recorded(length - schedule.length(saved, shown.calendar))
}

// What a form shows before a change to the schedule is saved. It's only a preview, since the server
// measures the move again as it saves.
import locale
import ../../share/calendar { Calendar, Workweek }
import ../../share/plan { Task }
import ../../share/schedule
import ../../share/wording
import ../../src/forecast { Forecast, Span }
import ./shown_plan { tasks_of }
import ./task_status { dates }

// The task's dates with the `proposed` plan, and what that would cost the launch.
pub view Impact(shown: Forecast, proposed: List<Task>?, task_id: Int) {
  <Preview shown={shown} proposed={proposed} task_id={task_id}>
    view entry(launch, moved) {
      <Cost launch={launch} moved={moved} workweek={shown.calendar.workweek}/>
    }
  </Preview>
}

// The same, for a form that has its own words for the entry. `entry` is given the launch's date and
// how far it would move, and is only drawn if the change would be recorded.
pub view Preview(shown: Forecast, proposed: List<Task>?, task_id: Int, entry: view(Str, Int)) {
  <div class="impact" role="status">
    if proposed is some(tasks) and not tasks.is_empty() {
      (saved, calendar) = (tasks_of(shown), shown.calendar)
      length = schedule.length(tasks, calendar)
      launch = locale.date(calendar.end_date(length))
      if span_of(task_id, tasks, calendar) is some(span) {
        <NewDates span={span} calendar={calendar}/>
      }
      if shown.promised is none {
        <p class="alert">"The launch would be on {launch}."</p>
      } else if schedule.moved_finished_task(saved, tasks, calendar) is some(finished) {
        <p class="alert warning">{wording.would_move_finished(finished.title)}</p>
      } else {
        entry(launch, length - schedule.length(saved, calendar))
      }
    }
  </div>
}

// Returns none for a task that's being dropped.
fn span_of(task_id: Int, tasks: [Task], calendar: Calendar) -> Span? {
  at = try tasks.find_where(task => task.id == task_id)
  end = schedule.end_days(tasks, calendar)[at]
  Span { start: end - tasks[at].days, end }
}

view NewDates(span: Span, calendar: Calendar) {
  length = wording.project_days(span.end - span.start, calendar.workweek)

  <p>"Its dates would be {dates(span, calendar)}, which is {length}."</p>
}

view Cost(launch: Str, moved: Int, workweek: Workweek) {
  days = wording.project_days(moved.abs(), workweek)

  if moved > 0 {
    <p class="alert danger">"This would cost the launch {days}, moving it to {launch}."</p>
  } else if moved < 0 {
    <p class="alert success">"This would win back {days}, moving the launch to {launch}."</p>
  } else {
    <p class="alert">"The launch would stay on {launch}, so no days would be charged."</p>
  }
}

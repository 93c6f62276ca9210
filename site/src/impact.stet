// How a form puts its preview into words, before a change to the schedule is saved.
import locale
import time { Date }
import ../../share/calendar { Calendar, Workweek }
import ../../share/plan { Task }
import ../../share/wording
import ../../src/forecast { Forecast }
import ./preview { Preview }
import ./task_status { dates }

// The task's dates with the `proposed` plan, and what that would cost the launch.
pub view Impact(shown: Forecast, proposed: List<Task>?, task_id: Int) {
  <div class="impact" role="status">
    if preview.of(shown, proposed, task_id) is some(foreseen) {
      <NewDates foreseen={foreseen} calendar={shown.calendar}/>
      if foreseen.outcome is :recorded(moved) {
        <Cost launch={foreseen.launch} moved={moved} workweek={shown.calendar.workweek}/>
      }
    }
  </div>
}

// What every form says alike. Each has its own words for a change that would be recorded.
pub view NewDates(foreseen: Preview, calendar: Calendar) {
  if foreseen.span is some(span) {
    length = wording.project_days(span.end - span.start, calendar.workweek)
    <p>"Its dates would be {dates(span, calendar)}, which is {length}."</p>
  }
  match foreseen.outcome {
    :drafted => <p class="alert">"The launch would be on {locale.date(foreseen.launch)}."</p>
    :moves_finished(title) => <p class="alert warning">{wording.would_move_finished(title)}</p>
    :recorded(_) => {}
  }
}

view Cost(launch: Date, moved: Int, workweek: Workweek) {
  (date, days) = (locale.date(launch), wording.project_days(moved.abs(), workweek))

  if moved > 0 {
    <p class="alert danger">"This would cost the launch {days}, moving it to {date}."</p>
  } else if moved < 0 {
    <p class="alert success">"This would win back {days}, moving the launch to {date}."</p>
  } else {
    <p class="alert">"The launch would stay on {date}, so no days would be charged."</p>
  }
}

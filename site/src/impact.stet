// What a form shows before a change to the schedule is saved.
import locale
import ../../share/plan { Task }
import ../../share/schedule
import ../../share/wording
import ../../src/forecast { Forecast, Span }
import ./task_status { dates }

pub fn tasks_of(shown: Forecast) -> List<Task> { shown.tasks.map(row => copy row.task) }

// After the promise, a finished task has to be reopened before anything can move it.
pub fn is_locked(task: Task, shown: Forecast) -> Bool {
  task.is_finished and shown.promised is not none
}

// Says where the launch would be with the `proposed` tasks, and when this task would be if it's
// among them. It's only a preview, since the server measures the move again as it saves. For a
// take-back, `taken_back` is what its revision was charged.
pub view Impact(shown: Forecast, proposed: List<Task>?, task_id: Int, taken_back: Int? = none) {
  <div class="impact" role="status">
    if proposed is some(tasks) and not tasks.is_empty() {
      length = schedule.length(tasks, shown.calendar)
      moved = length - schedule.length(tasks_of(shown), shown.calendar)
      launch = locale.date(shown.calendar.end_date(length))
      days = wording.project_days(moved.abs(), shown.calendar.workweek)
      if tasks.find_where(task => task.id == task_id) is some(at) {
        end = schedule.end_days(tasks, shown.calendar)[at]
        span = Span { start: end - tasks[at].days, end }
        <p>
          "Its dates would be {dates(span, shown.calendar)}, which is {wording.project_days(tasks[at].days, shown.calendar.workweek)}."
        </p>
      }
      if shown.promised is none {
        <p class="alert">"The launch would be on {launch}."</p>
      } else if schedule.moved_finished_task(tasks_of(shown), tasks, shown.calendar)
          is some(finished) {
        <p class="alert warning">{wording.would_move_finished(finished.title)}</p>
      } else if taken_back is some(charged) {
        <p class="alert">
          "The launch would {if moved == 0 { "stay on" } else { "move to" }} {launch}."
        </p>
        if charged + moved != 0 {
          <p class="alert warning">
            "The ledger has {wording.signed_days(charged)} for this revision. Other tasks have changed since, so taking it back would record {wording.signed_days(moved)}."
          </p>
        }
      } else if moved > 0 {
        <p class="alert danger">"This would cost the launch {days}, moving it to {launch}."</p>
      } else if moved < 0 {
        <p class="alert success">"This would win back {days}, moving the launch to {launch}."</p>
      } else {
        <p class="alert">"The launch would stay on {launch}, so no days would be charged."</p>
      }
    }
  </div>
}

pub view ReasonField() {
  <div>
    <label>
      "Why"
      <textarea name="reason" aria-label="Why" rows="2" required></textarea>
      <small>"Everyone on the team can read this in the ledger, and it can't be edited."</small>
    </label>
  </div>
}

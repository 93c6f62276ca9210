// What a form shows before a change to the schedule is saved.
import locale
import ../../share/plan { Task }
import ../../share/schedule
import ../../share/wording
import ../../src/forecast { Forecast }

pub fn tasks_of(shown: Forecast) -> List<Task> { shown.tasks.map(row => copy row.task) }

// Says where the launch would be with the `proposed` tasks. It's only a preview, since the server
// measures the move again as it saves.
pub view Impact(shown: Forecast, proposed: List<Task>?) {
  <div class="impact" role="status">
    if proposed is some(tasks) and not tasks.is_empty() {
      length = schedule.length(tasks, shown.calendar)
      moved = length - schedule.length(tasks_of(shown), shown.calendar)
      launch = locale.date(shown.calendar.end_date(length))
      days = wording.counted_days(moved.abs(), shown.calendar.workweek)
      if shown.promised is none {
        <p class="alert">"The launch would be on {launch}."</p>
      } else if moved > 0 {
        <p class="alert danger">"This would cost the launch {days}, moving it to {launch}."</p>
      } else if moved < 0 {
        <p class="alert success">"This would win back {days}, moving the launch to {launch}."</p>
      } else {
        <p class="alert">"The launch would stay on {launch}, so no days would be charged."</p>
      }
    }
  </div>
}

pub view ReasonField() {
  <div>
    <label>
      "Why"
      <textarea name="reason" aria-label="Why" rows="2" required></textarea>
      <small>"Everyone on the team can read this in the ledger, and it can't be edited."</small>
    </label>
  </div>
}

// The form with which an owner reports a task's new length.
import calls
import widgets/toasts
import ../../share/plan { Days, Task }
import ../../share/wording
import ../../src/forecast { Forecast }
import ../../src/revisions { Estimate }
import ./impact { Impact, ReasonField, tasks_of }

pub view RevisionForm(project_id: Str, task: Task, shown: Forecast) {
  live decision = calls.deciding_on(Estimate { task_id: task.id, days: task.days })
  var typed = ""

  <form
    on.submit={
      moved = await Server.revisions.revise(project_id, @decision.seen, form)
      form.reset()
      @typed = ""
      toasts.show(outcome(moved, shown))
    }
  >
    <div>
      <label>
        "New length"
        <input
          name="days"
          aria-label="New length"
          type="number"
          required
          on.input={@typed = value}
        />
        <small>
          "It's {task.days} now. Count all its {shown.calendar.workweek.unit}s, including those already spent."
        </small>
      </label>
    </div>
    <Impact shown={shown} proposed={with_length(shown, task.id, @typed)} task_id={task.id}/>
    if shown.promised is not none { <ReasonField/> }
    <button class="primary">"Save revision"</button>
  </form>
}

fn with_length(shown: Forecast, task_id: Int, typed: Str) -> List<Task>? {
  days = try Days.of(try typed.to_int())
  tasks_of(shown)
    .map(task => Task { ..task, days: if task.id == task_id { days } else { task.days } })
}

// This gives the server's figure, which differs from the preview if someone else has just reported.
fn outcome(moved: Int, shown: Forecast) -> Text {
  if shown.promised is none { return "The draft has been updated." }
  if moved == 0 { return "Recorded. The launch didn't move." }
  days = wording.counted_days(moved.abs(), shown.calendar.workweek)
  if moved > 0 { "Recorded. It cost the launch {days}." } else { "Recorded. It won back {days}." }
}

// The forms with which an owner reports a task's new length or last day, or that it's finished.
import calls
import time { Date }
import widgets/toasts
import ../../share/plan { Task }
import ../../share/schedule
import ../../share/wording
import ../../src/forecast { Forecast }
import ../../src/revisions { Estimate }
import ./impact { Impact }
import ./layout { Field, FormDialog, ReasonField }
import ./shown_plan { tasks_of, with_length }
import ./today

pub view RevisionForm(project_id: Str, task: Task, shown: Forecast) {
  live decision = calls.deciding_on(Estimate { task_id: task.id, days: task.days })
  var is_by_date = false
  var typed = ""
  live days = if @is_by_date {
    days_until(shown, task.id, Date.parse(@typed))
  } else {
    @typed.to_int()
  }

  fn choose(by_date: Bool) {
    if by_date != @is_by_date { (@is_by_date, @typed) = (by_date, "") }
  }

  <form
    on.submit={
      moved = if @is_by_date {
        await Server.revisions.revise_by_date(project_id, @decision.seen, form)
      } else {
        await Server.revisions.revise(project_id, @decision.seen, form)
      }

      form.reset()
      @typed = ""
      toasts.show(outcome(moved, shown))
    }
  >
    <div>
      <div class="segmented" role="group" aria-label="How to revise it">
        <button type="button" aria-pressed={not @is_by_date} on.click={choose(false)}>
          "By length"
        </button>
        <button type="button" aria-pressed={@is_by_date} on.click={choose(true)}>"By date"</button>
      </div>
    </div>
    if @is_by_date {
      <div>
        <label>
          "New last day"
          <input
            name="last_day"
            aria-label="New last day"
            type="date"
            required
            on.input={@typed = value}
          />
          <small>"Its length is counted from its start as that stands when you save."</small>
        </label>
      </div>
    } else {
      <div>
        <label>
          "New length"
          <input
            name="days"
            aria-label="New length"
            type="number"
            required
            on.input={@typed = value}
          />
          <small>
            "It's {task.days} now. Count all its {shown.calendar.workweek.unit}s, including those already spent."
          </small>
        </label>
      </div>
    }
    <Impact shown={shown} proposed={with_length(shown, task.id, @days)} task_id={task.id}/>
    if shown.promised is not none { <ReasonField/> }
    <button class="primary">"Save revision"</button>
  </form>
}

pub view FinishButton(project_id: Str, task: Task, shown: Forecast) {
  var is_asking = false

  <button
    on.click={
      if task.is_finished {
        await Server.revisions.reopen(project_id, task.id)
      } else {
        @is_asking = true
      }
    }
  >
    if task.is_finished { "Reopen" } else { "Mark finished" }
  </button>
  if @is_asking {
    <FinishDialog project_id={project_id} task={task} shown={shown} on.close={@is_asking = false}/>
  }
}

view FinishDialog(project_id: Str, task: Task, shown: Forecast, on.close) {
  live decision = calls.deciding_on(Estimate { task_id: task.id, days: task.days })
  var last_day: Date? = today.read_clock()
  live days = days_until(shown, task.id, @last_day)
  live proposed = with_length(shown, task.id, @days)
  live is_revision = @proposed is not none and @days != task.days

  <FormDialog label="Finish a task" on.close={on.close()}>
    <form
      on.submit={
        was_revision = @is_revision
        moved = await Server.revisions.finish(project_id, @decision.seen, form)
        if was_revision { toasts.show(outcome(moved, shown)) }
        on.close()
      }
    >
      <h2>"Finish “{task.title}”"</h2>
      <Field label="Its last day" name="last_day" type="date" value={edit @last_day} required/>
      <Impact shown={shown} proposed={@proposed} task_id={task.id}/>
      if @is_revision and shown.promised is not none { <ReasonField/> }
      <footer>
        <button type="button" on.click={on.close()}>"Cancel"</button>
        <button class="primary">"Finish it"</button>
      </footer>
    </form>
  </FormDialog>
}

// The length with which the task would end on this day.
fn days_until(shown: Forecast, task_id: Int, last_day: Date?) -> Int? {
  at = try shown.tasks.find_where(row => row.task.id == task_id)
  schedule.days_to_end_on(tasks_of(shown), shown.calendar, at, try last_day)
}

// This gives the server's figure, which differs from the preview if someone else has just reported.
fn outcome(moved: Int, shown: Forecast) -> Text {
  if shown.promised is none { return "The draft has been updated." }
  if moved == 0 { return "Recorded. The launch didn't move." }
  days = wording.project_days(moved.abs(), shown.calendar.workweek)
  if moved > 0 { "Recorded. It cost the launch {days}." } else { "Recorded. It won back {days}." }
}

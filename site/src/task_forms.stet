// The dialogs with which a manager changes the plan.
import calls
import editing { Draft }
import router
import time { Date }
import ../../share/calendar { StartDate }
import ../../share/plan { Days, Task }
import ../../share/schedule
import ../../src/forecast { Forecast }
import ../../src/planning { TaskDetails }
import ../../src/team { Member }
import ./impact { Impact }
import ./layout { FormDialog, ReasonField }
import ./shown_plan { is_locked, tasks_of }
import ./task_fields { NotBefore, Prerequisites, TaskFields, TaskPicker }
import ./today

// No saved task has this id.
const new_task_id = -1

pub view NewTaskDialog(project_id: Str, shown: Forecast, members: [Member], on.close) {
  var opened_on = today.read_clock()
  var draft = Draft<TaskDetails>.blank().preset((edit new) => {
    if shown.promised is not none { new.not_before.set(StartDate.of(@opened_on)) }
  })

  var holds_up = List<Int>()
  live tasks = tasks_of(shown)

  <FormDialog label="Add a task" on.close={on.close()}>
    <form
      edits={edit @draft}
      key={project_id}
      on.submit={
        _ = await Server.planning.add(project_id, form, holds_up: @holds_up)
        on.close()
      }
    >
      <h2>"Add a task"</h2>
      <TaskFields
        details={edit @draft}
        members={members}
        workweek={shown.calendar.workweek}
        has_length={true}
      />
      <Prerequisites chosen={edit @draft.prerequisites} tasks={@tasks} task_id={new_task_id}/>
      <NotBefore date={edit @draft.not_before}/>
      <TaskPicker
        id="holds-up"
        label="Holds up"
        if_empty="Nothing, so no other task waits for it"
        chosen={@holds_up}
        offered={@tasks.filter(task => not is_locked(task, shown))}
        tasks={@tasks}
        on.change={@holds_up = value}
      />
      <StartWarning shown={shown} tasks={@tasks} draft={@draft} opened_on={@opened_on}/>
      <Impact
        shown={shown}
        proposed={with_draft(shown, new_task_id, @draft, @holds_up)}
        task_id={new_task_id}
      />
      if shown.promised is not none { <ReasonField/> }
      <footer>
        <button type="button" on.click={on.close()}>"Cancel"</button>
        <button class="primary">"Add to the plan"</button>
      </footer>
    </form>
  </FormDialog>
}

// New work that's scheduled in the past would look cheaper than it is.
view StartWarning(shown: Forecast, tasks: [Task], draft: Draft<TaskDetails>, opened_on: Date) {
  // Its length makes no difference to its start, so this warns before that's filled in.
  drafted = stand_in(new_task_id, 1, draft.prerequisites.value() else [], draft.not_before.value())
  ends = shown.tasks.map(row => row.span.end)
  start = shown.calendar.date_of(schedule.start_day(drafted, shown.calendar, tasks, ends))

  if start < today.latest(opened_on) {
    <p class="alert warning">
      "It would start on {today.short_date(start)}, which has passed. Count its length from then, give it a later date, or have it start after a later task."
    </p>
  }
}

pub view EditButton(project_id: Str, task: Task, shown: Forecast, members: [Member]) {
  var is_open = false

  <button class="ghost" on.click={@is_open = true}>"Edit"</button>
  if @is_open {
    <EditDialog
      project_id={project_id}
      task={task}
      shown={shown}
      members={members}
      on.close={@is_open = false}
    />
  }
}

view EditDialog(project_id: Str, task: Task, shown: Forecast, members: [Member], on.close) {
  var draft = Draft.of(TaskDetails {
    title: task.title,
    owner: task.owner,
    days: task.days,
    prerequisites: task.prerequisites,
    not_before: task.not_before,
  })

  live is_rescheduled = @draft.prerequisites.value() != task.prerequisites
    or @draft.not_before.value() != task.not_before

  <FormDialog label="Edit a task" on.close={on.close()}>
    <form
      edits={edit @draft}
      key={task.id}
      on.submit={
        await Server.planning.update(project_id, task.id, form)
        on.close()
      }
    >
      <h2>"Edit this task"</h2>

      // A length that was typed just before the promise stays in view, so that it can be put back.
      has_length = shown.promised is none or @draft.days.value() != task.days
      <TaskFields
        details={edit @draft}
        members={members}
        workweek={shown.calendar.workweek}
        has_length={has_length}
      />
      if @is_rescheduled or not is_locked(task, shown) {
        <Prerequisites
          chosen={edit @draft.prerequisites}
          tasks={tasks_of(shown)}
          task_id={task.id}
        />
        <NotBefore date={edit @draft.not_before}/>
      } else {
        <p class="muted">"It's finished, so reopen it to change its date or its prerequisites."</p>
      }
      if @is_rescheduled or shown.promised is none {
        <Impact shown={shown} proposed={with_draft(shown, task.id, @draft)} task_id={task.id}/>
      }
      if @is_rescheduled and shown.promised is not none { <ReasonField/> }
      <footer>
        <button type="button" on.click={on.close()}>"Cancel"</button>
        <button class="primary">"Save"</button>
      </footer>
    </form>
  </FormDialog>
}

pub view DropButton(project_id: Str, task: Task, shown: Forecast) {
  live decision = calls.deciding_on(task)
  var is_asking = false

  <button class="ghost" on.click={@is_asking = true}>"Drop"</button>
  if @is_asking {
    <FormDialog label="Drop a task" on.close={@is_asking = false}>
      <form
        on.submit={
          await Server.planning.drop(project_id, @decision.seen, form)
          router.push("/projects/{project_id}/plan")
        }
      >
        <h2>"Drop “{task.title}”?"</h2>
        <p>"Whatever waits for it will wait for its prerequisites instead."</p>
        <Impact shown={shown} proposed={plan.without(tasks_of(shown), task)} task_id={task.id}/>
        if shown.promised is not none { <ReasonField/> }
        <footer>
          <button type="button" on.click={@is_asking = false}>"Cancel"</button>
          <button class="danger">"Drop it"</button>
        </footer>
      </form>
    </FormDialog>
  }
}

// The plan as it would be with the draft in it.
fn with_draft(
  shown: Forecast,
  id: Int,
  draft: Draft<TaskDetails>,
  holds_up: [Int] = [],
) -> List<Task>? {
  (days, prerequisites) = (try draft.days.value(), try draft.prerequisites.value())
  others = tasks_of(shown).filter(task => task.id != id)
  if not holds_up.all(wanted => others.any(task => task.id == wanted)) { return none }
  not_before = draft.not_before.value()
  if not_before is none and not draft.not_before.text().is_empty() { return none }
  plan.with_added(others, stand_in(id, days, prerequisites, not_before), holds_up)
}

// Only a task's length, date and prerequisites matter to a preview, so the rest of its form needn't
// be filled in.
fn stand_in(id: Int, days: Days, prerequisites: [Int], not_before: StartDate?) -> Task {
  Task { id, title: "Draft", owner: 0, days, prerequisites, not_before }
}

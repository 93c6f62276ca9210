// The dialogs with which a manager changes the plan.
import editing { Draft }
import text_search
import widgets/combobox { Option }
import widgets/dialog
import ../../share/plan { Task }
import ../../src/forecast { Forecast }
import ../../src/planning { TaskDetails }
import ../../src/team { Member }
import ./impact { Impact, ReasonField, tasks_of }
import ./layout { Field }

// No saved task has this id.
const new_task_id = -1

pub view NewTaskDialog(project_id: Str, shown: Forecast, members: [Member], on.close) {
  var draft = Draft<TaskDetails>.blank()

  <dialog.Dialog aria-label="Add a task" on.close={on.close()}>
    <form
      edits={edit @draft}
      key={project_id}
      on.submit={
        _ = await Server.planning.add(project_id, form)
        on.close()
      }
    >
      <h2>"Add a task"</h2>
      <TaskFields details={edit @draft} members={members} has_length={true}/>
      <Prerequisites chosen={edit @draft.prerequisites} offered={tasks_of(shown)}/>
      <Impact shown={shown} proposed={with_draft(shown, new_task_id, @draft)}/>
      if shown.promised is not none { <ReasonField/> }
      <footer>
        <button type="button" on.click={on.close()}>"Cancel"</button>
        <button class="primary">"Add to the plan"</button>
      </footer>
    </form>
  </dialog.Dialog>
}

// The plan as it would be with the draft in it. Only its length and prerequisites matter here, so
// the rest needn't be filled in.
fn with_draft(shown: Forecast, id: Int, draft: Draft<TaskDetails>) -> List<Task>? {
  (days, prerequisites) = (try draft.days.value(), try draft.prerequisites.value())
  var tasks = tasks_of(shown).filter(task => task.id != id)
  tasks.push(Task { id, title: "Draft", owner: 0, days, prerequisites })
  plan.put_in_order(tasks)
}

view TaskFields(edit details: Draft<TaskDetails>, members: [Member], has_length: Bool) {
  <Field label="Task name" value={edit @details.title} required autocomplete="off"/>
  <div class="field-pair">
    <div>
      <label>
        "Owned by"
        <select value={edit @details.owner} required>
          <option value="">"Choose someone"</option>
          for member in members if member.details.role is not :sponsor {
            <option value="{member.id}">{member.details.name}</option>
          }
        </select>
      </label>
    </div>
    if has_length {
      <Field label="Length in days" type="number" value={edit @details.days} required/>
    }
  </div>
}

view Prerequisites(edit chosen: Draft<List<Int>>, offered: [Task]) {
  var typed = ""
  live ids = @chosen.value() else []

  <div class="stack prerequisites">
    <label for="prerequisites">"Starts after"</label>
    <combobox.MultiSelect
      id="prerequisites"
      placeholder={if @ids.is_empty() { "Nothing, so it starts with the project" }}
      chosen={offered.filter(task => @ids.has(task.id)).map(as_option)}
      options={offered.filter(task => text_search.contains(task.title, @typed)).map(as_option)}
      on.search={@typed = value}
      on.change={@chosen.set(plan.tidy(value.filter_map(option => option.value.to_int())))}
    />
  </div>
}

fn as_option(task: Task) -> Option { Option { value: "{task.id}", label: task.title } }

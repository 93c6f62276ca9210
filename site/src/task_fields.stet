// The fields that the forms for adding and editing a task share.
import browser
import editing { Draft }
import text_search
import widgets/combobox { Option }
import ../../share/calendar { StartDate, Workweek }
import ../../share/plan { Task }
import ../../src/planning { TaskDetails }
import ../../src/team { Member }
import ./layout { Field }

pub view TaskFields(
  edit details: Draft<TaskDetails>,
  members: [Member],
  workweek: Workweek,
  has_length: Bool,
) {
  <Field label="Task name" value={edit @details.title} required autocomplete="off"/>
  <div class="field-pair">
    <div>
      <label>
        "Owned by"
        <select value={edit @details.owner} required>
          <option value="">"Choose someone"</option>
          for member in members if member.details.role is not :sponsor {
            <option value="{member.id}">{member.details.name}</option>
          }
        </select>
      </label>
    </div>
    if has_length {
      <Field label="Length in {workweek.unit}s" type="number" value={edit @details.days} required/>
    }
  </div>
}

pub view NotBefore(edit date: Draft<StartDate?>) {
  <div>
    <label>
      "Not before"
      <input type="date" aria-label="Not before" value={edit @date}/>
      <small>"Leave it empty if only its prerequisites hold it back."</small>
    </label>
  </div>
}

pub view Prerequisites(edit chosen: Draft<List<Int>>, tasks: [Task], task_id: Int) {
  <TaskPicker
    id="prerequisites"
    label="Starts after"
    if_empty="Nothing, so it waits for no other task"
    chosen={@chosen.value() else []}
    offered={plan.may_come_before(tasks, task_id)}
    tasks={tasks}
    on.change={@chosen.set(value)}
  />
}

const not_picked = "Pick a task from the list, or clear what's typed here."

// The plan can change while the form is open. Each pick keeps its chip, so that it can be removed.
pub view TaskPicker(
  id: HtmlName,
  label: Str,
  if_empty: Str,
  chosen: [Int],
  offered: [Task],
  tasks: [Task],
  on.change: List<Int>,
) {
  var typed = ""

  // Typed text looks like a choice, but only the chips are saved, so it has to stop the form.
  fn search(text: Str) {
    @typed = text
    input = document.get_element_by_id(id)?.as<HTMLInputElement>() else panic("it's been typed in")
    input.set_custom_validity(if text.is_blank() { "" } else { not_picked })
  }

  <div class="stack task-picker">
    <label for={id}>{label}</label>
    <combobox.MultiSelect
      id={id}
      placeholder={if chosen.is_empty() { if_empty }}
      chosen={chosen.map(task_id => as_chip(task_id, tasks))}
      options={offered.filter(task => text_search.contains(task.title, @typed)).map(as_option)}
      on.search={search(value)}
      on.change={on.change(plan.tidy(value.filter_map(option => option.value.to_int())))}
    />
  </div>
}

fn as_option(task: Task) -> Option { Option { value: "{task.id}", label: task.title } }

fn as_chip(id: Int, tasks: [Task]) -> Option {
  if tasks.first_where(it => it.id == id) is some(task) { return as_option(task) }
  Option { value: "{id}", label: "A dropped task" }
}

// The fields that the forms for adding and editing a task share.
import editing { Draft }
import text_search
import widgets/combobox { Option }
import ../../share/calendar { Workweek }
import ../../share/plan { Task }
import ../../src/planning { TaskDetails }
import ../../src/team { Member }
import ./layout { Field }

pub view TaskFields(
  edit details: Draft<TaskDetails>,
  members: [Member],
  workweek: Workweek,
  has_length: Bool,
) {
  <Field label="Task name" value={edit @details.title} required autocomplete="off"/>
  <div class="field-pair">
    <div>
      <label>
        "Owned by"
        <select value={edit @details.owner} required>
          <option value="">"Choose someone"</option>
          for member in members if member.details.role is not :sponsor {
            <option value="{member.id}">{member.details.name}</option>
          }
        </select>
      </label>
    </div>
    if has_length {
      <Field label="Length in {workweek.unit}s" type="number" value={edit @details.days} required/>
    }
  </div>
}

// The plan can change while the form is open. Each pick keeps its chip, so that it can be removed.
pub view Prerequisites(edit chosen: Draft<List<Int>>, tasks: [Task], task_id: Int) {
  var typed = ""
  live ids = @chosen.value() else []
  live offered = plan.may_come_before(tasks, task_id)

  <div class="stack prerequisites">
    <label for="prerequisites">"Starts after"</label>
    <combobox.MultiSelect
      id="prerequisites"
      placeholder={if @ids.is_empty() { "Nothing, so it starts with the project" }}
      chosen={@ids.map(id => as_chip(id, tasks))}
      options={@offered.filter(task => text_search.contains(task.title, @typed)).map(as_option)}
      on.search={@typed = value}
      on.change={@chosen.set(plan.tidy(value.filter_map(option => option.value.to_int())))}
    />
  </div>
}

fn as_option(task: Task) -> Option { Option { value: "{task.id}", label: task.title } }

fn as_chip(id: Int, tasks: [Task]) -> Option {
  if tasks.first_where(it => it.id == id) is some(task) { return as_option(task) }
  Option { value: "{id}", label: "A dropped task" }
}

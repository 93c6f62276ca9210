// The fields that the forms for adding and editing a task share.
import editing { Draft }
import text_search
import widgets/combobox { Option }
import ../../share/calendar { Workweek }
import ../../share/plan { Task }
import ../../src/planning { TaskDetails }
import ../../src/team { Member }
import ./layout { Field }

pub view TaskFields(
  edit details: Draft<TaskDetails>,
  members: [Member],
  workweek: Workweek,
  has_length: Bool,
) {
  <Field label="Task name" value={edit @details.title} required autocomplete="off"/>
  <div class="field-pair">
    <div>
      <label>
        "Owned by"
        <select value={edit @details.owner} required>
          <option value="">"Choose someone"</option>
          for member in members if member.details.role is not :sponsor {
            <option value="{member.id}">{member.details.name}</option>
          }
        </select>
      </label>
    </div>
    if has_length {
      <Field label="Length in {workweek.unit}s" type="number" value={edit @details.days} required/>
    }
  </div>
}

pub view Prerequisites(edit chosen: Draft<List<Int>>, offered: [Task]) {
  var typed = ""
  live ids = @chosen.value() else []

  <div class="stack prerequisites">
    <label for="prerequisites">"Starts after"</label>
    <combobox.MultiSelect
      id="prerequisites"
      placeholder={if @ids.is_empty() { "Nothing, so it starts with the project" }}
      chosen={offered.filter(task => @ids.has(task.id)).map(as_option)}
      options={offered.filter(task => text_search.contains(task.title, @typed)).map(as_option)}
      on.search={@typed = value}
      on.change={@chosen.set(plan.tidy(value.filter_map(option => option.value.to_int())))}
    />
  </div>
}

fn as_option(task: Task) -> Option { Option { value: "{task.id}", label: task.title } }

// Every task of a project, in a table with a timeline.
import calls
import fields
import icons { Icon }
import router
import extra/data_table
import ../../share/plan { Task }
import ../../src/forecast { Forecast, ScheduledTask }
import ../../src/projects { Contents }
import ../../src/team
import ./draft_notice { DraftNotice }
import ./project_forms { SettingsDialog }
import ./project_frame { ProjectFrame, ScreenHeader }
import ./shown_plan { tasks_of }
import ./task_forms { NewTaskDialog }
import ./task_status { TaskStatus }
import ./timeline { Scale }
import ./today

view PlanScreen(id: Text) at "/projects/{id}/plan" in ProjectFrame {
  live heading = await Server.projects.heading(id)
  live shown = await Server.forecast.get(id)
  live members = await Server.team.list(id)
  live decision = calls.deciding_on(Contents {
    settings: @heading.settings,
    tasks: tasks_of(@shown),
    members: @members,
  })

  var is_adding = false
  var is_in_settings = false

  <ScreenHeader project={@heading.settings.name} title="Plan">
    if @heading.may_manage {
      <button class="ghost" on.click={@is_in_settings = true}>
        <Icon name={icons.settings}/>"Settings"
      </button>
      <button class="primary" on.click={@is_adding = true}>
        <Icon name={icons.plus}/>"Add task"
      </button>
    }
  </ScreenHeader>
  <DraftNotice project_id={id} shown={@shown} may_manage={@heading.may_manage}/>
  if not @shown.tasks.is_empty() {
    <PlanTable project_id={id} shown={@shown}/>
  } else if @heading.may_manage {
    <div class="empty">
      <h2>"There are no tasks yet"</h2>
      <p>
        "Put the owners on "
        <a href="/projects/{id}/team">"your team"</a>
        ", add their tasks, and then fix the plan as your promise."
      </p>
    </div>
  } else {
    <p class="empty">"The manager hasn't added any tasks yet."</p>
  }

  if @is_adding {
    <NewTaskDialog project_id={id} shown={@shown} members={@members} on.close={@is_adding = false}/>
  }
  if @is_in_settings {
    <SettingsDialog
      id={id}
      heading={@heading}
      on.delete={
        await Server.projects.delete(id, @decision.seen)
        router.push("/")
      }
      on.close={@is_in_settings = false}
    />
  }
}

// What the table sorts and searches by. `position` is the task's in the forecast.
data PlanRow { id: Int, position: Int, title: Text, owner: Text, days: Int, start: Int, slack: Int }

PlanRow is fields.Fields

fn plan_rows(tasks: [ScheduledTask]) -> List<PlanRow> {
  List.filled_by(tasks.size, position => {
    ScheduledTask { task, owner, span, slack, .. } = tasks[position]
    PlanRow {
      id: task.id,
      position,
      title: task.title,
      owner,
      days: task.days,
      start: span.start,
      slack,
    }
  })
}

const columns = [
  data_table.column("title", "Task", cell_class: "wrap task-cell"),
  data_table.column("owner", "Owner", filter: true),
  data_table.column("days", "Days", searchable: false),
  data_table.column("start", "Dates", cell_class: "dates-cell", searchable: false),
  data_table.column("slack", "Slack", cell_class: "card-top", searchable: false),
  data_table.column("after", "Starts after", cell_class: "wrap after-cell", has_data: false),
  data_table.column("timeline", "Timeline", cell_class: "timeline-cell", has_data: false),
]

view PlanTable(project_id: Str, shown: Forecast) {
  live scale = Scale(shown)
  live table =
    data_table.table(plan_rows(shown.tasks), row => "{row.id}", columns, default_sort: "start")

  <data_table.Toolbar table={@table}/>
  <data_table.Table table={@table} label="Tasks">
    view header(index, column) {
      if column.field == "timeline" {
        <th scope="col" class="timeline-cell" aria-label="Timeline">
          <timeline.Axis scale={@scale}/>
        </th>
      } else {
        <data_table.Header
          table={@table}
          index={index}
          column={column}
          class.dates-header={column.field == "start"}
        />
      }
    }
    view cell(plan_row, field) {
      row = shown.tasks.get(plan_row.position) else return
      match field {
        "title" => <a class="row-link" href="/projects/{project_id}/plan/{row.task.id}">
          {row.task.title}
        </a>
        "days" => <Length row={row} is_promised={shown.promised is not none}/>
        "start" => "{task_status.dates(row.span, shown.calendar)}"
        "slack" => <TaskStatus row={row} calendar={shown.calendar}/>
        "after" => <StartsAfter task={row.task} shown={shown}/>
        "timeline" => <timeline.Track row={row} scale={@scale}/>
        else => "{@table.cell_text(plan_row, field)}"
      }
    }
  </data_table.Table>
  <timeline.Legend scale={@scale}/>
  <data_table.Footer table={@table}/>
}

view StartsAfter(task: Task, shown: Forecast) {
  titles = shown.tasks.filter(row => task.waits_for(row.task)).map(row => Text(row.task.title))

  <div class="two-lines">
    if titles.is_empty() {
      <span class="muted">"No task"</span>
    } else {
      <span>{titles.join(", ")}</span>
    }
    if task.not_before is some(date) { <small>"Not before {today.short_date(date)}"</small> }
  </div>
}

view Length(row: ScheduledTask, is_promised: Bool) {
  promised_days = row.promised.map(span => span.end - span.start)

  match promised_days {
    some(days) => if days != row.task.days { <span class="muted">"{days} → "</span> }
    none => if is_promised { <span class="muted">"new, "</span> }
  }
  "{row.task.days}"
}

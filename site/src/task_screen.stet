// One task: its dates, its history, and the form that revises it.
import ../../share/calendar
import ../../share/plan { Task }
import ../../share/wording
import ../../src/excerpt { Excerpt }
import ../../src/forecast { Forecast, ScheduledTask }
import ../../src/ledger
import ../../src/line { Line }
import ../../src/projects
import ../../src/team
import ./entries { EntryList, tone }
import ./project_frame { ProjectFrame, ScreenHeader }
import ./revision_form { FinishButton, RevisionForm }
import ./shown_plan { is_locked }
import ./take_back_form { TakeBackDialog }
import ./task_forms { DropButton, EditButton }
import ./task_status { TaskStatus, dates }
import ./today
import ./until { Until }

view TaskScreen(id: Text, task_id: Int) at "/projects/{id}/plan/{task_id}" in ProjectFrame {
  live heading = await Server.projects.heading(id)
  live shown = await Server.forecast.get(id)
  live history = await Server.ledger.lines(id, task_id)
  live members = await Server.team.list(id)

  if @shown.tasks.first_where(row => row.task.id == task_id) is some(row) {
    <ScreenHeader project={@heading.settings.name} title={row.task.title}>
      if @heading.may_manage {
        if not is_locked(row.task, @shown) {
          <DropButton project_id={id} task={row.task} shown={@shown}/>
        }
        <EditButton project_id={id} task={row.task} shown={@shown} members={@members}/>
      }
      if row.may_revise {
        <FinishButton project_id={id} task={row.task} shown={@shown}/>
      }
    </ScreenHeader>
    <Warning row={row} shown={@shown}/>
    <Figures row={row} shown={@shown} history={@history}/>
    <div class="columns halves">
      if row.may_revise {
        <section>
          <h2>"Revise its length or last day"</h2>
          if is_locked(row.task, @shown) {
            <p class="muted">"It's finished, so its dates stay as they are until it's reopened."</p>
          } else {
            <RevisionForm project_id={id} task={row.task} shown={@shown}/>
          }
        </section>
      }
      <History project_id={id} history={@history} shown={@shown}/>
    </div>
    <Neighbors project_id={id} task={row.task} shown={@shown}/>
  } else {
    <ScreenHeader project={@heading.settings.name} title="That task is no longer in the plan"/>
    <a href="/projects/{id}/plan">"Back to the plan"</a>
  }
}

// The forecast trusts the lengths, so this points out one that the calendar contradicts.
view Warning(row: ScheduledTask, shown: Forecast) {
  if task_status.is_overdue(row, shown.calendar, today.date) {
    <p class="alert warning">
      "This should have ended by now. It needs a new length, or to be marked finished."
    </p>
  } else if row.task.is_finished {
    // Its owner's date may be ahead of the reader's, so this goes by the rule that accepts a
    // finish.
    begins = calendar.first_begins(shown.calendar.end_date(row.span.end))
    <Until key={begins} deadline={begins}>
      <p class="alert">
        "This finished ahead of its dates. The forecast won't count that until it's reopened, and finished on its real last day."
      </p>
    </Until>
  }
}

view Figures(row: ScheduledTask, shown: Forecast, history: Excerpt) {
  effect = history.effect else panic("it's one task's history")

  <dl class="stats">
    <div>
      <dt>"Length"</dt>
      <dd>{wording.days(row.task.days)}</dd>
      <dd>"Owned by {row.owner}"</dd>
    </div>
    <div>
      <dt>"Dates"</dt>
      <dd>{dates(row.span, shown.calendar)}</dd>
      <dd>
        if row.promised is some(span) {
          "Promised {dates(span, shown.calendar)}"
        } else {
          "Not part of a promise"
        }
      </dd>
      if row.task.not_before is some(date) { <dd>"Not before {today.short_date(date)}"</dd> }
    </div>
    <div>
      <dt>"Slack"</dt>
      <dd>{wording.days(row.slack)}</dd>
      <dd>
        if row.slack == 0 { "Any delay moves the launch" } else { "Before the launch moves" }
      </dd>
    </div>
    <div>
      <dt>"Effect on the launch"</dt>
      <dd class={tone(effect)}>{wording.signed_days(effect)}</dd>
      <dd>
        if effect == history.moved {
          "The sum of its history"
        } else {
          "Its history adds up to {wording.signed_days(history.moved)}, but this counts as if the revisions that were taken back had never been made."
        }
      </dd>
    </div>
  </dl>
}

view History(project_id: Str, history: Excerpt, shown: Forecast) {
  // An open form keeps to its own revision, whatever is recorded meanwhile.
  var taking_back: Line? = none

  <section>
    <h2>"History"</h2>
    if history.lines.is_empty() {
      <p class="muted">"Nothing has been recorded against this task."</p>
    }
    <EntryList lines={history.lines} has_titles={false}>
      if history.take_back_until is some(deadline) {
        <Until key={deadline} deadline={deadline}>
          <button class="small" on.click={@taking_back = history.lines.last()}>"Take back"</button>
        </Until>
      }
    </EntryList>
    if @taking_back is some(revision) {
      <TakeBackDialog
        project_id={project_id}
        revision={revision}
        is_latest={revision.number == history.lines.last()?.number}
        shown={shown}
        on.close={@taking_back = none}
      />
    }
    if history.has_earlier {
      <p class="muted">"Its earlier entries are in the ledger."</p>
    }
  </section>
}

view Neighbors(project_id: Str, task: Task, shown: Forecast) {
  earlier = shown.tasks.filter(other => task.waits_for(other.task))
  later = shown.tasks.filter(other => other.task.waits_for(task))

  <div class="columns halves">
    <Links project_id={project_id} title="Starts after" rows={earlier} shown={shown}/>
    <Links project_id={project_id} title="Holds up" rows={later} shown={shown}/>
  </div>
}

view Links(project_id: Str, title: Str, rows: [ScheduledTask], shown: Forecast) {
  <section aria-label={title}>
    <h2>{title}</h2>
    if rows.is_empty() { <p class="muted">"No other task."</p> }
    <ul class="list">
      for row in rows key row.task.id {
        <li>
          <div>
            <a href="/projects/{project_id}/plan/{row.task.id}">{row.task.title}</a>
            <small>"{row.owner} · {dates(row.span, shown.calendar)}"</small>
          </div>
          <TaskStatus row={row} calendar={shown.calendar}/>
        </li>
      }
    </ul>
  </section>
}

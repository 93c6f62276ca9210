// What a sponsor comes for: when the launch will be, what controls it, and where the time went.
import locale
import time { Date }
import ../../share/overdue
import ../../share/wording
import ../../src/forecast { Forecast }
import ../../src/overview { Overview }
import ../../src/projects
import ./chain { Chain }
import ./draft_notice { DraftNotice }
import ./entries { EntryList, tone }
import ./project_frame { ProjectFrame, ScreenHeader }
import ./shown_plan { tasks_of }
import ./task_status
import ./task_totals { TaskTotals }
import ./today
import ./waterfall { Waterfall }

view ForecastScreen(id: Text) at "/projects/{id}" in ProjectFrame {
  live heading = await Server.projects.heading(id)
  live summary = await Server.overview.get(id)
  live shown = @summary.forecast
  live outlook = outlook_on(today.date, @shown)

  <ScreenHeader project={@heading.settings.name} title={headline(@shown, @outlook)}/>
  <DraftNotice project_id={id} shown={@shown} may_manage={@heading.may_manage}/>
  if @outlook is some(outlook) {
    <OverdueNotice project_id={id} outlook={outlook} shown={@shown}/>
  }
  match (@shown.launch, @shown.promised) {
    (none, _) => <p class="empty">
      <span>
        "There's nothing to forecast until "
        <a href="/projects/{id}/plan">"the plan"</a>
        " has a task."
      </span>
    </p>
    (some(_), none) => <Chain project_id={id} shown={@shown}/>
    (some(launch), some(promised)) => {
      <Figures summary={@summary} launch={launch} promised={promised}/>
      if not @summary.latest_moves.is_empty() {
        <Waterfall moves={@summary.latest_moves} launch={launch} promised={promised}/>
      }
      <div class="columns halves">
        <TaskTotals project_id={id} totals={@summary.totals}/>
        <Chain project_id={id} shown={@shown}/>
      </div>
      if not @summary.latest.is_empty() {
        <section>
          <header>
            <h2>"Latest entries"</h2><a href="/projects/{id}/ledger">"The whole ledger"</a>
          </header>
          <EntryList lines={@summary.latest} has_titles={true}/>
        </section>
      }
    }
  }
}

// The overdue tasks in the order that they were due, and where they would put the launch.
data Outlook { titles: List<Text>, launch: Date, days_late: Int? }

// Returns none if nothing is overdue.
fn outlook_on(date: Date, shown: Forecast) -> Outlook? {
  calendar = shown.calendar
  rows = shown.tasks.filter(row => task_status.is_overdue(row, calendar, date))
  if rows.is_empty() { return none }
  launch = calendar.end_date(overdue.length(tasks_of(shown), calendar, date))
  Outlook {
    titles: rows.sorted_by(row => row.span.end).map(row => Text(row.task.title)),
    launch,
    days_late: shown.promised.map(promised => calendar.day_of(launch) - calendar.day_of(promised)),
  }
}

fn headline(shown: Forecast, outlook: Outlook?) -> Text {
  if shown.promised is none { return "Not promised yet" }
  if shown.days_late <= 0 and outlook?.days_late is some(days) and days > 0 { return "At risk" }
  wording.standing(shown.days_late, shown.calendar.workweek)
}

const max_named = 5

view OverdueNotice(project_id: Str, outlook: Outlook, shown: Forecast) {
  Outlook { titles, launch, days_late } = outlook
  named = if titles.size <= max_named {
    titles
  } else {
    titles[..max_named] + ["{titles.size - max_named} more"]
  }

  <p class="alert warning">
    <span>
      <a href="/projects/{project_id}/plan">
        {titles.size.with_noun("task is", "tasks are")} " overdue"
      </a>
      ": {locale.list(named)}. If no unfinished task ends before today, the launch would be on {locale.date(launch)}"
      if days_late is some(days) {
        ", which is {wording.standing(days, shown.calendar.workweek).lower_ascii()}"
      }
      "."
    </span>
  </p>
}

view Figures(summary: Overview, launch: Date, promised: Date) {
  totals = summary.totals

  <dl class="stats">
    <div>
      <dt>"Forecast launch"</dt>
      <dd class={tone(summary.forecast.days_late)}>{locale.date(launch)}</dd>
      <dd>{locale.date(launch, :weekday)}</dd>
    </div>
    <div>
      <dt>"Promised"</dt>
      <dd>{locale.date(promised)}</dd>
      if summary.promised_at is some(at) { <dd>"Fixed on {locale.moment_date(at)}"</dd> }
    </div>
    <div>
      <dt>"Lost"</dt>
      <dd>{wording.days(totals.sum(total => total.lost))}</dd>
      <ByTasks count={totals.count(total => total.lost > 0)}/>
    </div>
    <div>
      <dt>"Won back"</dt>
      <dd>{wording.days(totals.sum(total => total.won_back))}</dd>
      <ByTasks count={totals.count(total => total.won_back > 0)}/>
    </div>
  </dl>
}

view ByTasks(count: Int) {
  if count > 0 { <dd>"By {count.with_noun("task", "tasks")}"</dd> }
}

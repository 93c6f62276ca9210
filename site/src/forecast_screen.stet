// What a sponsor comes for: when the launch will be, what controls it, and where the time went.
import locale
import time { Date }
import ../../share/wording
import ../../src/forecast { Forecast }
import ../../src/overview { Overview }
import ../../src/projects
import ./chain { Chain }
import ./draft_notice { DraftNotice }
import ./entries { EntryList, tone }
import ./project_frame { ProjectFrame, ScreenHeader }
import ./task_status
import ./task_totals { TaskTotals }
import ./today
import ./waterfall { Waterfall }

view ForecastScreen(id: Text) at "/projects/{id}" in ProjectFrame {
  live heading = await Server.projects.heading(id)
  live summary = await Server.overview.get(id)
  live shown = @summary.forecast

  <ScreenHeader project={@heading.settings.name} title={headline(@shown)}/>
  <DraftNotice project_id={id} shown={@shown} may_manage={@heading.may_manage}/>
  <OverdueNotice project_id={id} shown={@shown}/>
  match (@shown.launch, @shown.promised) {
    (none, _) => <p class="empty">
      <span>
        "There's nothing to forecast until "
        <a href="/projects/{id}/plan">"the plan"</a>
        " has a task."
      </span>
    </p>
    (some(_), none) => <Chain project_id={id} shown={@shown}/>
    (some(launch), some(promised)) => {
      <Figures summary={@summary} launch={launch} promised={promised}/>
      if not @summary.latest_moves.is_empty() {
        <Waterfall moves={@summary.latest_moves} launch={launch} promised={promised}/>
      }
      <div class="columns halves">
        <TaskTotals project_id={id} totals={@summary.totals}/>
        <Chain project_id={id} shown={@shown}/>
      </div>
      if not @summary.latest.is_empty() {
        <section>
          <header>
            <h2>"Latest entries"</h2><a href="/projects/{id}/ledger">"The whole ledger"</a>
          </header>
          <EntryList lines={@summary.latest} has_titles={true}/>
        </section>
      }
    }
  }
}

fn headline(shown: Forecast) -> Text {
  if shown.promised is none { return "Not promised yet" }
  wording.standing(shown.days_late, shown.calendar.workweek)
}

view OverdueNotice(project_id: Str, shown: Forecast) {
  live count = shown.tasks.count(row => task_status.is_overdue(row, shown.calendar, today.date))

  if @count > 0 {
    <p class="alert warning">
      <span>
        <a href="/projects/{project_id}/plan">
          {@count.with_noun("task is", "tasks are")} " overdue"
        </a>
        ", so this forecast may be too hopeful."
      </span>
    </p>
  }
}

view Figures(summary: Overview, launch: Date, promised: Date) {
  totals = summary.totals

  <dl class="stats">
    <div>
      <dt>"Forecast launch"</dt>
      <dd class={tone(summary.forecast.days_late)}>{locale.date(launch)}</dd>
      <dd>{locale.date(launch, :weekday)}</dd>
    </div>
    <div>
      <dt>"Promised"</dt>
      <dd>{locale.date(promised)}</dd>
      if summary.promised_at is some(at) { <dd>"Fixed on {locale.moment_date(at)}"</dd> }
    </div>
    <div>
      <dt>"Lost"</dt>
      <dd>{wording.days(totals.sum(total => total.lost))}</dd>
      <dd>"By {totals.count(total => total.lost > 0).with_noun("task", "tasks")}"</dd>
    </div>
    <div>
      <dt>"Won back"</dt>
      <dd>{wording.days(totals.sum(total => total.won_back))}</dd>
      <dd>"By {totals.count(total => total.won_back > 0).with_noun("task", "tasks")}"</dd>
    </div>
  </dl>
}

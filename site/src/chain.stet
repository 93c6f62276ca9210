// The chain of tasks that controls the launch.
import locale
import ../../share/wording
import ../../src/forecast { Forecast }
import ./task_status { TaskStatus, dates }
import ./today

pub view Chain(project_id: Str, shown: Forecast) {
  live links = shown.chain.filter_map(at => copy shown.tasks.get(at))
  live tied = shown.tasks.filter(row => row.slack == 0 and not @links.has(row))

  <section>
    <hgroup>
      <h2>"What controls the launch"</h2>
      <p>"Each starts as the one before ends, so a day lost on any of them moves the launch."</p>
    </hgroup>
    <ol class="chain">
      for i, row in @links key row.task.id {
        <li class.finished={row.task.is_finished}>
          <div>
            <a href="/projects/{project_id}/plan/{row.task.id}">{row.task.title}</a>
            <small>"{row.owner} · {dates(row.span, shown.calendar)}"</small>
            if i == 0 and row.span.start > 0 and row.task.not_before is some(date) {
              <small>"Held back only by its date, not before {today.short_date(date)}"</small>
            }
          </div>
          if row.task.is_finished or task_status.is_overdue(row, shown.calendar, today.date) {
            <TaskStatus row={row} calendar={shown.calendar}/>
          }
          <span class="number nowrap">{wording.days(row.task.days)}</span>
        </li>
      }
    </ol>
    if not @tied.is_empty() {
      <p class="muted">
        "Also without slack: {locale.list(@tied.map(row => Text(row.task.title)))}."
      </p>
    }
  </section>
}

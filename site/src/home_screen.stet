// The first screen has a person's projects, and the tasks that they own.
import icons { Icon }
import locale
import ../../share/wording
import ../../src/home { PageNumber, ProjectCard }
import ./entries { tone }
import ./layout { Shell }
import ./project_forms { NewProjectDialog }
import ./task_status { TaskStatus, dates }
import ./today

view HomeScreen(page: PageNumber = 1) at "/" in Shell {
  live cards = await Server.home.cards(page)
  live page_count = await Server.home.page_count()
  live current = @cards.filter(card => not card.is_archived)
  live archived = @cards.filter(card => card.is_archived)
  var is_starting = false

  <title>"Your projects"</title>
  <header>
    <h1>"Your projects"</h1>
    <button class="primary" on.click={@is_starting = true}>
      <Icon name={icons.plus}/>"New project"
    </button>
  </header>
  if @page_count == 0 {
    <p class="empty">
      "You aren't on any projects yet. Start one, or ask its manager to add your email address."
    </p>
  }
  <ul class="projects">
    for card in @current { <Card card={card}/> }
  </ul>
  for card in @current if not card.open_tasks.is_empty() { <OwnTasks card={card}/> }
  if not @archived.is_empty() {
    <details>
      <summary>"Archived ({@archived.size})"</summary>
      <ul class="projects">
        for card in @archived { <Card card={card}/> }
      </ul>
    </details>
  }
  if page > 1 or @page_count > 1 {
    <nav class="row" aria-label="Pages">
      <span class="muted">"Page {page} of {@page_count}"</span>
      if page > 1 { <a href="/?page={page - 1}">"Previous page"</a> }
      if page < @page_count { <a href="/?page={page + 1}">"Next page"</a> }
    </nav>
  }
  if @is_starting { <NewProjectDialog on.close={@is_starting = false}/> }
}

view Card(card: ProjectCard) {
  live verb = if card.is_archived { "Restore" } else { "Archive" }

  <li class="card">
    <h2><a href="/projects/{card.id}">{card.name}</a></h2>
    <div>
      <p class="launch">
        if card.launch is some(launch) { "{locale.date(launch)}" } else { "No tasks yet" }
      </p>
      <p class="row">
        if card.promised is some(promised) {
          if card.at_risk_after is some(date) and today.date > date {
            <span class="badge warning">"At risk"</span>
          } else {
            <span class="badge {tone(card.days_late)}">
              {wording.standing(card.days_late, card.calendar.workweek)}
            </span>
          }
          <small class="muted">"Promised {locale.date(promised)}"</small>
        } else {
          <span class="badge">"Draft"</span>
        }
      </p>
    </div>
    <div class="row">
      <small class="muted">{card.role.label}</small>
      <button
        class="ghost small end"
        aria-label="{@verb} {card.name}"
        data-tip="This only changes your own list"
        on.click={await Server.home.set_archived(card.id, not card.is_archived)}
      >
        {@verb}
      </button>
    </div>
  </li>
}

view OwnTasks(card: ProjectCard) {
  <section>
    <h2>"Your tasks in {card.name}"</h2>
    <ul class="list own-tasks">
      for row in card.open_tasks.sorted_by(it => it.span.end) key row.task.id {
        <li>
          <div>
            <a href="/projects/{card.id}/plan/{row.task.id}">{row.task.title}</a>
            <small>"{wording.days(row.task.days)} · {dates(row.span, card.calendar)}"</small>
          </div>
          <TaskStatus row={row} calendar={card.calendar}/>
        </li>
      }
    </ul>
  </section>
}

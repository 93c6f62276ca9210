// Goes around the screens of one project.
import icons { Icon }
import router
import ../../src/projects
import ./layout { AccountMenu, Brand, Layout }

pub view ProjectFrame(id: Text, children: view()) at "/projects/{id}" in Layout {
  live heading = await Server.projects.heading(id)

  task live { await Server.follow_changes() }

  <div class="shell">
    <header>
      <Brand/>
      <nav aria-label="Project">
        <a href="/projects/{id}" aria-current={if is_at("") { "page" }}>
          <Icon name={icons.flag}/>"Forecast"
        </a>
        <a href="/projects/{id}/plan" aria-current={if is_at("plan") { "page" }}>
          <Icon name={icons.chart_gantt}/>"Plan"
        </a>
        <a href="/projects/{id}/ledger" aria-current={if is_at("ledger") { "page" }}>
          <Icon name={icons.book_open}/>"Ledger"
        </a>
        <a href="/projects/{id}/team" aria-current={if is_at("team") { "page" }}>
          <Icon name={icons.users}/>"Team"
        </a>
      </nav>
      <AccountMenu name={@heading.my_name}/>
    </header>
    <main class="flow">children()</main>
  </div>
}

fn is_at(section: Str) -> Bool { (router.segments().get(2) else "") == section }

// A screen's title, under the project's name. The children are its buttons.
pub view ScreenHeader(project: Str, title: Str, children: view()) {
  <title>"{title} · {project}"</title>
  <header>
    <hgroup><p class="eyebrow">{project}</p><h1>{title}</h1></hgroup>
    children()
  </header>
}

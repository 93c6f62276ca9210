// The first screen lists the projects whose teams this person is on.
import icons { Icon }
import ../../src/projects { ProjectCard }
import ./layout { Shell }
import ./project_forms { NewProjectDialog }

view HomeScreen() at "/" in Shell {
  live cards = await Server.projects.list()
  var is_starting = false

  <title>"Your projects"</title>
  <header>
    <h1>"Your projects"</h1>
    <button class="primary" on.click={@is_starting = true}>
      <Icon name={icons.plus}/>"New project"
    </button>
  </header>
  if @cards.is_empty() {
    <p class="empty">
      "You aren't on any projects yet. Start one, or ask its manager to add your email address."
    </p>
  }
  <ul class="projects">
    for card in @cards { <Card card={card}/> }
  </ul>
  if @is_starting { <NewProjectDialog on.close={@is_starting = false}/> }
}

view Card(card: ProjectCard) {
  <li class="card stack">
    <hgroup>
      <h2><a href="/projects/{card.id}">{card.name}</a></h2><p>{card.role.label}</p>
    </hgroup>
  </li>
}

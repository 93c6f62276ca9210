// Starting a project, and listing a person's projects.
import calls
import server/backend { Tx, User }
import server/private_rows { Private }
import ../share/calendar { Calendar }
import ../share/teammate { Name, TeamRole, Teammate }
import ./access
import ./project { Project }
import ./state { State }

pub data Settings { name: Name, calendar: Calendar }
pub data ProjectCard { key id: Text, name: Text, role: TeamRole }

// The newest comes first.
export query list(user: User, db: State) -> List<ProjectCard> {
  access.project_ids(db, user).reversed().map(id => {
    viewer = access.as_teammate(db, user, id)
    ProjectCard { id, name: viewer.project.name, role: viewer.me.role }
  })
}

// What every screen of a project needs to know.
pub data Heading { settings: Settings, my_id: Int, my_name: Text, may_manage: Bool }

export query heading(user: User, db: State, id: Text) -> Heading {
  viewer = access.as_teammate(db, user, id)
  Heading {
    settings: Settings(viewer.project),
    my_id: viewer.me.id,
    my_name: viewer.me.name,
    may_manage: viewer.may_manage(),
  }
}

fn Settings.new(saved: Project) -> Settings {
  Settings { name: saved.name, calendar: saved.calendar }
}

// Whoever starts a project is its manager. Returns its id.
export mutation create(user: User, edit db: State, edit tx: Tx, settings: Settings) -> Text {
  (some(name), some(address)) = (db.names.get(user.id), db.addresses.get(user.id))
    else fail calls.forbidden("Your account hasn't been set up.")

  manager = Teammate { id: 0, name, address, role: :manager }
  started = Project { name: settings.name, calendar: settings.calendar, team: [manager] }
  id = tx.new_id()
  db.projects.insert(id, Private(id, started))
  id
}

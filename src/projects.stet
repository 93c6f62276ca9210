// A project's life, from a draft to a promise.
import calls { Edit, Seen }
import time { Date }
import server/backend { Tx, User }
import server/private_rows { Private }
import ../share/calendar { Calendar }
import ../share/plan { Task }
import ../share/teammate { Name, TeamRole, Teammate }
import ./access
import ./names
import ./project { Project, Promise }
import ./state { State }
import ./team { Member }

pub data Settings { name: Name, calendar: Calendar }

// What every screen of a project needs to know.
pub data Heading {
  settings: Settings,
  is_promised: Bool,
  my_id: Int,
  my_name: Text,
  may_manage: Bool,
}

export query heading(user: User, db: State, id: Text) -> Heading {
  viewer = access.as_teammate(db, user, id)
  Heading {
    settings: Settings(viewer.project),
    is_promised: viewer.project.promise is not none,
    my_id: viewer.me.id,
    my_name: viewer.me.name,
    may_manage: viewer.may_manage(),
  }
}

fn Settings.new(saved: Project) -> Settings {
  Settings { name: saved.name, calendar: saved.calendar }
}

// Whoever starts a project is its manager. Returns its id.
export mutation create(user: User, edit db: State, edit tx: Tx, settings: Settings) -> Text {
  (some(name), some(address)) = (db.names.get(user.id), db.addresses.get(user.id))
    else fail calls.forbidden("Your account hasn't been set up.")

  names.check_not_blank(settings.name, field: "name")
  manager = Teammate { id: 0, name, address, role: :manager }
  started = Project { name: settings.name, calendar: settings.calendar, team: [manager] }
  id = tx.new_id()
  db.projects.insert(id, Private(id, started))
  id
}

export mutation update(user: User, edit db: State, id: Text, change: Edit<Settings>) -> Settings {
  saved = access.as_manager(db, user, id).project
  settings = change.over(Settings(saved))
  if settings.name != saved.name { names.check_not_blank(settings.name, field: "name") }
  if saved.promise is not none and settings.calendar != saved.calendar {
    fail calls.invalid(
      "The start and the days that count are part of the promise, so they can't change."
    )
  }

  db.put_project(id, saved, Project { ..saved, name: settings.name, calendar: settings.calendar })
  settings
}

// What the manager is looking at when she deletes a draft, which is all that goes with it.
pub data Contents { settings: Settings, tasks: List<Task>, members: List<Member> }

export mutation delete(user: User, edit db: State, id: Text, seen: Seen<Contents>) {
  saved = access.as_manager(db, user, id).project
  if saved.promise is not none {
    fail calls.invalid("A project that has made a promise can't be deleted.")
  }

  members = saved.team.map(person => Member(person))
  seen.check_unchanged(Contents { settings: Settings(saved), tasks: saved.tasks, members })
  db.projects.remove(id)
  for key in db.archived.all().under(id).keys() { db.archived.remove(key) }
}

// What the manager is looking at when she promises it, which is all that the promise fixes.
pub data Proposal { calendar: Calendar, launch: Date?, tasks: List<Task> }

export mutation promise(user: User, edit db: State, edit tx: Tx, id: Text, seen: Seen<Proposal>) {
  saved = access.as_manager(db, user, id).project
  if saved.promise is not none { fail calls.invalid("The promise has already been fixed.") }
  if saved.tasks.is_empty() { fail calls.invalid("Add a task before you fix the promise.") }

  launch = saved.launch()
  seen.check_unchanged(Proposal { calendar: saved.calendar, launch, tasks: saved.tasks })

  if calendar.has_passed(launch, tx.now) {
    fail calls.invalid(
      "That launch date has already passed. Change the start date or the tasks first."
    )
  }

  promised = Promise { made_at: tx.now, launch, tasks: saved.tasks }
  db.put_project(id, saved, Project { ..saved, promise: promised })
}

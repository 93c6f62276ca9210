// A project's team, which its managers choose. No reply says whether an address has an account.
import calls { Edit, Seen }
import server/backend { User }
import ../share/teammate { Name, TeamRole, Teammate }
import ./access
import ./addresses
import ./names
import ./project { Project }
import ./state { State }

pub const max_team_size = 100

pub data Details { name: Name, email: Text, role: TeamRole = :contributor }
pub data Member { key id: Int, details: Details }

pub fn Member.new(person: Teammate) -> Member {
  details = Details { name: person.name, email: person.address, role: person.role }
  Member { id: person.id, details }
}

export query list(user: User, db: State, id: Text) -> List<Member> {
  access.as_teammate(db, user, id).project.team.map(person => Member(person))
}

// Returns the new teammate's id.
export mutation add(user: User, edit db: State, id: Text, details: Details) -> Int {
  viewer = access.as_manager(db, user, id)
  var changed = viewer.project
  if changed.team.size >= max_team_size {
    fail calls.invalid("A team can have up to {max_team_size} people.")
  }

  person_id = changed.new_id()
  changed.team.push(checked(changed, person_id, details))
  db.put_project(id, viewer.project, changed)
  person_id
}

export mutation update(
  user: User,
  edit db: State,
  id: Text,
  person_id: Int,
  change: Edit<Details>,
) -> Details {
  viewer = access.as_manager(db, user, id)
  var changed = viewer.project
  at = position_of(changed, person_id)
  person = checked(changed, person_id, change.over(Member(changed.team[at]).details))
  viewer.check_keeps_own_place(person_id, person)
  changed.team[at] = person
  check_no_orphans(changed, person.name)
  db.put_project(id, viewer.project, changed)
  Member(person).details
}

export mutation remove(user: User, edit db: State, id: Text, seen: Seen<Member>) {
  viewer = access.as_manager(db, user, id)
  var changed = viewer.project
  leaver = changed.team.remove(position_of(changed, seen.value.id))
  seen.check_unchanged(Member(leaver))
  viewer.check_keeps_own_place(leaver.id, none)
  check_no_orphans(changed, leaver.name)
  db.put_project(id, viewer.project, changed)
}

fn check_no_orphans(changed: Project, name: Str) {
  if changed.tasks.first_where(task => not changed.can_own_tasks(task.owner)) is some(orphan) {
    fail calls.invalid("{name} owns “{orphan.title}”. Give their tasks to someone else first.")
  }
}

fn position_of(saved: Project, person_id: Int) -> Size {
  saved.team.find_where(person => person.id == person_id)
    else fail calls.not_found("That person is no longer on the team.")
}

// The ledger goes by names, so no two people may share one.
fn checked(saved: Project, person_id: Int, details: Details) -> Teammate {
  address = addresses.checked(details.email)
  others = saved.team.filter(person => person.id != person_id)
  if others.any(other => other.address == address) {
    fail calls.invalid("That address is already on the team.", field: "email")
  }

  if not saved.team.any(person => person.id == person_id and person.name == details.name) {
    names.check_not_blank(details.name, field: "name")
    if others.any(other => names.key(other.name) == names.key(details.name)) {
      fail calls.invalid("Someone on the team already has that name.", field: "name")
    }
  }

  Teammate { id: person_id, name: details.name, address, role: details.role }
}

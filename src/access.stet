// Who may see and do what. Queries and mutations get their rows from these functions, and don't
// test the user themselves.
import calls
import server/backend { User }
import server/private_rows { Reader }
import ../share/plan { Task }
import ../share/teammate { Teammate }
import ./entry { Charge, Entry }
import ./project { Project }
import ./state { State }

// A project, opened for someone on its team. Only `find` can make one.
pub check Viewer {
  pub readonly project_id: Text,
  pub readonly project: Project,
  pub readonly me: Teammate,
  reader: Reader,
}

pub fn find(db: State, user: User, project_id: Str) -> Viewer? {
  claim if result is some(viewer) {
    viewer.project.team.has(viewer.me) and db.addresses.get(user.id) == viewer.me.address
  }

  claim if result is some(viewer) {
    viewer.project_id == project_id and db.holds(project_id, viewer.project)
  }

  reader = private_rows.read_as(project_id)
  stored = try db.projects.get(project_id)
  saved = try stored.read(reader)
  me = try saved.teammate_at(try db.addresses.get(user.id))
  Viewer { project_id, project: saved, me, reader }
}

// A stranger is told the same whether or not the project exists.
pub fn as_teammate(db: State, user: User, project_id: Str) -> Viewer {
  find(db, user, project_id)
    else fail calls.not_found("That project doesn't exist, or you aren't on its team.")
}

pub fn project_ids(db: State, user: User) -> List<Text> {
  address = db.addresses.get(user.id) else return []
  db.projects.all_with_key(it => it.address, address).keys()
}

pub fn Viewer.entry(self, db: State, number: Int) -> Entry {
  claim result.moved == db.moved_by((@project_id, number))
  claim identical(db.saved_entry(@project_id, number), some(result))

  stored = db.ledger.get((@project_id, number)) else panic("an entry is never deleted")
  copy (stored.read(@reader) else panic("an entry belongs to the project that it's under"))
}

// The oldest comes first.
pub fn Viewer.charges(self, db: State) -> List<Charge> {
  claim result.sum(charge => charge.moved) == db.total_moved(@project_id)
  claim entry.has_true_balances(result)
  claim every charge in result {
    charge.task_id == @entry(db, charge.number).task_id
      and charge.moved == @entry(db, charge.number).moved
      and charge.takes_back == @entry(db, charge.number).change.takes_back()
  }

  keys = db.ledger_keys(@project_id)
  var found = List<Charge>(), days_late = 0
  for i, (_, number) in keys {
    invariant found.size == i
      and days_late == found.sum(it => it.moved)
      and days_late == keys[..i].sum(key => db.moved_by(key))

    written = @entry(db, number)
    Entry { task_id, moved, .. } = written
    (takes_back, can_be_rewound) = (written.change.takes_back(), written.can_be_rewound())
    if takes_back is some(taken) { found[taken - 1].is_taken_back = true }
    days_late += moved
    found.push(Charge { number, task_id, moved, days_late, takes_back, can_be_rewound })
  }

  found
}

pub fn Viewer.may_manage(self) -> Bool { @me.role is :manager }

pub fn as_manager(db: State, user: User, project_id: Str) -> Viewer {
  viewer = as_teammate(db, user, project_id)
  if not viewer.may_manage() {
    fail calls.forbidden("Only the project's manager can do that.")
  }

  viewer
}

// The forecast asks this too, so the page offers only what the server would allow.
pub fn Viewer.may_revise(self, task: Task) -> Bool { @may_manage() or task.owner == @me.id }

// Returns the task's position in the plan.
pub fn Viewer.task_to_revise(self, task_id: Int) -> Size {
  at = @project.position_of(task_id)
  if not @may_revise(@project.tasks[at]) {
    fail calls.forbidden("Only this task's owner or the project's manager can revise it.")
  }

  at
}

// A take-back changes a length, so they also have to be someone who may revise the task. The author
// goes by address, since a place on the team can be handed to someone else.
pub fn Viewer.may_take_back(self, written: Entry) -> Bool {
  @may_manage() or written.author.address == @me.address
}

pub fn Viewer.entry_to_take_back(self, db: State, number: Int) -> Entry {
  if not db.ledger.has((@project_id, number)) { fail calls.not_found("There's no such entry.") }
  written = @entry(db, number)
  if not @may_take_back(written) {
    fail calls.forbidden("Only whoever made a revision, or a manager, can take it back.")
  }

  written
}

// A manager can't give up her own place, so a project always has one.
pub fn Viewer.check_keeps_own_place(self, person_id: Int, becomes: Teammate?) {
  if person_id == @me.id and (becomes?.role != @me.role or becomes?.address != @me.address) {
    fail calls.forbidden("Only another manager can remove you, or change your role or address.")
  }
}

// How a manager adds, edits and drops tasks.
import calls { Edit, Seen }
import unicode
import server/backend { User }
import ../share/plan { Days, Task }
import ../share/teammate { Name }
import ./access
import ./project { Project }
import ./state { State }

// Each change schedules the whole plan again, and has to stay quick.
pub const max_tasks = 300

pub data TaskDetails { title: Name, owner: Int, days: Days, prerequisites: List<Int> = [] }

pub fn TaskDetails.new(task: Task) -> TaskDetails {
  Task { title, owner, days, prerequisites, .. } = task
  TaskDetails { title, owner, days, prerequisites }
}

// Returns the new task's id.
export mutation add(user: User, edit db: State, id: Text, details: TaskDetails) -> Int {
  viewer = access.as_manager(db, user, id)
  var changed = viewer.project
  if changed.tasks.size >= max_tasks {
    fail calls.invalid("A plan can have up to {max_tasks} tasks.")
  }

  task_id = changed.new_id()
  task = checked(changed, task_id, details)
  changed.tasks.push(task)
  db.put_project(id, changed)
  task_id
}

export mutation update(
  user: User,
  edit db: State,
  id: Text,
  task_id: Int,
  details: Edit<TaskDetails>,
) -> TaskDetails {
  viewer = access.as_manager(db, user, id)
  var changed = viewer.project
  at = changed.position_of(task_id)
  saved = viewer.project.tasks[at]
  task = Task {
    ..checked(changed, task_id, details.over(TaskDetails(saved))),
    is_finished: saved.is_finished,
  }

  changed.tasks[at] = task
  changed.tasks = plan.put_in_order(changed.tasks) else fail calls.invalid(
    "One of those prerequisites waits for this task, so neither could start."
  )
  db.put_project(id, changed)
  TaskDetails(task)
}

export mutation drop(user: User, edit db: State, id: Text, seen: Seen<Task>) {
  viewer = access.as_manager(db, user, id)
  var changed = viewer.project
  task = viewer.project.tasks[changed.position_of(seen.value.id)]
  seen.check_unchanged(task)

  changed.tasks = plan.without(changed.tasks, task)
  db.put_project(id, changed)
}

// The ledger goes by titles, so no two tasks may share one.
fn checked(saved: Project, task_id: Int, details: TaskDetails) -> Task {
  TaskDetails { title, owner, days, prerequisites } = details
  others = saved.tasks.filter(task => task.id != task_id)
  if others.any(other => unicode.name_key(other.title) == unicode.name_key(title)) {
    fail calls.invalid("Another task already has that name.", field: "title")
  }

  if not saved.can_own_tasks(owner) {
    fail calls.invalid("Choose a manager or a contributor who is on the team.", field: "owner")
  }

  if not prerequisites.all(wanted => others.any(other => other.id == wanted)) {
    fail calls.invalid("A task can only wait for other tasks that are still in the plan.")
  }

  Task { id: task_id, title, owner, days, prerequisites: plan.tidy(prerequisites) }
}

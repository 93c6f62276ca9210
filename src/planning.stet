// How a manager adds, edits and drops tasks. Once there's a promise, whatever can move the launch
// takes a reason.
import calls { Edit, Seen }
import server/backend { Tx, User }
import ../share/calendar { StartDate }
import ../share/change { Addition, Change }
import ../share/plan { Days, Task, max_tasks }
import ../share/schedule
import ../share/teammate { Name }
import ../share/wording
import ./access
import ./causes
import ./entry { Reason }
import ./names
import ./project { Project }
import ./recording { Cause }
import ./state { State }

pub data TaskDetails {
  title: Name,
  owner: Int,
  days: Days,
  prerequisites: List<Int> = [],
  not_before: StartDate? = none,
}

pub fn TaskDetails.new(task: Task) -> TaskDetails {
  Task { title, owner, days, prerequisites, not_before, .. } = task
  TaskDetails { title, owner, days, prerequisites, not_before }
}

// The tasks in `holds_up` are made to wait for the new one. Returns its id.
export mutation add(
  user: User,
  edit db: State,
  edit tx: Tx,
  id: Text,
  details: TaskDetails,
  reason: Reason? = none,
  holds_up: List<Int> = [],
) -> Int {
  viewer = access.as_manager(db, user, id)
  if viewer.project.tasks.size >= max_tasks {
    fail calls.invalid("A plan can have up to {max_tasks} tasks.")
  }

  (changed, cause) = with_task(viewer.project, details, plan.tidy(holds_up), reason)
  _ = recording.record(edit db, tx, viewer, changed, cause)
  cause.task.id
}

// Returns the project with the new task in it, and what the ledger should say of that.
fn with_task(
  saved: Project,
  details: TaskDetails,
  holds_up: [Int],
  reason: Reason?,
) -> (Project, Cause) {
  require saved.tasks.size < max_tasks
  claim if succeeds {
    identical(result.0, Project { ..saved, tasks: result.0.tasks, last_id: saved.last_id + 1 })
  }

  // The rules' proofs need to know which kind of entry it makes.
  claim if succeeds {
    result.1.change.takes_back() is none
      and result.1.change.addition() is some(told)
      and told.days == result.1.task.days
      and told.not_before == result.1.task.not_before
  }

  // In a draft too, where no entry is judged.
  claim if succeeds {
    plan.adds_only(saved.tasks, result.0.tasks, result.1.task, holds_up)
  }

  claim if succeeds and saved.is_sound() {
    result.0.is_sound()
      and causes.explains(result.1.change, result.1.task, saved.tasks, result.0.tasks)
  }

  claim if succeeds and saved.is_sound() and saved.promise is not none {
    0 <= result.0.length() - saved.length() <= most_days(saved, result.1.task)
  }

  var changed = copy saved
  task_id = changed.new_id()
  task = checked(saved, task_id, details)
  if not holds_up.all(wanted => saved.tasks.any(other => other.id == wanted)) {
    fail calls.invalid("A task can only hold up other tasks that are still in the plan.")
  }

  for other in saved.tasks {
    if holds_up.has(other.id) { saved.check_not_finished(other) }
  }

  changed.tasks = plan.with_added(saved.tasks, task, holds_up)
    else fail calls.invalid("It would wait for a task that it holds up, so neither could start.")
  if saved.promise is not none { check_cost(saved, changed.tasks, task) }
  change = addition(changed.tasks, task)
  proof if saved.is_sound() {
    schedule.adding_wins_nothing(saved.tasks, changed.tasks, saved.calendar, task, holds_up)
    causes.adding_is_explained(change, saved.tasks, changed.tasks, task, holds_up)
  }

  (changed, Cause { task, change, reason })
}

// The furthest that adding or dropping this task may move the launch.
fn most_days(saved: Project, task: Task) -> Int {
  task.days + schedule.wait_days(saved.tasks, saved.calendar, task)
}

// Any days beyond its own length and wait would come from putting old tasks one after another, and
// the new one mustn't be blamed for that.
fn check_cost(saved: Project, tasks: [Task], added: Task) {
  claim succeeds
    == (schedule.length(tasks, saved.calendar) <= saved.length() + most_days(saved, added))

  // So a task that's only put at the end of the list is never refused.
  claim if tasks == saved.tasks + [added] { succeeds }

  proof if tasks == saved.tasks + [added] {
    schedule.adding_costs_at_most_its_days(saved.tasks, tasks, saved.calendar, added)
  }

  moved = schedule.length(tasks, saved.calendar) - saved.length()
  if moved > most_days(saved, added) {
    cost = wording.project_days(moved, saved.calendar.workweek)
    takes = if added.not_before is none { "takes" } else { "takes and waits for its date" }
    fail calls.invalid(
      "That would cost the launch {cost}, which is more than this task {takes}, since it reorders old work. Change the prerequisites of the tasks that it holds up first."
    )
  }
}

fn addition(tasks: [Task], added: Task) -> Change {
  claim causes.describes_adding(result, tasks, added)

  held_up = tasks.filter(task => task.waits_for(added)).map(task => Text(task.title))
  Addition { days: added.days, held_up, not_before: added.not_before }.as_change()
}

export mutation update(
  user: User,
  edit db: State,
  edit tx: Tx,
  id: Text,
  task_id: Int,
  details: Edit<TaskDetails>,
  reason: Reason? = none,
) -> TaskDetails {
  viewer = access.as_manager(db, user, id)
  at = viewer.project.position_of(task_id)
  saved = viewer.project.tasks[at]
  var task = checked(viewer.project, task_id, details.over(TaskDetails(saved)))
  task.is_finished = saved.is_finished

  is_only_relabeled = task == Task { ..saved, title: task.title, owner: task.owner }
  if not is_only_relabeled { viewer.project.check_not_finished(saved) }
  if viewer.project.promise is not none { check_one_cause(saved, task) }

  if task.prerequisites != saved.prerequisites {
    (changed, change) = relinked(viewer.project, at, task)
    _ = recording.record(edit db, tx, viewer, changed, Cause { task, change, reason })
  } else if task.not_before != saved.not_before {
    (changed, change) = redated(viewer.project, at, task)
    _ = recording.record(edit db, tx, viewer, changed, Cause { task, change, reason })
  } else {
    var changed = copy viewer.project
    changed.tasks[at] = task

    // A promised task has kept its length too, so the launch stays put.
    proof schedule.moves_no_further_than_its_cause(
      viewer.project.tasks, changed.tasks, viewer.project.calendar, at,
    )
    db.put_project(id, viewer.project, changed)
  }

  TaskDetails(task)
}

// An entry has one cause, so a length, a date and prerequisites can't change together.
fn check_one_cause(was: Task, now: Task) {
  if now.days != was.days {
    fail calls.invalid(
      "The plan has been promised, so a new length has to be recorded as a revision."
    )
  }

  if now.not_before != was.not_before and now.prerequisites != was.prerequisites {
    fail calls.invalid(
      "A new date and new prerequisites each get their own entry, so save them one at a time."
    )
  }
}

// Replaces the task at `at` with a version that has another date.
fn redated(saved: Project, at: Size, task: Task) -> (Project, Change) {
  proved require saved.tasks.get(at) is some(was)
    and was.id == task.id
    and was.prerequisites == task.prerequisites
    and was.not_before != task.not_before
  proved require saved.can_own_tasks(task.owner)
  claim identical(result.0, Project { ..saved, tasks: result.0.tasks })
  claim if saved.is_sound() { result.0.is_sound() }
  claim if saved.is_sound() and task.days == saved.tasks[at].days {
    causes.explains(result.1, task, saved.tasks, result.0.tasks)
  }

  var changed = copy saved
  changed.tasks[at] = task
  (changed, :redated(saved.tasks[at].not_before, task.not_before))
}

// Replaces the task at `at` with a version that has other prerequisites, and says how they differ.
fn relinked(saved: Project, at: Size, task: Task) -> (Project, Change) {
  proved require saved.tasks.get(at) is some(was)
    and was.id == task.id
    and was.prerequisites != task.prerequisites
  proved require saved.can_own_tasks(task.owner)
  claim if succeeds {
    identical(result.0, Project { ..saved, tasks: result.0.tasks })
  }

  claim if succeeds and saved.is_sound() { result.0.is_sound() }
  claim if succeeds
      and saved.is_sound()
      and task.days == saved.tasks[at].days
      and task.not_before == saved.tasks[at].not_before {
    causes.explains(result.1, task, saved.tasks, result.0.tasks)
  }

  var changed = copy saved
  changed.tasks[at] = task
  changed.tasks = plan.put_in_order(changed.tasks) else fail calls.invalid(circle_refusal)
  change = relinking(changed.tasks, saved.tasks[at], task)
  (changed, change)
}

const circle_refusal = "One of those prerequisites waits for this task, so neither could start."

fn relinking(tasks: [Task], was: Task, now: Task) -> Change {
  claim causes.describes_relinking(result, tasks, was, now)

  added = tasks.filter(other => now.waits_for(other) and not was.waits_for(other))
  removed = tasks.filter(other => was.waits_for(other) and not now.waits_for(other))
  :relinked(added.map(task => Text(task.title)), removed.map(task => Text(task.title)))
}

export mutation drop(
  user: User,
  edit db: State,
  edit tx: Tx,
  id: Text,
  seen: Seen<Task>,
  reason: Reason? = none,
) {
  viewer = access.as_manager(db, user, id)
  saved = viewer.project
  at = saved.position_of(seen.value.id)
  task = saved.tasks[at]
  seen.check_unchanged(task)
  saved.check_not_finished(task)
  if saved.promise is not none and saved.tasks.size == 1 {
    fail calls.invalid("That's the only task, and without it there would be no launch to forecast.")
  }

  changed = without_task(saved, at)
  _ = recording.record(edit db, tx, viewer, changed, Cause {
    task,
    change: :dropped(task.days),
    reason,
  })
}

fn without_task(saved: Project, at: Size) -> Project {
  require at < saved.tasks.size

  spec task = saved.tasks[at]
  claim identical(result, Project { ..saved, tasks: result.tasks })
  claim if saved.is_sound() {
    result.is_sound() and causes.explains(:dropped(task.days), task, saved.tasks, result.tasks)
  }

  claim if saved.is_sound() {
    0 <= saved.length() - result.length() <= most_days(saved, task)
  }

  tasks = plan.without(saved.tasks, saved.tasks[at])
  proof if saved.is_sound() {
    causes.dropping_is_explained(saved.tasks, tasks, at)
    schedule.dropping_wins_at_most_its_days(saved.tasks, tasks, saved.calendar, at)
  }

  Project { ..saved, tasks }
}

// The ledger goes by titles, so no two tasks may share one.
fn checked(saved: Project, task_id: Int, details: TaskDetails) -> Task {
  claim if succeeds { result.id == task_id and saved.can_own_tasks(result.owner) }

  TaskDetails { title, owner, days, not_before, .. } = details
  prerequisites = plan.tidy(details.prerequisites)
  others = saved.tasks.filter(task => task.id != task_id)
  if not saved.tasks.any(task => task.id == task_id and task.title == title) {
    names.check_not_blank(title, field: "title")
    if others.any(other => names.key(other.title) == names.key(title)) {
      fail calls.invalid("Another task already has that name.", field: "title")
    }
  }

  if not saved.can_own_tasks(owner) {
    fail calls.invalid("Choose a manager or a contributor who is on the team.", field: "owner")
  }

  if not prerequisites.all(wanted => others.any(other => other.id == wanted)) {
    fail calls.invalid("A task can only wait for other tasks that are still in the plan.")
  }

  Task { id: task_id, title, owner, days, prerequisites, not_before }
}

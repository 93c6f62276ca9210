// What an owner reports about a task: how long it will take, and whether it's finished.
import calls { Seen }
import server/backend { Tx, User }
import ../share/plan { Days }
import ../share/schedule
import ./access
import ./entry { Reason }
import ./ledger { Cause }
import ./state { State }
import ./causes

// A revision depends on its own task's length alone, so other people's reports never get it
// refused.
pub data Estimate { task_id: Int, days: Days }

// Returns how many days the ledger charged the task, which is negative for a recovery.
export mutation revise(
  user: User,
  edit db: State,
  edit tx: Tx,
  id: Text,
  seen: Seen<Estimate>,
  days: Days,
  reason: Reason? = none,
) -> Int {
  claim if succeeds {
    min(0, days - seen.value.days) <= result <= max(0, days - seen.value.days)
  }

  viewer = access.as_teammate(db, user, id)
  at = viewer.task_to_revise(seen.value.task_id)
  task = viewer.project.tasks[at]
  seen.check_unchanged(Estimate { task_id: task.id, days: task.days })
  if days == task.days {
    fail calls.invalid("That's its length already.", field: "days")
  }

  var changed = copy viewer.project
  changed.tasks[at].days = days
  proof schedule.moves_no_further_than_its_cause(viewer.project.tasks, changed.tasks, at)
  proof causes.revising_is_explained(viewer.project.tasks, changed.tasks, at)
  ledger.record(edit db, tx, viewer, changed, Cause {
    task,
    change: :revised(task.days, days),
    reason,
  })
}

// This doesn't move the schedule. It only stops the task from being shown as overdue.
export mutation set_finished(
  user: User,
  edit db: State,
  id: Text,
  task_id: Int,
  is_finished: Bool,
) {
  viewer = access.as_teammate(db, user, id)
  at = viewer.task_to_revise(task_id)
  var changed = copy viewer.project
  changed.tasks[at].is_finished = is_finished
  proof schedule.moves_no_further_than_its_cause(viewer.project.tasks, changed.tasks, at)
  db.put_project(id, viewer.project, changed)
}

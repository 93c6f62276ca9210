// What an owner reports about a task: how long it will take, and whether it's finished.
import calls { Seen }
import server/backend { Tx, User }
import ../share/plan { Days }
import ../share/schedule
import ./access
import ./causes
import ./entry { Reason }
import ./ledger { Cause }
import ./project { Project }
import ./state { State }

// A revision depends on its own task's length alone, so other people's reports never get it
// refused.
pub data Estimate { task_id: Int, days: Days }

// Returns how many days the ledger charged the task, which is negative for a recovery.
export mutation revise(
  user: User,
  edit db: State,
  edit tx: Tx,
  id: Text,
  seen: Seen<Estimate>,
  days: Days,
  reason: Reason? = none,
) -> Int {
  claim if succeeds {
    min(0, days - seen.value.days) <= result <= max(0, days - seen.value.days)
  }

  claim if succeeds { result == db.total_moved(id) - (old db).total_moved(id) }

  // The rules' proofs go by a mutation's claims if it has any, so they need these too.
  claim if succeeds and (old db).adds_up() { db.adds_up() }
  claim if succeeds and (old db).is_balanced() { db.is_balanced() }

  viewer = access.as_teammate(db, user, id)
  at = viewer.task_to_revise(seen.value.task_id)
  task = viewer.project.tasks[at]
  seen.check_unchanged(Estimate { task_id: task.id, days: task.days })
  viewer.project.check_not_finished(task)
  if days == task.days {
    fail calls.invalid("That's its length already.", field: "days")
  }

  changed = with_length(viewer.project, at, days)
  ledger.record(edit db, tx, viewer, changed, Cause {
    task,
    change: :revised(task.days, days),
    reason,
  })
}

fn with_length(saved: Project, at: Size, days: Days) -> Project {
  require at < saved.tasks.size and days != saved.tasks[at].days

  spec task = saved.tasks[at]
  spec growth = days - task.days
  claim identical(result, Project { ..saved, tasks: result.tasks })
  claim min(0, growth) <= result.length() - saved.length() <= max(0, growth)
  claim if saved.is_sound() {
    result.is_sound()
      and causes.explains(:revised(task.days, days), task, saved.tasks, result.tasks)
  }

  var changed = copy saved
  changed.tasks[at].days = days
  proof schedule.moves_no_further_than_its_cause(saved.tasks, changed.tasks, saved.calendar, at)
  proof causes.revising_is_explained(saved.tasks, changed.tasks, at)
  changed
}

// This doesn't move the schedule.
export mutation set_finished(
  user: User,
  edit db: State,
  id: Text,
  task_id: Int,
  is_finished: Bool,
) {
  viewer = access.as_teammate(db, user, id)
  at = viewer.task_to_revise(task_id)
  var changed = copy viewer.project
  changed.tasks[at].is_finished = is_finished
  proof schedule.moves_no_further_than_its_cause(
    viewer.project.tasks, changed.tasks, viewer.project.calendar, at,
  )
  db.put_project(id, viewer.project, changed)
}

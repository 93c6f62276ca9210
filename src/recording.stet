// Writing the ledger. Every change that can move the launch is saved here.
import calls
import server/backend { Tx }
import ../share/change { Change }
import ../share/plan { Task }
import ../share/schedule
import ../share/wording
import ./access { Viewer }
import ./causes
import ./entry { Entry, Reason }
import ./project { Project }
import ./rewinding
import ./state { State }

// What was done to which task, and why.
pub data Cause { task: Task, change: Change, reason: Reason? }

// Saves a change to the schedule, with its entry if there's a promise, and returns how far it moved
// the launch. That's measured inside the transaction, from the plan as it's saved and not as anyone
// saw it, so of two reports that arrive together the second is charged only what it adds.
pub fn record(edit db: State, tx: Tx, viewer: Viewer, changed: Project, cause: Cause) -> Int {
  proved require db.holds(viewer.project_id, viewer.project)
  proved require identical(changed.promise, viewer.project.promise)
    and identical(changed.calendar, viewer.project.calendar)
  proved require if viewer.project.is_sound() { changed.is_sound() }
  proved require if viewer.project.is_sound() and changed.promise is not none {
    causes.explains(cause.change, cause.task, viewer.project.tasks, changed.tasks)
  }

  id = viewer.project_id
  if changed.promise is none {
    db.put_project(id, viewer.project, changed)
    return 0
  }

  if schedule.moved_finished_task(viewer.project.tasks, changed.tasks, changed.calendar)
      is some(finished) {
    fail calls.invalid(wording.would_move_finished(finished.title))
  }

  moved = changed.length() - viewer.project.length()
  balanced = Project { ..changed, days_late: viewer.project.days_late + moved }
  written = Entry {
    at: tx.now,
    author: viewer.me,
    task_id: cause.task.id,
    title: cause.task.title,
    owner: changed.owner_of(cause.task).name,
    change: cause.change,
    reason: cause.reason
      else fail calls.invalid("This goes in the ledger, so say why.", field: "reason"),
    moved,
    replaced: rewinding.replaced_by(cause.change, viewer.project.tasks, changed.tasks),
  }

  proof causes.explained_entry_is_true(written, cause.task, viewer.project, balanced)
  db.add_entry(id, db.ledger.count_under(id) + 1, written)
  db.put_project(id, viewer.project, balanced)
  moved
}

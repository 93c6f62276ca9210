// Taking back a mistyped revision. The revision stays in the ledger, and this adds an entry too.
import calls
import server/backend { Tx, User }
import ./access { Viewer }
import ./entry { Reason }
import ./ledger { EntryNumber }
import ./recording { Cause }
import ./revisions
import ./state { State }

// Returns how far it moved the launch. That's the opposite of what the revision was charged, unless
// other tasks have changed since.
export mutation take_back(
  user: User,
  edit db: State,
  edit tx: Tx,
  id: Text,
  number: EntryNumber,
  reason: Reason? = none,
) -> Int {
  viewer = access.as_teammate(db, user, id)
  revision = viewer.entry_to_take_back(db, number)
  :revised(days, _) = revision.change else fail calls.invalid("Only a revision can be taken back.")
  if tx.now >= revision.take_back_deadline() {
    fail calls.invalid("A revision can only be taken back for 24 hours after it was saved.")
  }

  check_is_latest(db, viewer, number, revision.task_id)
  at = viewer.task_to_revise(revision.task_id)
  task = viewer.project.tasks[at]
  viewer.project.check_not_finished(task)
  if task.days == days {
    panic("a task keeps the length that its latest entry gave it")
  }

  changed = revisions.with_length(viewer.project, at, days, finishes: false)
  recording.record(edit db, tx, viewer, changed, Cause {
    task,
    change: :took_back(number, task.days, days),
    reason,
  })
}

fn check_is_latest(db: State, viewer: Viewer, number: Int, task_id: Int) {
  claim if succeeds {
    every n in number + 1..=db.ledger.count_under(viewer.project_id) {
      db.saved_entry(viewer.project_id, n) is some(saved)
        and saved.task_id != task_id
        and saved.change.takes_back() != number
    }
  }

  for later_number in number + 1..=db.ledger.count_under(viewer.project_id) {
    later = viewer.entry(db, later_number)
    if later.change.takes_back() == number {
      fail calls.invalid("That revision has already been taken back.")
    }

    if later.task_id == task_id {
      fail calls.invalid("Only a task's latest entry can be taken back, and it has a newer one.")
    }
  }
}

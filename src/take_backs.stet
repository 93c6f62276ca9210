// Taking back a mistyped revision. The revision stays in the ledger, and this adds an entry too.
import calls
import server/backend { Tx, User }
import ../share/plan { Days }
import ./access { Viewer }
import ./entry { Entry, Reason }
import ./excerpt { EntryNumber }
import ./recording { Cause }
import ./revisions
import ./state { State }

// Returns how far it moved the launch. That's the opposite of what the revision was charged, unless
// other tasks have changed since.
export mutation take_back(
  user: User,
  edit db: State,
  edit tx: Tx,
  id: Text,
  number: EntryNumber,
  reason: Reason? = none,
) -> Int {
  viewer = access.as_teammate(db, user, id)
  (revision, days) = revision_to_take_back(db, viewer, number)
  if tx.now >= revision.take_back_deadline() {
    fail calls.invalid("A revision can only be taken back for 24 hours after it was saved.")
  }

  check_is_latest(db, viewer, number, revision.task_id)
  at = task_to_restore(viewer, revision)
  task = viewer.project.tasks[at]
  if task.days == days {
    panic("a task keeps the length that its latest entry gave it")
  }

  changed = revisions.with_length(viewer.project, at, days, finishes: false)
  recording.record(edit db, tx, viewer, changed, Cause {
    task,
    change: :took_back(number, task.days, days),
    reason,
  })
}

// Until when a task's history offers to take back its latest entry, which has this number. It goes
// by the same checks as `take_back`, and leaves the time to the page.
pub fn offered_until(db: State, viewer: Viewer, number: Int) -> Moment? {
  (revision, _) = revision_to_take_back(db, viewer, number) catch _ { return none }
  _ = task_to_restore(viewer, revision) catch _ { return none }
  revision.take_back_deadline()
}

// Returns the entry, and the length that its task had before it.
fn revision_to_take_back(db: State, viewer: Viewer, number: Int) -> (Entry, Days) {
  revision = viewer.entry_to_take_back(db, number)
  :revised(days, _) = revision.change else fail calls.invalid("Only a revision can be taken back.")
  (revision, days)
}

// Returns the task's position in the plan.
fn task_to_restore(viewer: Viewer, revision: Entry) -> Size {
  at = viewer.task_to_revise(revision.task_id)
  viewer.project.check_not_finished(viewer.project.tasks[at])
  at
}

fn check_is_latest(db: State, viewer: Viewer, number: Int, task_id: Int) {
  claim if succeeds {
    every n in number + 1..=db.ledger.count_under(viewer.project_id) {
      db.saved_entry(viewer.project_id, n) is some(saved)
        and saved.task_id != task_id
        and saved.change.takes_back() != number
    }
  }

  for later_number in number + 1..=db.ledger.count_under(viewer.project_id) {
    later = viewer.entry(db, later_number)
    if later.change.takes_back() == number {
      fail calls.invalid("That revision has already been taken back.")
    }

    if later.task_id == task_id {
      fail calls.invalid("Only a task's latest entry can be taken back, and it has a newer one.")
    }
  }
}

// Writing and reading the ledger.
import calls
import time { Date }
import server/backend { Tx, User }
import ../share/calendar { Calendar }
import ../share/change { Change }
import ../share/plan { Task }
import ../share/schedule
import ./access { Viewer }
import ./causes
import ./entry { Entry, Reason }
import ./forecast { Forecast }
import ./project { Project }
import ./state { State }

// What was done to which task, and why.
pub data Cause { task: Task, change: Change, reason: Reason? }

// Saves a change to the schedule, with its entry if there's a promise, and returns how far it moved
// the launch. That's measured inside the transaction, from the plan as it's saved and not as anyone
// saw it, so of two reports that arrive together the second is charged only what it adds.
pub fn record(edit db: State, tx: Tx, viewer: Viewer, changed: Project, cause: Cause) -> Int {
  proved require db.holds(viewer.project_id, viewer.project)
  proved require identical(changed.promise, viewer.project.promise)
    and identical(changed.calendar, viewer.project.calendar)
  proved require if viewer.project.is_sound() { changed.is_sound() }
  proved require if viewer.project.is_sound() and changed.promise is not none {
    causes.explains(cause.change, cause.task, viewer.project.tasks, changed.tasks)
  }

  id = viewer.project_id
  if changed.promise is none {
    db.put_project(id, viewer.project, changed)
    return 0
  }

  moved = schedule.length(changed.tasks) - schedule.length(viewer.project.tasks)
  balanced = Project { ..changed, days_late: viewer.project.days_late + moved }
  written = Entry {
    at: tx.now,
    author: viewer.me,
    task_id: cause.task.id,
    title: cause.task.title,
    owner: changed.owner_of(cause.task).name,
    change: cause.change,
    reason: cause.reason
      else fail calls.invalid("This goes in the ledger, so say why.", field: "reason"),
    moved,
  }

  proof causes.explained_entry_is_true(written, cause.task, viewer.project, balanced)
  db.add_entry(id, db.ledger.count_under(id) + 1, written)
  db.put_project(id, viewer.project, balanced)
  moved
}

// An entry as it's shown, with where the launch stood after it.
pub data Line {
  key number: Int,
  at: Moment,
  author: Text,
  author_email: Text,
  task_id: Int,
  title: Text,
  owner: Text,
  change: Change,
  reason: Text,
  moved: Int,
  days_late: Int,
  launch: Date,
}

// A ledger has no limit, so a reply ends once it has this much. That's thousands of ordinary lines.
const reply_bytes = 2_000_000

// About how much of a reply it takes.
fn Line.bytes(self) -> Int {
  numbers_and_labels = 200
  numbers_and_labels
    + @author.size
    + @author_email.size
    + @title.size
    + @owner.size
    + @change.describe().size
    + @reason.size
}

// There was still room for its oldest line.
spec fn fits_a_reply(shown: [Line]) -> Bool {
  shown.is_empty() or shown[1..].sum(line => line.bytes()) < reply_bytes
}

// Gives one task's lines, or else all of them. The oldest comes first.
export query lines(user: User, db: State, id: Text, task_id: Int? = none) -> List<Line> {
  claim if succeeds { fits_a_reply(result) }

  // The whole ledger ends where the forecast stands.
  claim if succeeds
      and db.is_valid()
      and task_id is none
      and forecast.get(user, db, id) returns shown {
    has_running_balance(result) and ends_at(result, shown)
  }

  var found = read_lines(db, access.as_teammate(db, user, id))
  found.retain(line => task_id is none or line.task_id == task_id)
  found
}

pub spec fn has_running_balance(shown: [Line]) -> Bool {
  every i, line in shown { line.days_late == shown[..i + 1].sum(it => it.moved) }
}

pub spec fn ends_at(history: [Line], shown: Forecast) -> Bool {
  last = history.last() else return shown.days_late == 0
  last.days_late == shown.days_late and (shown.launch is none or shown.launch == last.launch)
}

pub fn read_lines(db: State, viewer: Viewer) -> List<Line> {
  proved require db.holds(viewer.project_id, viewer.project)
  claim has_running_balance(result)
  claim if db.is_valid() { result.sum(line => line.moved) == viewer.project.days_late }
  claim if db.is_valid() and result.last() is some(last) {
    last.days_late == viewer.project.days_late and last.launch == viewer.project.launch()
  }

  promised = viewer.project.promise?.launch else return []
  with_balances(viewer.entries(db), viewer.project.calendar, promised)
}

fn with_balances(entries: [Entry], calendar: Calendar, promised: Date) -> List<Line> {
  claim result.size == entries.size
  claim every i, line in result {
    line.task_id == entries[i].task_id and line.moved == entries[i].moved
  }

  claim result.sum(line => line.moved) == entries.sum(saved => saved.moved)
  claim has_running_balance(result)
  claim every line in result {
    line.launch == calendar.date_of(calendar.day_of(promised) + line.days_late)
  }

  var found = List<Line>(), days_late = 0
  for i, saved in entries {
    invariant found.size == i
      and days_late == found.sum(it => it.moved)
      and days_late == entries[..i].sum(it => it.moved)

    Entry { at, author, task_id, title, owner, change, reason, moved } = saved
    days_late += moved
    found.push(Line {
      number: i + 1,
      at,
      author: author.name,
      author_email: author.address,
      task_id,
      title,
      owner,
      change,
      reason,
      moved,
      days_late,
      launch: calendar.date_of(calendar.day_of(promised) + days_late),
    })
  }

  found
}

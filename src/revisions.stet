// What an owner reports about a task: how long it will take or when it will end, and whether it's
// finished.
import calls { Seen }
import time { Date }
import server/backend { Tx, User }
import ../share/calendar
import ../share/plan { Days, Task }
import ../share/schedule
import ../share/wording
import ./access { Viewer }
import ./causes
import ./entry { Reason }
import ./project { Project }
import ./recording { Cause }
import ./state { State }

// A revision is only out of date if its own task's length has changed, so owners can report at
// once.
pub data Estimate { task_id: Int, days: Days }

// Returns how many days the ledger charged the task, which is negative for a recovery.
export mutation revise(
  user: User,
  edit db: State,
  edit tx: Tx,
  id: Text,
  seen: Seen<Estimate>,
  days: Days,
  reason: Reason? = none,
) -> Int {
  claim if succeeds {
    min(0, days - seen.value.days) <= result <= max(0, days - seen.value.days)
  }

  claim if succeeds { result == db.total_moved(id) - (old db).total_moved(id) }

  // The rules' proofs go by a mutation's claims if it has any, so they need these too.
  claim if succeeds and (old db).adds_up() { db.adds_up() }
  claim if succeeds and (old db).is_balanced() { db.is_balanced() }

  viewer = access.as_teammate(db, user, id)
  at = seen_task(viewer, seen)
  check_new_length(viewer.project, at, days, tx.now, field: "days")
  record_length(edit db, tx, viewer, at, days, reason)
}

// The same, with the length that makes the task end on this day.
export mutation revise_by_date(
  user: User,
  edit db: State,
  edit tx: Tx,
  id: Text,
  seen: Seen<Estimate>,
  last_day: Date,
  reason: Reason? = none,
) -> Int {
  viewer = access.as_teammate(db, user, id)
  at = seen_task(viewer, seen)
  if viewer.project.promise is not none { check_start_is_known(viewer.project, at, tx.now) }
  days = length_ending_on(viewer.project, at, last_day)
  check_new_length(viewer.project, at, days, tx.now, field: "last_day")
  record_length(edit db, tx, viewer, at, days, reason)
}

// If this changes the task's length, that's a revision too. Returns the days that it was charged.
export mutation finish(
  user: User,
  edit db: State,
  edit tx: Tx,
  id: Text,
  seen: Seen<Estimate>,
  last_day: Date,
  reason: Reason? = none,
) -> Int {
  viewer = access.as_teammate(db, user, id)
  at = seen_task(viewer, seen)
  check_can_finish(viewer.project, at, last_day, tx.now)
  days = length_ending_on(viewer.project, at, last_day)
  if days != viewer.project.tasks[at].days {
    return record_length(edit db, tx, viewer, at, days, reason, finishes: true)
  }

  db.put_project(id, viewer.project, with_mark(viewer.project, at, is_finished: true))
  0
}

export mutation reopen(user: User, edit db: State, id: Text, task_id: Int) {
  viewer = access.as_teammate(db, user, id)
  changed = with_mark(viewer.project, viewer.task_to_revise(task_id), is_finished: false)
  db.put_project(id, viewer.project, changed)
}

// Returns the task's position in the plan.
fn seen_task(viewer: Viewer, seen: Seen<Estimate>) -> Size {
  at = viewer.task_to_revise(seen.value.task_id)
  task = viewer.project.tasks[at]
  seen.check_unchanged(Estimate { task_id: task.id, days: task.days })
  viewer.project.check_not_finished(task)
  at
}

// While earlier work is overdue, its delay would be counted into this task's length and charged
// here.
fn check_start_is_known(saved: Project, at: Size, now: Moment) {
  earlier = plan.all_waited_for(saved.tasks, saved.tasks[at])
  ends = schedule.end_days(saved.tasks, saved.calendar)
  for i, task in saved.tasks {
    last_day = saved.calendar.end_date(ends[i])
    if earlier.has(task.id) and not task.is_finished and calendar.has_passed(last_day, now) {
      fail calls.invalid(
        "This waits for “{task.title}”, which should have ended on {wording.date(last_day)}. That has to be finished or revised first."
      )
    }
  }
}

fn check_can_finish(saved: Project, at: Size, last_day: Date, now: Moment) {
  task = saved.tasks[at]
  if saved.tasks.first_where(other => task.waits_for(other) and not other.is_finished)
      is some(open) {
    fail calls.invalid("This waits for “{open.title}”, which has to be finished first.")
  }

  if calendar.is_in_future(last_day, now) {
    fail calls.invalid("That day is still to come.", field: "last_day")
  }
}

fn length_ending_on(saved: Project, at: Size, last_day: Date) -> Days {
  days = schedule.days_to_end_on(saved.tasks, saved.calendar, at, last_day)
  if days < 1 {
    fail calls.invalid("That's before its first day.", field: "last_day")
  }

  Days.of(days)
    else fail calls.invalid("That would make it longer than 999 days.", field: "last_day")
}

// Only finishing a task can claim that it's already over.
fn check_new_length(saved: Project, at: Size, days: Days, now: Moment, field: Str) {
  growth = days - saved.tasks[at].days
  if growth == 0 {
    fail calls.invalid("That's its length already.", field: field)
  }

  if growth > 0 or saved.promise is none { return }

  last_day = saved.calendar.end_date(schedule.end_days(saved.tasks, saved.calendar)[at] + growth)
  if calendar.has_passed(last_day, now) {
    fail calls.invalid(
      "That would end it on {wording.date(last_day)}, which has passed. If it's done, mark it finished instead.",
      field: field,
    )
  }
}

fn record_length(
  edit db: State,
  tx: Tx,
  viewer: Viewer,
  at: Size,
  days: Days,
  reason: Reason?,
  finishes: Bool = false,
) -> Int {
  proved require db.holds(viewer.project_id, viewer.project)
  proved require viewer.project.tasks.get(at) is some(was) and was.days != days

  task = viewer.project.tasks[at]
  changed = with_length(viewer.project, at, days, finishes)
  recording.record(edit db, tx, viewer, changed, Cause {
    task,
    change: :revised(task.days, days),
    reason,
  })
}

pub fn with_length(saved: Project, at: Size, days: Days, finishes: Bool) -> Project {
  require at < saved.tasks.size and days != saved.tasks[at].days

  spec task = saved.tasks[at]
  spec growth = days - task.days
  claim identical(result, Project { ..saved, tasks: result.tasks })
  claim min(0, growth) <= result.length() - saved.length() <= max(0, growth)
  claim if saved.is_sound() {
    result.is_sound()
      and causes.explains(:revised(task.days, days), task, saved.tasks, result.tasks)
  }

  var changed = copy saved
  changed.tasks[at].days = days
  if finishes { changed.tasks[at].is_finished = true }
  proof schedule.moves_no_further_than_its_cause(saved.tasks, changed.tasks, saved.calendar, at)
  proof causes.revising_is_explained(saved.tasks, changed.tasks, at)
  changed
}

fn with_mark(saved: Project, at: Size, is_finished: Bool) -> Project {
  require at < saved.tasks.size
  claim identical(result, Project { ..saved, tasks: result.tasks })
  claim result.tasks == saved.tasks.with_item_at(at, Task { ..saved.tasks[at], is_finished })
  claim result.length() == saved.length()
  claim schedule.keeps_finished_dates(saved.tasks, result.tasks, saved.calendar)
  claim if saved.is_sound() { result.is_sound() }

  var changed = copy saved
  changed.tasks[at].is_finished = is_finished
  proof schedule.moves_no_further_than_its_cause(saved.tasks, changed.tasks, saved.calendar, at)
  changed
}

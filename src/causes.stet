// Whether an entry tells the truth, going by nothing but the plan as it was and as it is now. The
// rules use this, so it calls none of the code that makes a change or describes one.
part proofs/causes

import ../share/calendar { StartDate }
import ../share/change { Change }
import ../share/plan { Task, is_ordered }
import ../share/schedule
import ./entry { Entry }
import ./project { Project }

pub fn is_true_entry(written: Entry, was: Project, now: Project) -> Bool {
  is_whole_change(written.change, written.task_id, was.tasks, now.tasks)
    and latest(written.task_id, was.tasks, now.tasks) is some(task)
    and written.title == task.title
    and now.team.any(person => person.id == task.owner and person.name == written.owner)
}

// How many days its date holds back a task that's added or dropped.
pub fn days_waited(task_id: Int, was: Project, now: Project) -> Int {
  task = latest(task_id, was.tasks, now.tasks) else return 0
  schedule.wait_days(was.tasks, was.calendar, task)
}

// Whether two plans have the same tasks, with the same lengths, dates and prerequisites.
pub fn is_same_schedule(was: [Task], now: [Task]) -> Bool {
  was.all(earlier => now.any(later => is_same_timing(earlier, later)))
    and now.all(later => was.any(earlier => is_same_timing(earlier, later)))
}

// Whether `change` is just what happened to this task, and no other task's timing changed, except
// to wait for one that was added, or to close the chain around one that was dropped.
fn is_whole_change(change: Change, task_id: Int, was: [Task], now: [Task]) -> Bool {
  match (change, with_id(was, task_id), with_id(now, task_id)) {
    (_, none, some(later)) => change.addition() is some(addition)
      and has_figures(later, addition.days, addition.not_before)
      and only_holds_up(addition.held_up, task_id, was, now)
    (:dropped(days), some(earlier), none) =>
      days == earlier.days and closes_chain(earlier, was, now)
    (:revised(from, to) | :took_back(_, from, to), some(earlier), some(later)) => {
      from == earlier.days
        and to == later.days
        and from != to
        and earlier.not_before == later.not_before
        and earlier.prerequisites == later.prerequisites
        and keeps_others(task_id, was, now)
    }
    (:redated(from, to), some(earlier), some(later)) => from == earlier.not_before
      and has_figures(later, earlier.days, to)
      and from != to
      and earlier.prerequisites == later.prerequisites
      and keeps_others(task_id, was, now)
    (:relinked(added, removed), some(earlier), some(later)) => has_figures(
      later, earlier.days, earlier.not_before,
    )
      and earlier.prerequisites != later.prerequisites
      and lists_extras(added, now, later, earlier)
      and lists_extras(removed, now, earlier, later)
      and keeps_others(task_id, was, now)
    else => false
  }
}

// A task as it is now, or as it last was if it has been dropped.
fn latest(task_id: Int, was: [Task], now: [Task]) -> read Task? {
  with_id(now, task_id) else with_id(was, task_id)
}

fn with_id(tasks: [Task], id: Int) -> read Task? { tasks.first_where(task => task.id == id) }

fn has_figures(task: Task, days: Int, not_before: StartDate?) -> Bool {
  task.days == days and task.not_before == not_before
}

fn is_same_timing(a: Task, b: Task) -> Bool {
  a.id == b.id and has_figures(b, a.days, a.not_before) and a.prerequisites == b.prerequisites
}

fn keeps_others(task_id: Int, was: [Task], now: [Task]) -> Bool {
  was.all(earlier => earlier.id == task_id or now.any(later => is_same_timing(earlier, later)))
    and now.all(later => later.id == task_id or was.any(earlier => earlier.id == later.id))
}

// Whether nothing about any other task has changed, except that these now wait for the new one.
fn only_holds_up(titles: [Text], new_id: Int, was: [Task], now: [Task]) -> Bool {
  now.size == was.size + 1
    and was.all(earlier => now.any(later => at_most_gains(new_id, earlier, later)))
    and lists_waiting(titles, now, new_id)
}

// Whether these are the titles of just the tasks that wait for this one.
fn lists_waiting(titles: [Text], tasks: [Task], id: Int) -> Bool {
  tasks.all(it => not it.prerequisites.has(id) or titles.has(it.title))
    and titles.all(title => tasks.any(it => it.title == title and it.prerequisites.has(id)))
}

fn at_most_gains(new_id: Int, was: Task, now: Task) -> Bool {
  if was.id != now.id { return false }
  if not now.prerequisites.has(new_id) { return now == was }
  now == Task { ..was, prerequisites: now.prerequisites }
    and was.prerequisites.all(id => now.prerequisites.has(id))
    and now.prerequisites.all(id => id == new_id or was.prerequisites.has(id))
}

fn closes_chain(dropped: Task, was: [Task], now: [Task]) -> Bool {
  now.size == was.size - 1
    and was.all(
      earlier => earlier.id == dropped.id or now.any(later => goes_around(dropped, earlier, later))
    )
}

fn goes_around(dropped: Task, was: Task, now: Task) -> Bool {
  if was.id != now.id or not has_figures(now, was.days, was.not_before) { return false }
  if not was.prerequisites.has(dropped.id) { return was.prerequisites == now.prerequisites }
  was.prerequisites.all(id => id == dropped.id or now.prerequisites.has(id))
    and dropped.prerequisites.all(id => now.prerequisites.has(id))
    and now.prerequisites.all(id => was.prerequisites.has(id) or dropped.prerequisites.has(id))
}

// Whether these are the titles of just the tasks that `task` waits for, and `other` doesn't.
fn lists_extras(titles: [Text], tasks: [Task], task: Task, other: Task) -> Bool {
  tasks.all(it => not is_extra(it.id, task, other) or titles.has(it.title))
    and titles.all(title => tasks.any(it => it.title == title and is_extra(it.id, task, other)))
}

fn is_extra(id: Int, task: Task, other: Task) -> Bool {
  task.prerequisites.has(id) and not other.prerequisites.has(id)
}

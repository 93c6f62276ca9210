// The terms and lemmas with which a mutation proves that its entry is true.
part of causes

// What `recording.record` has each of its callers prove.
pub spec fn explains(change: Change, task: Task, was: [Task], now: [Task]) -> Bool {
  opaque

  is_whole_change(change, task.id, was, now)
    and latest(task.id, was, now) is some(found)
    and found.title == task.title
    and found.owner == task.owner
}

// This is opaque so that the proof of each rule doesn't search through the tasks again.
pub spec fn tells_truth(written: Entry, was: Project, now: Project) -> Bool {
  opaque

  is_true_entry(written, was, now)
}

pub spec fn describes_adding(change: Change, tasks: [Task], added: Task) -> Bool {
  opaque

  change.addition() is some(addition)
    and has_figures(added, addition.days, addition.not_before)
    and lists_waiting(addition.held_up, tasks, added.id)
}

pub spec fn describes_relinking(change: Change, tasks: [Task], was: Task, now: Task) -> Bool {
  opaque

  change is :relinked(added, removed)
    and lists_extras(added, tasks, now, was)
    and lists_extras(removed, tasks, was, now)
}

pub proof fn explained_entry_is_true(written: Entry, task: Task, was: Project, now: Project) {
  require written.task_id == task.id and written.title == task.title
  require any person in now.team { person.id == task.owner and person.name == written.owner }
  claim if explains(written.change, task, was.tasks, now.tasks) { tells_truth(written, was, now) }
}

pub proof fn adding_is_explained(
  change: Change,
  was: [Task],
  now: [Task],
  task: Task,
  holds_up: [Int],
) {
  require is_ordered(was) and is_ordered(now) and plan.adds_only(was, now, task, holds_up)
  require describes_adding(change, now, task) and every earlier in was { earlier.id < task.id }
  claim explains(change, task, was, now)
}

pub proof fn revising_is_explained(was: [Task], now: [Task], at: Int) {
  require 0 <= at < was.size and was.size == now.size and was[at].days != now[at].days
  require now == was.with_item_at(at, Task {
    ..was[at],
    days: now[at].days,
    is_finished: now[at].is_finished,
  })

  claim if is_ordered(was) {
    explains(:revised(was[at].days, now[at].days), was[at], was, now)
  }
}

pub proof fn dropping_is_explained(was: [Task], now: [Task], at: Int) {
  require 0 <= at < was.size
  require if is_ordered(was) { plan.lacks_only(was, now, at) }
  claim if is_ordered(was) { explains(:dropped(was[at].days), was[at], was, now) }

  if is_ordered(was) {
    prove every i in 0..was.size {
      i == at or goes_around(was[at], was[i], now[if i < at { i } else { i - 1 }])
    }
  }
}

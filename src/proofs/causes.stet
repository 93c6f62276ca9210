// For each kind of change, a lemma that its mutation cites to show that the entry is true.
part of causes

// What `ledger.record` has each of its callers prove.
pub spec fn explains(change: Change, task: Task, was: [Task], now: [Task]) -> Bool {
  opaque

  is_whole_change(change, task.id, was, now)
    and latest(task.id, was, now) is some(found)
    and found.title == task.title
    and found.owner == task.owner
}

// This is opaque so that the proof of each rule doesn't search through the tasks again.
pub spec fn tells_truth(written: Entry, was: Project, now: Project) -> Bool {
  opaque

  is_true_entry(written, was, now)
}

pub spec fn describes_relinking(change: Change, tasks: [Task], was: Task, now: Task) -> Bool {
  opaque

  change is :relinked(added, removed)
    and lists_extras(added, tasks, now, was)
    and lists_extras(removed, tasks, was, now)
}

pub proof fn explained_entry_is_true(written: Entry, task: Task, was: Project, now: Project) {
  require written.task_id == task.id and written.title == task.title
  require any person in now.team { person.id == task.owner and person.name == written.owner }
  claim if explains(written.change, task, was.tasks, now.tasks) { tells_truth(written, was, now) }
}

pub proof fn adding_is_explained(was: [Task], now: [Task], task: Task) {
  require now == was + [task]
  claim if every earlier in was { earlier.id < task.id } {
    explains(:added(task.days), task, was, now)
  }

  if every earlier in was { earlier.id < task.id } {
    prove every i in 0..was.size { is_same_timing(was[i], now[i]) }
    prove keeps_others(task.id, was, now)
    prove with_id(now, task.id) == task
  }
}

pub proof fn revising_is_explained(was: [Task], now: [Task], at: Int) {
  require 0 <= at < was.size and was.size == now.size and was[at].days != now[at].days
  require now == was.with_item_at(at, Task { ..was[at], days: now[at].days })
  claim if is_ordered(was) {
    explains(:revised(was[at].days, now[at].days), was[at], was, now)
  }

  if is_ordered(was) {
    prove every i in 0..was.size {
      was[i].id == now[i].id and (i == at or is_same_timing(was[i], now[i]))
    }

    finds_by_id(was, at)
    finds_by_id(now, at)
    prove keeps_others(was[at].id, was, now)
  }
}

pub proof fn dropping_is_explained(was: [Task], now: [Task], at: Int) {
  require 0 <= at < was.size
  require if is_ordered(was) { plan.lacks_only(was, now, at) }
  claim if is_ordered(was) { explains(:dropped(was[at].days), was[at], was, now) }

  if is_ordered(was) {
    finds_by_id(was, at)
    prove every i in 0..now.size { now[i].id != was[at].id }
    prove every i in 0..was.size {
      i == at or goes_around(was[at], was[i], now[if i < at { i } else { i - 1 }])
    }

    prove closes_chain(was[at], was, now)
  }
}

pub proof fn relinking_is_explained(was: [Task], now: [Task], at: Int, task: Task, change: Change) {
  require 0 <= at < was.size
    and is_ordered(now)
    and plan.has_same_tasks(now, was.with_item_at(at, task))
  require task.id == was[at].id and task.prerequisites != was[at].prerequisites
  require describes_relinking(change, now, was[at], task)
  claim if is_ordered(was) and task.days == was[at].days { explains(change, task, was, now) }

  if is_ordered(was) {
    spec edited = was.with_item_at(at, task)
    finds_by_id(was, at)
    prove now.has(edited[at])
    if now.find(task) is some(moved_to) { finds_by_id(now, moved_to) }
    prove every i in 0..was.size { was[i].id == edited[i].id and (i == at or now.has(was[i])) }
    prove keeps_others(task.id, was, now)
  }
}

proof fn finds_by_id(tasks: [Task], at: Int) {
  require 0 <= at < tasks.size and plan.has_distinct_ids(tasks)
  claim with_id(tasks, tasks[at].id) == tasks[at]
}

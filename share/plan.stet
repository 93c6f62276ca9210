// A plan is a list of tasks, in which each comes after its prerequisites.
part proofs/plan

import ./calendar { StartDate }
import ./teammate { Name }

// Each change schedules the whole plan again, and has to stay quick.
pub const max_tasks = 300

pub type Days = Int where 1 <= it <= 999, "Enter a whole number of days, from 1 to 999."

// `owner` is a teammate's id, and the prerequisites are other tasks' ids.
pub data Task {
  key id: Int,
  title: Name,
  owner: Int,
  days: Days,
  prerequisites: List<Int> = [],
  is_finished: Bool = false,
  not_before: StartDate? = none,
}

pub fn Task.waits_for(self, other: Task) -> Bool { @prerequisites.has(other.id) }

// No two tasks share an id, and each comes after all of its prerequisites.
pub spec fn is_ordered(tasks: [Task]) -> Bool {
  opaque

  has_distinct_ids(tasks) and every i in 0..tasks.size {
    every id in tasks[i].prerequisites {
      any j in 0..i { tasks[j].id == id }
    }
  }
}

pub spec fn has_distinct_ids(tasks: [Task]) -> Bool {
  every i in 0..tasks.size {
    every j in 0..i { tasks[j].id != tasks[i].id }
  }
}

pub spec fn has_id(tasks: [Task], id: Int) -> Bool {
  any task in tasks { task.id == id }
}

pub spec fn has_same_tasks(a: [Task], b: [Task]) -> Bool {
  opaque

  a.size == b.size and every task in a { b.has(task) } and every task in b { a.has(task) }
}

// No task waits for itself, however indirectly. `path` has positions in the plan.
pub proof fn has_no_circle(tasks: [Task], path: [Int]) {
  require is_ordered(tasks) and path.size > 1 and every at in path { 0 <= at < tasks.size }
  require every n in 1..path.size { tasks[path[n]].prerequisites.has(tasks[path[n - 1]].id) }
  claim tasks[path[0]].id != tasks[path[path.size - 1]].id

  prove every n in 1..path.size { path[n - 1] < path[n] }
}

pub fn is_in_order(tasks: [Task]) -> Bool {
  claim result == is_ordered(tasks)

  var earlier = Set<Int>()
  for at, task in tasks {
    invariant is_ordered(tasks[..at])
    invariant every id: Int {
      earlier.has(id) == any j in 0..at { tasks[j].id == id }
    }

    if earlier.has(task.id) or not task.prerequisites.all(id => earlier.has(id)) { return false }
    earlier.add(task.id)
  }

  true
}

// Moves each task after its prerequisites. Returns none if some wait for each other in a circle, or
// for a task that isn't there.
pub fn put_in_order(tasks: [Task]) -> List<Task>? {
  claim if result is some(ordered) { is_ordered(ordered) and has_same_tasks(ordered, tasks) }

  // It only gives up if no order would do.
  claim if result is none {
    every other: List<Task> { not (has_same_tasks(other, tasks) and is_ordered(other)) }
  }

  var ordered = List<Task>(), placed = Set<Int>()
  while ordered.size < tasks.size {
    invariant ordered.size <= tasks.size and is_ordered(ordered)
    invariant every task in ordered { tasks.has(task) }
    invariant every id: Int { placed.has(id) == has_id(ordered, id) }

    prove every other: List<Task> {
      if has_same_tasks(other, tasks) and is_ordered(other) {
        any task in tasks { is_ready(ordered, task) }
      }
    } by {
      one_is_ready(ordered, other)
    }

    ready = try tasks.first_where(
      task => not placed.has(task.id) and task.prerequisites.all(id => placed.has(id))
    )
    proof extends_order(ordered, ready)
    placed.add(ready.id)
    ordered.push(ready)
  }

  proof pigeonhole(ordered, task => task, tasks)
  ordered
}

// The tasks that could be prerequisites of this one without making a circle.
pub fn may_come_before(tasks: [Task], task_id: Int) -> List<Task> {
  var later = Set.of([task_id])
  for task in tasks {
    if task.prerequisites.any(id => later.has(id)) { later.add(task.id) }
  }

  tasks.filter(task => not later.has(task.id))
}

// The ids of the tasks that this one waits for, however indirectly.
pub fn all_waited_for(tasks: [Task], waiting: Task) -> Set<Int> {
  var earlier = Set.of(waiting.prerequisites)
  for task in reverse tasks {
    if not earlier.has(task.id) { continue }
    for id in task.prerequisites { earlier.add(id) }
  }

  earlier
}

// Each of the tasks in `holds_up` gains the new one as a prerequisite. Returns none if that makes a
// circle, or if one of the new task's prerequisites isn't there.
pub fn with_added(tasks: [Task], added: Task, holds_up: [Int]) -> List<Task>? {
  claim if result is some(now) { is_ordered(now) and adds_only(tasks, now, added, holds_up) }

  var linked: List<Task> = copy tasks
  for edit task in linked {
    if holds_up.has(task.id) { task.prerequisites = tidy(task.prerequisites + [added.id]) }
  }

  prove every i in 0..tasks.size { is_held(tasks[i], linked[i], added, holds_up) }
  put_in_order(linked + [added])
}

// The plan has the new task and all the old ones, in any order.
pub spec fn adds_only(tasks: [Task], now: [Task], added: Task, holds_up: [Int]) -> Bool {
  opaque

  now.size == tasks.size + 1
    and now.has(added)
    and (every was in tasks {
      any later in now { is_held(was, later, added, holds_up) }
    })
    and every later in now {
      later == added or any was in tasks { is_held(was, later, added, holds_up) }
    }
}

// It's unchanged, except that it also waits for the new task if it's in `holds_up`.
pub spec fn is_held(was: Task, now: Task, added: Task, holds_up: [Int]) -> Bool {
  if not holds_up.has(was.id) { return now == was }
  now == Task { ..was, prerequisites: now.prerequisites } and every id: Int {
    now.prerequisites.has(id) == (was.prerequisites.has(id) or id == added.id)
  }
}

// Whatever waited for the dropped task waits for its prerequisites instead. Otherwise the chain
// would come apart, and dropping one day's work could be credited with weeks.
pub fn without(tasks: [Task], dropped: Task) -> List<Task> {
  claim if is_ordered(tasks) and tasks.has(dropped) { is_ordered(result) }
  claim every at, task in tasks {
    if is_ordered(tasks) and task == dropped { lacks_only(tasks, result, at) }
  }

  spec others = tasks.filter(task => task.id != dropped.id)
  var rest = tasks.filter(task => task.id != dropped.id)
  for edit task in rest {
    if task.waits_for(dropped) {
      task.prerequisites =
        tidy(task.prerequisites.filter(id => id != dropped.id) + copy dropped.prerequisites)
    }
  }

  prove every i in 0..others.size { bypasses(others[i], rest[i], dropped) }
  proof if is_ordered(tasks) and tasks.find(dropped) is some(at) {
    filter_drops_one(tasks, at, dropped)
    bypassing_keeps_order(tasks, rest, at)
  }

  rest
}

// Every task but the one at `at` is still there, in the same order.
pub spec fn lacks_only(tasks: [Task], rest: [Task], at: Int) -> Bool {
  opaque

  0 <= at < tasks.size and rest.size == tasks.size - 1 and every i in 0..rest.size {
    bypasses(tasks[if i < at { i } else { i + 1 }], rest[i], tasks[at])
  }
}

// Only its prerequisites change, and only if the dropped task was one of them.
pub spec fn bypasses(was: Task, now: Task, dropped: Task) -> Bool {
  if not was.prerequisites.has(dropped.id) { return now == was }
  now == Task { ..was, prerequisites: now.prerequisites } and every id: Int {
    now.prerequisites.has(id)
      == ((was.prerequisites.has(id) and id != dropped.id) or dropped.prerequisites.has(id))
  }
}

// Prerequisites are saved sorted and without repeats, so that the same choice always compares
// equal.
pub fn tidy(ids: [Int]) -> List<Int> {
  claim every id: Int { result.has(id) == ids.has(id) }
  claim every i in 1..result.size { result[i - 1] < result[i] }

  var sorted = ids.sorted()
  sorted.dedup()
  sorted
}

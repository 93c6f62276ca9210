// A plan is a list of tasks, in which each comes after its prerequisites.
import ./teammate { Name }

// Each change schedules the whole plan again, and has to stay quick.
pub const max_tasks = 300

pub type Days = Int where 1 <= it <= 999, "Enter a whole number of days, from 1 to 999."

// `owner` is a teammate's id, and the prerequisites are other tasks' ids.
pub data Task {
  key id: Int,
  title: Name,
  owner: Int,
  days: Days,
  prerequisites: List<Int> = [],
  is_finished: Bool = false,
}

pub fn Task.waits_for(self, other: Task) -> Bool { @prerequisites.has(other.id) }

// The schedule relies on this. It also means that no task waits for itself, however indirectly.
pub fn is_in_order(tasks: [Task]) -> Bool {
  var earlier = Set<Int>()
  for task in tasks {
    if earlier.has(task.id) or not task.prerequisites.all(id => earlier.has(id)) { return false }
    earlier.add(task.id)
  }

  true
}

// Moves each task after its prerequisites. Returns none if some wait for each other in a circle, or
// for a task that isn't there.
pub fn put_in_order(tasks: [Task]) -> List<Task>? {
  var ordered = List<Task>(), placed = Set<Int>()
  while ordered.size < tasks.size {
    ready = try tasks.first_where(
      task => not placed.has(task.id) and task.prerequisites.all(id => placed.has(id))
    )
    placed.add(ready.id)
    ordered.push(ready)
  }

  ordered
}

// The tasks that could be prerequisites of this one without making a circle.
pub fn may_come_before(tasks: [Task], task_id: Int) -> List<Task> {
  var later = Set.of([task_id])
  for task in tasks {
    if task.prerequisites.any(id => later.has(id)) { later.add(task.id) }
  }

  tasks.filter(task => not later.has(task.id))
}

// Whatever waited for the dropped task waits for its prerequisites instead. Otherwise the chain
// would come apart, and dropping one day's work could be credited with weeks.
pub fn without(tasks: [Task], dropped: Task) -> List<Task> {
  var rest = tasks.filter(task => task.id != dropped.id)
  for edit task in rest {
    if task.waits_for(dropped) {
      task.prerequisites =
        tidy(task.prerequisites.filter(id => id != dropped.id) + copy dropped.prerequisites)
    }
  }

  rest
}

// Prerequisites are saved sorted and without repeats, so that the same choice always compares
// equal.
pub fn tidy(ids: [Int]) -> List<Int> {
  var sorted = ids.sorted()
  sorted.dedup()
  sorted
}

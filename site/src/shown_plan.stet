// Plain questions about the plan in a forecast, which the screens and forms share.
import ../../share/plan { Days, Task }
import ../../src/forecast { Forecast }

pub fn tasks_of(shown: Forecast) -> List<Task> { shown.tasks.map(row => copy row.task) }

// After the promise, a finished task has to be reopened before anything can move it.
pub fn is_locked(task: Task, shown: Forecast) -> Bool {
  task.is_finished and shown.promised is not none
}

// The plan as it would be if one task had this length, or none if no task can have that.
pub fn with_length(shown: Forecast, task_id: Int, length: Int?) -> List<Task>? {
  days = try Days.of(try length)
  tasks_of(shown)
    .map(task => Task { ..task, days: if task.id == task_id { days } else { task.days } })
}

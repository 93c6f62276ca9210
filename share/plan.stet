// A plan is a list of tasks, in which each comes after its prerequisites.
import ./teammate { Name }

pub type Days = Int where 1 <= it <= 999, "Enter a whole number of days, from 1 to 999."

// `owner` is a teammate's id, and the prerequisites are other tasks' ids.
pub data Task {
  key id: Int,
  title: Name,
  owner: Int,
  days: Days,
  prerequisites: List<Int> = [],
  is_finished: Bool = false,
}

pub fn Task.waits_for(self, other: Task) -> Bool { @prerequisites.has(other.id) }

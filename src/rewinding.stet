// Rewinding an entry, which is working out what the plan was before it. Unlike a take-back, this
// saves nothing.
import ../share/change { Change }
import ../share/plan { Task }
import ./entry { Entry, Relink, Replaced }

// What an entry has to save besides its change, so that `rewind` can work from it.
pub fn replaced_by(change: Change, was: [Task], now: [Task]) -> Replaced? {
  claim (result is not none) == (change is :relinked(_, _) | :dropped(_))

  if change is not :relinked(_, _) | :dropped(_) { return none }

  var relinks = List<Relink>(), dropped: Task? = none
  for earlier in was {
    later = now.first_where(task => task.id == earlier.id) else {
      dropped = earlier
      continue
    }

    if later.prerequisites == earlier.prerequisites { continue }
    gained = later.prerequisites.filter(id => not earlier.prerequisites.has(id))
    lost = earlier.prerequisites.filter(id => not later.prerequisites.has(id))
    relinks.push(Relink { task_id: earlier.id, gained, lost })
  }

  Replaced { relinks, dropped }
}

// Puts back just the lengths, dates and prerequisites that this entry changed. That may leave the
// tasks out of order.
pub fn rewind(edit tasks: List<Task>, written: Entry) {
  match written.change {
    :revised(days, _) | :took_back(_, days, _) => for edit task in tasks {
      if task.id == written.task_id { task.days = days }
    }
    :redated(date, _) => for edit task in tasks {
      if task.id == written.task_id { task.not_before = date }
    }
    :relinked(_, _) | :dropped(_) => {
      if written.replaced is some(replaced) { restore(edit tasks, replaced) }
    }
    else => {
      if written.change.addition() is none { panic("every other change is an addition") }
      tasks.retain(task => task.id != written.task_id)
      for edit task in tasks { task.prerequisites.retain(id => id != written.task_id) }
    }
  }
}

fn restore(edit tasks: List<Task>, replaced: Replaced) {
  for edit task in tasks {
    relink = replaced.relinks.first_where(it => it.task_id == task.id) else continue
    kept = task.prerequisites.filter(id => not relink.gained.has(id))
    task.prerequisites = plan.tidy(kept + copy relink.lost)
  }

  if replaced.dropped is some(task) { tasks.push(task) }
}

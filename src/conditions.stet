// The conditions that rules.stet tests. Most are given a project as it was before a change and
// as it is now, either of which is none if it didn't exist then.
part of state

// The rules have to see every project's rows. This is private, so that no query can use it.
fn contents<T>(row: Private<T>) -> read T? {
  from row

  row.read(private_rows.read_as(row.owner))
}

fn opened<T>(stored: Private<T>?) -> read T? {
  from stored

  contents(try stored)
}

fn State.project(self, id: Str) -> Project? { opened(@projects.get(id)) }

// Whether this is true of each project that a change added or edited.
inline fn State.all_saved_projects(self, before: State, condition: fn(Project) -> Bool) -> Bool {
  @projects.all_changes(before.projects, (_, _, now) => {
    saved = opened(now) else return true
    condition(saved)
  })
}

pub fn days_moved(row: Private<Entry>) -> Int { contents(row)?.moved else 0 }
fn balance(row: Private<Project>) -> Int { contents(row)?.days_late else 0 }

fn may_change(address: Str, was: Project?, now: Project?) -> Bool {
  earlier = was else return now?.teammate_at(address)?.role == :manager
  caller = earlier.teammate_at(address) else return false
  caller.role is :manager or (now is some(later) and revises_own_tasks(caller.id, earlier, later))
}

fn revises_own_tasks(person_id: Int, was: Project, now: Project) -> Bool {
  // A new field won't compile until it's listed here.
  Project { name, calendar, team, tasks, promise, last_id, days_late: _ } = now
  name == was.name
    and calendar == was.calendar
    and team == was.team
    and promise == was.promise
    and last_id == was.last_id
    and tasks.size == was.tasks.size
    and every i in 0..tasks.size { is_own_revision(person_id, was.tasks[i], tasks[i]) }
}

fn is_own_revision(person_id: Int, was: Task, now: Task) -> Bool {
  Task { id, title, owner, prerequisites, days, is_finished } = now
  id == was.id
    and title == was.title
    and owner == was.owner
    and prerequisites == was.prerequisites
    and (owner == person_id or (days == was.days and is_finished == was.is_finished))
}

// The calendar is fixed too, or the launch could move with no task to answer for it.
fn keeps_promise(was: Project?, now: Project?) -> Bool {
  earlier = was else return true
  if earlier.promise is none { return true }
  now is some(later) and later.promise == earlier.promise and later.calendar == earlier.calendar
}

fn records_the_move(written: Entry?, was: Project?, now: Project?) -> Bool {
  (some(moved), some(earlier), some(later)) = (written?.moved, was, now) else return false
  moved == schedule.length(later.tasks) - schedule.length(earlier.tasks)
}

// The entry's task is one whose timing changed, and no other task has a new length.
fn names_the_cause(written: Entry?, caller: Text?, was: Project?, now: Project?) -> Bool {
  (some(blamed), some(earlier), some(later)) = (written?.task_id, was, now) else return false
  (old_timings, new_timings) = (timings(earlier), timings(later))
  written?.author.address == caller
    and old_timings.get(blamed) != new_timings.get(blamed)
    and (old_timings.keys() + new_timings.keys()).all(
      id => id == blamed or old_timings.get(id)?.days == new_timings.get(id)?.days
    )
}

fn needs_entry(was: Project?, now: Project?) -> Bool {
  (some(earlier), some(later)) = (was, now) else return false
  earlier.promise is not none and timings(earlier) != timings(later)
}

// The parts of a task that the schedule depends on.
data Timing { days: Int, prerequisites: List<Int> }

fn timings(saved: Project) -> Map<Int, Timing> {
  Map.of(
    saved.tasks,
    task => (task.id, Timing { days: task.days, prerequisites: task.prerequisites }),
  )
}

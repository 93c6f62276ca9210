// The conditions that rules.stet tests. Most are given a project as it was before a change and
// as it is now, either of which is none if it didn't exist then.
part of state

// The rules have to see every project's rows. This is private, so that no query can use it.
fn contents<T>(row: Private<T>) -> read T? {
  from row

  row.read(private_rows.read_as(row.owner))
}

fn opened<T>(stored: Private<T>?) -> read T? {
  from stored

  contents(try stored)
}

fn State.project(self, id: Str) -> Project? { opened(@projects.get(id)) }

fn State.entry(self, id: Text, number: Int) -> Entry? { opened(@ledger.get((id, number))) }

// Whether this is true of each project that a change added or edited.
inline fn State.all_saved_projects(self, before: State, condition: fn(Project) -> Bool) -> Bool {
  @projects.all_changes(before.projects, (_, _, now) => {
    saved = opened(now) else return true
    condition(saved)
  })
}

pub fn days_moved(row: Private<Entry>) -> Int { contents(row)?.moved else 0 }
fn balance(row: Private<Project>) -> Int { contents(row)?.days_late else 0 }

fn may_change(address: Str, was: Project?, now: Project?) -> Bool {
  earlier = was else return now?.teammate_at(address)?.role == :manager
  caller = earlier.teammate_at(address) else return false
  caller.role is :manager or (now is some(later) and revises_own_tasks(caller.id, earlier, later))
}

fn revises_own_tasks(person_id: Int, was: Project, now: Project) -> Bool {
  // A new field won't compile until it's listed here.
  Project { name, calendar, team, tasks, promise, last_id, days_late: _ } = now
  name == was.name
    and calendar == was.calendar
    and team == was.team
    and promise == was.promise
    and last_id == was.last_id
    and tasks.size == was.tasks.size
    and every i in 0..tasks.size { is_own_revision(person_id, was.tasks[i], tasks[i]) }
}

fn is_own_revision(person_id: Int, was: Task, now: Task) -> Bool {
  Task { id, title, owner, prerequisites, days, is_finished, not_before } = now
  id == was.id
    and title == was.title
    and owner == was.owner
    and prerequisites == was.prerequisites
    and not_before == was.not_before
    and (owner == person_id or (days == was.days and is_finished == was.is_finished))
}

fn promises_the_plan(time: Moment, was: Project?, now: Project?) -> Bool {
  later = now else return true
  made = later.promise else return true
  earlier = was else return false
  if earlier.promise is not none { return true }

  Promise { made_at, launch, tasks } = made
  made_at == time
    and not tasks.is_empty()
    and tasks == earlier.tasks
    and launch == earlier.launch()
    and later.tasks == earlier.tasks
    and later.calendar == earlier.calendar
}

// The calendar is fixed too, or the launch could move with no task to answer for it.
fn keeps_promise(was: Project?, now: Project?) -> Bool {
  earlier = was else return true
  if earlier.promise is none { return true }
  now is some(later) and later.promise == earlier.promise and later.calendar == earlier.calendar
}

// Reopening a task doesn't move it either, so that has to be saved first.
fn keeps_finished(was: Project?, now: Project?) -> Bool {
  (some(earlier), some(later)) = (was, now) else return true
  earlier.promise is none
    or schedule.moved_finished_task(earlier.tasks, later.tasks, earlier.calendar) is none
}

fn records_the_move(written: Entry?, was: Project?, now: Project?) -> Bool {
  (some(moved), some(earlier), some(later)) = (written?.moved, was, now) else return false
  moved == later.length() - earlier.length()
}

// New prerequisites or a new date can move the launch any distance, either way.
fn is_in_proportion(written: Entry?, was: Project?, now: Project?) -> Bool {
  Entry { task_id, change, moved, .. } = written else return false
  (some(earlier), some(later)) = (was, now) else return false
  match change {
    :revised(from, to) | :took_back(_, from, to) => min(0, to - from) <= moved <= max(0, to - from)
    :dropped(days) => 0 <= -moved <= days + causes.days_waited(task_id, earlier, later)
    :relinked(_, _) | :redated(_, _) => true
    else => {
      Addition { days, not_before, .. } = change.addition() else return false
      waited = if not_before is none { 0 } else { causes.days_waited(task_id, earlier, later) }
      0 <= moved <= days + waited
    }
  }
}

fn is_signed(written: Entry?, caller: Text?, time: Moment, was: Project?) -> Bool {
  (some(signed), some(address), some(earlier)) = (written, caller, was) else return false
  earlier.team.has(signed.author) and signed.author.address == address and signed.at == time
}

// `written` is to be the entry of this number. It's allowed if it isn't a take-back.
fn State.allows_take_back(self, id: Text, number: Int, written: Entry) -> Bool {
  :took_back(taken, _, restored) = written.change else return true
  revision = @entry(id, taken) else return false
  revision.task_id == written.task_id
    and revision.change is :revised(earlier, _)
    and restored == earlier
    and written.at < revision.at + 24h
    and (written.author.role is :manager or written.author.address == revision.author.address)
    and every n in taken + 1..number {
      @entry(id, n) is some(between)
        and between.task_id != written.task_id
        and between.change.takes_back() != taken
    }
}

fn names_the_cause(written: Entry?, was: Project?, now: Project?) -> Bool {
  claim result
    == (written is some(told)
      and was is some(earlier)
      and now is some(later)
      and causes.tells_truth(told, earlier, later))

  (some(told), some(earlier), some(later)) = (written, was, now) else return false
  causes.is_true_entry(told, earlier, later)
}

fn leads_back(written: Entry?, was: Project?, now: Project?) -> Bool {
  (some(told), some(earlier), some(later)) = (written, was, now) else return false
  var tasks = copy later.tasks
  rewinding.rewind(edit tasks, told)
  causes.is_same_schedule(earlier.tasks, tasks)
}

fn needs_entry(was: Project?, now: Project?) -> Bool {
  (some(earlier), some(later)) = (was, now) else return false
  earlier.promise is not none and not causes.is_same_schedule(earlier.tasks, later.tasks)
}

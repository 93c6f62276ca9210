// A slow, plain model of one project, which history.tests compares with the server. It's written
// from NOTES.md, and calls none of the code that it checks.
import time { Date }
import ../share/change { Change }
import ../share/plan { Task }
import ./line { Line }
import ./overview { TaskTotal }

// In the order of their ids on the team.
pub table Person | label: Str {
  ann            | "Ann"
  bo             | "Bo"
  cy             | "Cy"
  sam            | "Sam"
}

// The tasks are in the order of their ids, whatever they wait for. The lines have no times.
pub data Model {
  tasks: List<Task> = [],
  promised: List<Task>? = none,
  lines: List<Line> = [],
  last_id: Int = Int(Person.sam),
  hour: Int = 9,                      // Since March 1 began in UTC.
  line_hours: List<Int> = [],         // When each line was saved.
  line_plans: List<List<Task>> = [],  // The plan as each line left it.
}

// The working days from Monday, March 1.
const working_days: List<Date> = Date { year: 2027, month: 3, day: 1 }.through(Date {
  year: 2028,
  month: 3,
  day: 1,
}).filter(date => date.weekday() <= 5)

fn ready_of(tasks: [Task], waiting: Task) -> Int {
  earlier = tasks.filter(task => waiting.prerequisites.has(task.id))
  earlier.map(task => end_of(tasks, task)).max() else 0
}

fn start_of(tasks: [Task], task: Task) -> Int {
  var day = ready_of(tasks, task)
  while task.not_before is some(date) and working_days[day] < date { day += 1 }
  day
}

pub fn end_of(tasks: [Task], task: Task) -> Int { start_of(tasks, task) + task.days }

pub fn length_of(tasks: [Task]) -> Int { tasks.map(task => end_of(tasks, task)).max() else 0 }

pub fn launch_of(tasks: [Task]) -> Date { working_days[length_of(tasks) - 1] }

fn Model.leads_to(self, ids: [Int], wanted: Int) -> Bool {
  ids.has(wanted) or @tasks.any(task => ids.has(task.id) and @leads_to(task.prerequisites, wanted))
}

// The last time zone's day ends 36 hours after UTC's begins.
fn Model.has_passed(self, date: Date) -> Bool {
  @hour >= time.days_between(working_days[0], date) * 24 + 36
}

// The first one's begins 14 hours before it.
fn Model.has_begun(self, date: Date) -> Bool {
  @hour >= time.days_between(working_days[0], date) * 24 - 14
}

pub fn last_day_of(tasks: [Task], task: Task) -> Date { working_days[end_of(tasks, task) - 1] }

fn Model.days_until(self, task: Task, last_day: Date) -> Int {
  working_days[start_of(@tasks, task)..].count(date => date <= last_day)
}

fn Model.is_locked(self, task: Task) -> Bool { @promised is not none and task.is_finished }

fn Model.moves_finished(self, tasks: [Task]) -> Bool {
  @tasks.any(
    was => @is_locked(was)
      and tasks.any(now => now.id == was.id and end_of(tasks, now) != end_of(@tasks, was))
  )
}

// ## Changes
// Each returns false, and changes nothing, if the server should refuse it.

pub fn Model.add(edit self, author: Person, task: Task, holds_up: [Int]) -> Bool {
  if author is not :ann or task.owner == Int(Person.sam) { return false }
  if holds_up.any(id => @leads_to(task.prerequisites, id)) { return false }
  if @tasks.any(other => holds_up.has(other.id) and @is_locked(other)) { return false }

  var tasks = @tasks + [task]
  for edit other in tasks {
    if holds_up.has(other.id) { other.prerequisites.push(task.id) }
  }

  limit = task.days + start_of(tasks, task) - ready_of(tasks, task)
  if @promised is not none and length_of(tasks) > length_of(@tasks) + limit { return false }
  if @moves_finished(tasks) { return false }
  @last_id = task.id
  change: Change = if task.not_before is some(date) {
    :added_with_date(task.days, @titles(holds_up), date)
  } else if holds_up.is_empty() {
    :added(task.days)
  } else {
    :inserted(task.days, @titles(holds_up))
  }

  @record(author, task, change, tasks)
  true
}

pub fn Model.drop(edit self, author: Person, task: Task) -> Bool {
  if author is not :ann or (@promised is not none and @tasks.size == 1) { return false }
  var rest = @tasks.filter(other => other.id != task.id)
  ids = rest.map(other => other.id)
  for edit other in rest {
    if other.prerequisites.has(task.id) {
      other.prerequisites =
        ids.filter(id => other.prerequisites.has(id) or task.prerequisites.has(id))
    }
  }

  if @is_locked(task) or @moves_finished(rest) { return false }
  @record(author, task, :dropped(task.days), rest)
  true
}

pub fn Model.update(edit self, author: Person, was: Task, now: Task) -> Bool {
  if author is not :ann or now.owner == Int(Person.sam) { return false }
  if @promised is not none and now.days != was.days { return false }
  if @leads_to(now.prerequisites, now.id) { return false }

  gained = @titles(now.prerequisites.filter(id => not was.prerequisites.has(id)))
  lost = @titles(was.prerequisites.filter(id => not now.prerequisites.has(id)))
  (is_relinked, is_redated) = (gained.size + lost.size > 0, now.not_before != was.not_before)
  if @promised is not none and is_relinked and is_redated { return false }
  if @is_locked(was) and (is_relinked or is_redated) { return false }
  if @moves_finished(@tasks_with(now)) { return false }
  if is_relinked {
    @record(author, now, :relinked(gained, lost), @tasks_with(now))
  } else if is_redated {
    @record(author, now, :redated(was.not_before, now.not_before), @tasks_with(now))
  } else {
    @tasks = @tasks_with(now)
  }

  true
}

pub fn Model.revise(edit self, author: Person, task: Task, days: Int) -> Bool {
  if (author is not :ann and Int(author) != task.owner) or days == task.days { return false }
  tasks = @tasks_with(Task { ..task, days })
  if @is_locked(task) or @moves_finished(tasks) { return false }
  is_cut_short = days < task.days and @has_passed(last_day_of(tasks, Task { ..task, days }))
  if @promised is not none and is_cut_short { return false }
  @record(author, task, :revised(task.days, days), tasks)
  true
}

pub fn Model.revise_by_date(edit self, author: Person, task: Task, last_day: Date) -> Bool {
  overdue =
    @tasks.filter(other => not other.is_finished and @has_passed(last_day_of(@tasks, other)))
  if @promised is not none and overdue.any(other => @leads_to(task.prerequisites, other.id)) {
    return false
  }

  days = @days_until(task, last_day)
  days >= 1 and @revise(author, task, days)
}

pub fn Model.finish(edit self, author: Person, task: Task, last_day: Date) -> Bool {
  if (author is not :ann and Int(author) != task.owner) or @is_locked(task) { return false }
  if @tasks.any(other => task.prerequisites.has(other.id) and not other.is_finished) {
    return false
  }

  days = @days_until(task, last_day)
  if days < 1 or not @has_begun(last_day) { return false }
  tasks = @tasks_with(Task { ..task, days, is_finished: true })
  if @moves_finished(tasks) { return false }
  if days == task.days {
    @tasks = tasks
  } else {
    @record(author, task, :revised(task.days, days), tasks)
  }

  true
}

pub fn Model.reopen(edit self, author: Person, task: Task) -> Bool {
  if author is not :ann and Int(author) != task.owner { return false }
  @tasks = @tasks_with(Task { ..task, is_finished: false })
  true
}

pub fn Model.take_back(edit self, author: Person, number: Int) -> Bool {
  line = copy @lines[number - 1]
  :revised(from, to) = line.change else return false
  if @lines[number..].any(later => later.task_id == line.task_id) { return false }
  if @hour - @line_hours[number - 1] >= 24 { return false }

  task = copy (@tasks.first_where(it => it.id == line.task_id) else panic("a drop is a later line"))
  is_own = line.author == author.label and Int(author) == task.owner
  if author is not :ann and not is_own { return false }
  tasks = @tasks_with(Task { ..task, days: from })
  if @is_locked(task) or @moves_finished(tasks) { return false }
  @lines[number - 1].is_taken_back = true
  @record(author, task, :took_back(number, to, from), tasks)
  true
}

pub fn Model.tasks_with(self, changed: Task) -> List<Task> {
  @tasks.map(task => if task.id == changed.id { copy changed } else { copy task })
}

fn Model.titles(self, ids: [Int]) -> List<Text> {
  @tasks.filter(task => ids.has(task.id)).map(task => Text(task.title)).sorted()
}

pub fn Model.next_reason(self) -> Text { "Reason {@lines.size + 1}" }

fn Model.record(edit self, author: Person, task: Task, change: Change, take tasks: List<Task>) {
  if @promised is some(promised) {
    line = Line {
      number: @lines.size + 1,
      at: Moment.epoch(),
      author: author.label,
      author_email: "{author.name}@example.com",
      is_author_on_team: true,
      task_id: task.id,
      title: task.title,
      owner: Person.all[task.owner].label,
      change,
      reason: @next_reason(),
      moved: length_of(tasks) - length_of(@tasks),
      days_late: length_of(tasks) - length_of(promised),
      launch: launch_of(tasks),
    }

    @lines.push(line)
    @line_hours.push(@hour)
    @line_plans.push(tasks)
  }

  @tasks = tasks
}

// The lines that would have moved the launch if no revision that was taken back had been made, with
// those days and balances.
pub fn Model.moves(self) -> List<Line> {
  promised = @promised else return []
  var tasks = copy promised, moves = List<Line>()
  for i, line in @lines {
    if line.is_taken_back or line.change is :took_back(_, _, _) { continue }

    // A change sets no length but its own task's.
    var changed = copy @line_plans[i]
    for edit task in changed {
      if task.id != line.task_id and tasks.first_where(it => it.id == task.id) is some(was) {
        task.days = was.days
      }
    }

    moved = length_of(changed) - length_of(tasks)
    days_late = length_of(changed) - length_of(promised)
    if moved != 0 {
      moves.push(Line { ..line, moved, days_late, launch: launch_of(changed) })
    }

    tasks = changed
  }

  moves
}

// In the order of the tasks' ids.
pub fn Model.totals(self) -> List<TaskTotal> {
  moves = @moves()
  var blamed = moves.map(line => line.task_id).sorted()
  blamed.dedup()
  blamed.map(task_id => {
    own = @lines.filter(line => line.task_id == task_id)
    counted = moves.filter(line => line.task_id == task_id)
    planned = @tasks.first_where(task => task.id == task_id)
    TaskTotal {
      task_id,
      title: if planned is some(task) { Text(task.title) } else { own[own.size - 1].title },
      is_dropped: planned is none,
      lost: counted.sum(line => max(line.moved, 0)),
      won_back: counted.sum(line => max(-line.moved, 0)),
    }
  })
}

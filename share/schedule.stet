// When a plan's tasks happen, and which of them control the launch. The server records moves with
// this, and the page previews them. Each list of days has one for each task, in the plan's order.
part proofs/schedule

import time { Date }
import ./calendar { Calendar }
import ./plan { Task, is_ordered }

// For the proofs: the limit of plan.Days, and more days than there are between any two dates.
const max_days = 999
const max_first_day = 4_000_000

// The first day that a task's date allows, which is never before the project starts.
pub fn first_day(task: Task, calendar: Calendar) -> Int {
  claim 0 <= result <= max_first_day

  date = task.not_before else return 0
  max(0, calendar.day_of(date))
}

// Each task starts on the first day that both its prerequisites and its date allow.
spec fn is_on_time(tasks: [Task], calendar: Calendar, ends: [Int], i: Int) -> Bool {
  opaque

  require 0 <= i < ends.size <= tasks.size

  start = ends[i] - tasks[i].days
  start >= first_day(tasks[i], calendar)
    and every j in 0..i {
      if tasks[i].prerequisites.has(tasks[j].id) { ends[j] <= start }
    }
    and (start == first_day(tasks[i], calendar)
      or any j in 0..i { tasks[i].prerequisites.has(tasks[j].id) and ends[j] == start })
}

// Each prerequisite is in the plan, and has ended by the time that the task starts. Unlike
// `is_on_time`, this doesn't go by where they are in the list.
spec fn waits_for_all(tasks: [Task], ends: [Int]) -> Bool {
  opaque

  require ends.size == tasks.size

  every i in 0..tasks.size {
    every id in tasks[i].prerequisites {
      any j in 0..tasks.size { tasks[j].id == id and ends[j] <= ends[i] - tasks[i].days }
    }
  }
}

// One of its prerequisites ends just as the task starts, wherever that is in the list.
pub spec fn follows_on(tasks: [Task], ends: [Int], i: Int) -> Bool {
  require 0 <= i < tasks.size and ends.size == tasks.size

  any j in 0..tasks.size {
    tasks[i].waits_for(tasks[j]) and ends[j] == ends[i] - tasks[i].days
  }
}

// The first day that both a task's date and its prerequisites allow. `ends` has when the first few
// of the `tasks` end, which have to include those prerequisites.
pub fn start_day(task: Task, calendar: Calendar, tasks: [Task], ends: [Int]) -> Int {
  require ends.size <= tasks.size
  claim result >= first_day(task, calendar) and every j in 0..ends.size {
    if task.waits_for(tasks[j]) { ends[j] <= result }
  }

  claim result == first_day(task, calendar)
    or any j in 0..ends.size { task.waits_for(tasks[j]) and ends[j] == result }

  var start = first_day(task, calendar)
  for j, end in ends {
    if task.waits_for(tasks[j]) { start = max(start, end) }
  }

  start
}

// How many days have gone by when each task ends.
pub fn end_days(tasks: [Task], calendar: Calendar) -> List<Int> {
  claim result.size == tasks.size
  claim every i in 0..tasks.size { is_on_time(tasks, calendar, result, i) }
  claim if is_ordered(tasks) { waits_for_all(tasks, result) }

  // So a proof knows that no sum on a plan's length overflows.
  claim every end in result { 0 <= end <= max_first_day + tasks.size * max_days }

  var ends = List<Int>()
  for i, task in tasks {
    invariant ends.size == i and every end in ends { 0 <= end <= max_first_day + i * max_days }

    ends.push(start_day(task, calendar, tasks, ends) + task.days)
  }

  ends
}

// How many days it takes to reach the launch, which is when the last task ends.
pub fn length(tasks: [Task], calendar: Calendar) -> Int {
  claim every end in end_days(tasks, calendar) { end <= result }
  claim if tasks.is_empty() { result == 0 } else { end_days(tasks, calendar).has(result) }

  end_days(tasks, calendar).max() else 0
}

// The length with which the task at `at` would end on this date. It's under 1 if that's before its
// start.
pub fn days_to_end_on(tasks: [Task], calendar: Calendar, at: Size, last_day: Date) -> Int {
  require at < tasks.size

  start = end_days(tasks, calendar)[at] - tasks[at].days
  calendar.days_through(last_day) - start
}

// The day by which all of a task's prerequisites have ended, or 0 if it has none. The task needn't
// be in the plan yet.
fn ready_day(tasks: [Task], calendar: Calendar, task: Task) -> Int {
  spec ends = end_days(tasks, calendar)
  claim result >= 0 and every j in 0..tasks.size {
    if task.waits_for(tasks[j]) { ends[j] <= result }
  }

  claim result == 0 or any j in 0..tasks.size { task.waits_for(tasks[j]) and ends[j] == result }

  var ready = 0
  for j, end in end_days(tasks, calendar) {
    if task.waits_for(tasks[j]) { ready = max(ready, end) }
  }

  ready
}

// How many days a task's date holds it back, beyond its prerequisites or the project's start.
pub fn wait_days(tasks: [Task], calendar: Calendar, task: Task) -> Int {
  if task.not_before is none { return 0 }
  max(0, first_day(task, calendar) - ready_day(tasks, calendar, task))
}

// How many days longer each task could take before the launch would move.
pub fn slack_days(tasks: [Task], calendar: Calendar) -> List<Int> {
  ends = end_days(tasks, calendar)
  var latest_ends = List.filled(tasks.size, length(tasks, calendar))
  for i, task in reverse tasks {
    for j in 0..i {
      if task.waits_for(tasks[j]) {
        latest_ends[j] = min(latest_ends[j], latest_ends[i] - task.days)
      }
    }
  }

  List.filled_by(tasks.size, i => latest_ends[i] - ends[i])
}

// The positions of a chain of tasks that runs to the launch with no gap, from day 0 or from a task
// that only its date holds back. If several chains tie, this is one of them.
pub fn controlling_chain(tasks: [Task], calendar: Calendar) -> List<Int> {
  claim every i in result { 0 <= i < tasks.size }
  claim every n in 1..result.size { tasks[result[n]].prerequisites.has(tasks[result[n - 1]].id) }
  claim result.is_empty() == tasks.is_empty()
  claim if result.last() is some(last) {
    end_days(tasks, calendar)[last] == length(tasks, calendar)
  }

  claim every n in 1..result.size {
    end_days(tasks, calendar)[result[n]] - tasks[result[n]].days
      == end_days(tasks, calendar)[result[n - 1]]
  }

  claim if result.first() is some(first) {
    spec start = first_day(tasks[first], calendar)
    end_days(tasks, calendar)[first] - tasks[first].days == start
      and start + result.sum(i => days_at(tasks, i)) == length(tasks, calendar)
      and not (is_ordered(tasks) and follows_on(tasks, end_days(tasks, calendar), first))
  }

  ends = end_days(tasks, calendar)
  var chain = List<Int>(), day = length(tasks, calendar)
  for i, task in reverse tasks {
    invariant chain.sum(link => days_at(tasks, link)) + day == length(tasks, calendar)
    invariant chain.is_empty() or day == ends[chain[0]] - tasks[chain[0]].days
    invariant every n in 1..chain.size {
      ends[chain[n]] - tasks[chain[n]].days == ends[chain[n - 1]]
    }

    // If the chain has another link, that's among the tasks that are left.
    invariant if chain.is_empty() and not tasks.is_empty() {
      any j in 0..i { ends[j] == day }
    }

    invariant if chain.first() is some(first) {
      every j in i..first { not (ends[j] == day and tasks[first].waits_for(tasks[j])) }
    }

    if ends[i] == day and (chain.is_empty() or tasks[chain[0]].waits_for(task)) {
      chain.insert(0, i)
      day -= task.days
    }
  }

  prove if chain.first() is some(first) {
    is_on_time(tasks, calendar, ends, first) and day == first_day(tasks[first], calendar)
  }

  chain
}

spec fn days_at(tasks: [Task], i: Int) -> Int { tasks.get(i)?.days else 0 }

// The first finished task that would be gone from `after`, or have other dates there.
pub fn moved_finished_task(before: [Task], after: [Task], calendar: Calendar) -> Task? {
  claim (result is none) == keeps_finished_dates(before, after, calendar)

  if not before.any(task => task.is_finished) { return none }
  (old_ends, new_ends) = (end_days(before, calendar), end_days(after, calendar))
  for i, task in before {
    if not task.is_finished { continue }
    stays = any k in 0..after.size {
      after[k].id == task.id and after[k].days == task.days and new_ends[k] == old_ends[i]
    }

    if not stays { return task }
  }

  none
}

pub spec fn keeps_finished_dates(before: [Task], after: [Task], calendar: Calendar) -> Bool {
  opaque

  spec was = end_days(before, calendar)
  spec now = end_days(after, calendar)
  every i in 0..before.size {
    not before[i].is_finished or any k in 0..after.size {
      after[k].id == before[i].id
        and now[k] - after[k].days == was[i] - before[i].days
        and now[k] == was[i]
    }
  }
}

// A task that grows never brings the launch forward, or puts it back by more than it grew. The same
// goes the other way round for one that shrinks.
pub proof fn moves_no_further_than_its_cause(
  before: [Task],
  after: [Task],
  calendar: Calendar,
  revised: Int,
) {
  require differ_in_one_length(before, after, revised)

  spec growth = after[revised].days - before[revised].days
  claim min(0, growth) <= length(after, calendar) - length(before, calendar) <= max(0, growth)

  claim if growth == 0 { keeps_finished_dates(before, after, calendar) }

  ends_grow_no_further(before, after, calendar, revised, before.size)
  ends_grow_no_further(after, before, calendar, revised, before.size)
}

pub spec fn differ_in_one_length(before: [Task], after: [Task], revised: Int) -> Bool {
  0 <= revised < before.size and before.size == after.size and every i in 0..before.size {
    before[i].id == after[i].id
      and before[i].prerequisites == after[i].prerequisites
      and before[i].not_before == after[i].not_before
      and (i == revised or before[i].days == after[i].days)
  }
}

// A new task never brings the launch forward, whatever it holds up.
pub proof fn adding_wins_nothing(
  before: [Task],
  after: [Task],
  calendar: Calendar,
  added: Task,
  holds_up: [Int],
) {
  require is_ordered(before) and is_ordered(after)
  require plan.adds_only(before, after, added, holds_up)
  claim length(before, calendar) <= length(after, calendar)

  prove keeps_all_work(before, after)

  no_task_ends_sooner(before, after, calendar, before.size)
}

// One that holds up nothing can't put it back by more than its length and its wait either.
pub proof fn adding_costs_at_most_its_days(
  before: [Task],
  after: [Task],
  calendar: Calendar,
  added: Task,
) {
  require after == before + [added]
  claim 0
    <= length(after, calendar) - length(before, calendar)
    <= added.days + wait_days(before, calendar, added)

  earlier_ends_stay(before, after, calendar, before.size)
}

// Dropping a task never puts the launch back, or brings it forward by more than its length and its
// wait.
pub proof fn dropping_wins_at_most_its_days(
  before: [Task],
  after: [Task],
  calendar: Calendar,
  at: Int,
) {
  require is_ordered(before) and plan.lacks_only(before, after, at)
  claim 0
    <= length(before, calendar) - length(after, calendar)
    <= before[at].days + wait_days(before, calendar, before[at])

  spec days = before[at].days + wait_days(before, calendar, before[at])
  ends_shrink_no_further(before, after, calendar, at, days, after.size)
}

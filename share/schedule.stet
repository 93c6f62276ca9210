// When a plan's tasks happen, and which of them control the launch. The server records moves with
// this, and the page previews them. Each list of days has one for each task, in the plan's order.
part proofs/schedule

import ./plan { Task, is_ordered }

// The limit of plan.Days, for the proofs.
const max_days = 999

// Each task starts just as its last prerequisite ends, or on day 0 if it has none.
spec fn is_on_time(tasks: [Task], ends: [Int], i: Int) -> Bool {
  opaque

  require 0 <= i < ends.size <= tasks.size

  start = ends[i] - tasks[i].days
  start >= 0
    and every j in 0..i {
      if tasks[i].prerequisites.has(tasks[j].id) { ends[j] <= start }
    }
    and (start == 0
      or any j in 0..i { tasks[i].prerequisites.has(tasks[j].id) and ends[j] == start })
}

// Each prerequisite is in the plan, and has ended by the time that the task starts. Unlike
// `is_on_time`, this doesn't go by where they are in the list.
spec fn waits_for_all(tasks: [Task], ends: [Int]) -> Bool {
  opaque

  require ends.size == tasks.size

  every i in 0..tasks.size {
    every id in tasks[i].prerequisites {
      any j in 0..tasks.size { tasks[j].id == id and ends[j] <= ends[i] - tasks[i].days }
    }
  }
}

// How many days have gone by when each task ends.
pub fn end_days(tasks: [Task]) -> List<Int> {
  claim result.size == tasks.size
  claim every i in 0..tasks.size { is_on_time(tasks, result, i) }
  claim if is_ordered(tasks) { waits_for_all(tasks, result) }

  // So a proof knows that no sum on a plan's length overflows.
  claim every end in result { 0 <= end <= tasks.size * max_days }

  var ends = List<Int>()
  for i, task in tasks {
    invariant ends.size == i and every end in ends { 0 <= end <= i * max_days }

    var start = 0
    for j in 0..i {
      invariant 0 <= start <= i * max_days

      if task.waits_for(tasks[j]) { start = max(start, ends[j]) }
    }

    ends.push(start + task.days)
  }

  ends
}

// How many days it takes to reach the launch, which is when the last task ends.
pub fn length(tasks: [Task]) -> Int {
  claim every end in end_days(tasks) { end <= result }
  claim if tasks.is_empty() { result == 0 } else { end_days(tasks).has(result) }

  end_days(tasks).max() else 0
}

// How many days longer each task could take before the launch would move.
pub fn slack_days(tasks: [Task]) -> List<Int> {
  ends = end_days(tasks)
  var latest_ends = List.filled(tasks.size, length(tasks))
  for i, task in reverse tasks {
    for j in 0..i {
      if task.waits_for(tasks[j]) {
        latest_ends[j] = min(latest_ends[j], latest_ends[i] - task.days)
      }
    }
  }

  List.filled_by(tasks.size, i => latest_ends[i] - ends[i])
}

// The positions of a chain of tasks that runs from day 0 to the launch with no gap. If several
// chains tie, this is one of them.
pub fn controlling_chain(tasks: [Task]) -> List<Int> {
  claim every i in result { 0 <= i < tasks.size }
  claim every n in 1..result.size { tasks[result[n]].prerequisites.has(tasks[result[n - 1]].id) }
  claim result.sum(i => days_at(tasks, i)) == length(tasks)
  claim result.is_empty() == tasks.is_empty()
  claim if result.last() is some(last) { end_days(tasks)[last] == length(tasks) }
  claim every n, i in result {
    end_days(tasks)[i] - tasks[i].days == if n == 0 { 0 } else { end_days(tasks)[result[n - 1]] }
  }

  ends = end_days(tasks)
  var chain = List<Int>(), day = length(tasks)
  for i, task in reverse tasks {
    invariant chain.sum(link => days_at(tasks, link)) + day == length(tasks)
    invariant chain.is_empty() or day == ends[chain[0]] - tasks[chain[0]].days
    invariant every n in 1..chain.size {
      ends[chain[n]] - tasks[chain[n]].days == ends[chain[n - 1]]
    }

    // Until the chain reaches day 0, its next link is among the tasks that are left.
    invariant day == 0 or any j in 0..i {
      ends[j] == day and (chain.is_empty() or tasks[chain[0]].waits_for(tasks[j]))
    }

    if ends[i] == day and (chain.is_empty() or tasks[chain[0]].waits_for(task)) {
      chain.insert(0, i)
      day -= task.days
    }
  }

  chain
}

spec fn days_at(tasks: [Task], i: Int) -> Int { tasks.get(i)?.days else 0 }

// A task that grows never brings the launch forward, or puts it back by more than it grew. The same
// goes the other way round for one that shrinks.
pub proof fn moves_no_further_than_its_cause(before: [Task], after: [Task], revised: Int) {
  require differ_in_one_length(before, after, revised)

  spec growth = after[revised].days - before[revised].days
  claim min(0, growth) <= length(after) - length(before) <= max(0, growth)

  ends_grow_no_further(before, after, revised, before.size)
  ends_grow_no_further(after, before, revised, before.size)
}

pub spec fn differ_in_one_length(before: [Task], after: [Task], revised: Int) -> Bool {
  0 <= revised < before.size and before.size == after.size and every i in 0..before.size {
    before[i].id == after[i].id
      and before[i].prerequisites == after[i].prerequisites
      and (i == revised or before[i].days == after[i].days)
  }
}

// A new task never brings the launch forward, whatever it holds up.
pub proof fn adding_wins_nothing(before: [Task], after: [Task], added: Task, holds_up: [Int]) {
  require is_ordered(before) and is_ordered(after)
  require plan.adds_only(before, after, added, holds_up)
  claim length(before) <= length(after)

  prove keeps_all_work(before, after)

  no_task_ends_sooner(before, after, before.size)
}

// One that holds up nothing can't put it back by more than its own length either.
pub proof fn adding_costs_at_most_its_length(before: [Task], after: [Task], added: Task) {
  require after == before + [added]
  claim 0 <= length(after) - length(before) <= added.days

  earlier_ends_stay(before, after, before.size)
}

// Dropping a task never puts the launch back, or brings it forward by more than its own length.
pub proof fn dropping_wins_at_most_its_length(before: [Task], after: [Task], at: Int) {
  require is_ordered(before) and plan.lacks_only(before, after, at)
  claim 0 <= length(before) - length(after) <= before[at].days

  ends_shrink_no_further(before, after, at, after.size)
}

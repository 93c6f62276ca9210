// The inductions behind schedule.stet's lemmas. Each is over the first `count` tasks.
part of schedule

proof fn ends_grow_no_further(
  before: [Task],
  after: [Task],
  calendar: Calendar,
  revised: Int,
  count: Int,
) {
  require differ_in_one_length(before, after, revised) and 0 <= count <= before.size

  spec growth = max(0, after[revised].days - before[revised].days)
  claim every i in 0..count {
    end_days(after, calendar)[i]
      <= end_days(before, calendar)[i] + (if i < revised { 0 } else { growth })
  }

  if count > 0 {
    ends_grow_no_further(before, after, calendar, revised, count - 1)
  }
}

proof fn earlier_ends_stay(before: [Task], after: [Task], calendar: Calendar, count: Int) {
  require 0 <= count <= before.size <= after.size and every i in 0..count { before[i] == after[i] }
  claim every i in 0..count {
    end_days(after, calendar)[i] == end_days(before, calendar)[i]
  }

  if count > 0 { earlier_ends_stay(before, after, calendar, count - 1) }
}

// Each task is still there, in any order, with its length, its date and at least its prerequisites.
spec fn keeps_all_work(before: [Task], after: [Task]) -> Bool {
  every was in before {
    any now in after {
      now.id == was.id
        and now.days == was.days
        and now.not_before == was.not_before
        and every id in was.prerequisites { now.prerequisites.has(id) }
    }
  }
}

proof fn no_task_ends_sooner(before: [Task], after: [Task], calendar: Calendar, count: Int) {
  require is_ordered(after) and keeps_all_work(before, after) and 0 <= count <= before.size
  claim every i in 0..count {
    every k in 0..after.size {
      if after[k].id == before[i].id {
        end_days(before, calendar)[i] <= end_days(after, calendar)[k]
      }
    }
  }

  if count > 0 { no_task_ends_sooner(before, after, calendar, count - 1) }
}

proof fn ends_shrink_no_further(
  before: [Task],
  after: [Task],
  calendar: Calendar,
  at: Int,
  days: Int,
  count: Int,
) {
  require is_ordered(before) and plan.lacks_only(before, after, at) and 0 <= count <= after.size
  require takes_at_most(before, end_days(before, calendar), at, days)
  claim every i in 0..count {
    shrinks_within(end_days(before, calendar), end_days(after, calendar), at, days, i)
  }

  if count > 0 {
    ends_shrink_no_further(before, after, calendar, at, days, count - 1)
    next_end_shrinks(
      before,
      after,
      calendar,
      end_days(before, calendar),
      end_days(after, calendar),
      at,
      days,
      count - 1,
    )
  }
}

// The task ends within `days` of the project's start, or of one of its prerequisites' ends.
spec fn takes_at_most(tasks: [Task], ends: [Int], at: Int, days: Int) -> Bool {
  require 0 <= at < tasks.size and ends.size == tasks.size

  days >= 0
    and (ends[at] <= days
      or any j in 0..at { tasks[at].waits_for(tasks[j]) and ends[at] <= ends[j] + days })
}

// The tasks before the dropped one stay put, and the others come forward by up to `days`.
spec fn shrinks_within(was: [Int], now: [Int], at: Int, days: Int, i: Int) -> Bool {
  require 0 <= i < now.size and was.size == now.size + 1

  if i < at { now[i] == was[i] } else { was[i + 1] - days <= now[i] <= was[i + 1] }
}

proof fn next_end_shrinks(
  before: [Task],
  after: [Task],
  calendar: Calendar,
  was: [Int],
  now: [Int],
  at: Int,
  days: Int,
  i: Int,
) {
  require is_ordered(before) and plan.lacks_only(before, after, at) and 0 <= i < after.size
  require was.size == before.size
    and now.size == after.size
    and takes_at_most(before, was, at, days)

  spec from = if i < at { i } else { i + 1 }

  require is_on_time(before, calendar, was, from)
    and is_on_time(before, calendar, was, at)
    and is_on_time(after, calendar, now, i)
  require every j in 0..i { shrinks_within(was, now, at, days, j) }

  claim shrinks_within(was, now, at, days, i)

  prove every j in 0..after.size {
    after[j].id == before[if j < at { j } else { j + 1 }].id
  }

  prove i >= at or not before[i].prerequisites.has(before[at].id)
  spec old_start = was[from] - before[from].days
  prove every j in 0..i {
    if after[i].prerequisites.has(after[j].id) { now[j] <= old_start }
  }
}

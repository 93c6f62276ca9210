// The lemmas behind plan.stet's claims.
part of plan

// Whether a task could come next, after those that are placed.
pub spec fn is_ready(placed: [Task], task: Task) -> Bool {
  not has_id(placed, task.id) and every id in task.prerequisites { has_id(placed, id) }
}

pub proof fn extends_order(placed: [Task], task: Task) {
  claim if is_ordered(placed) and is_ready(placed, task) { is_ordered(placed + [task]) }
}

// In a plan that's in order, the first task that hasn't been placed is ready.
proof fn one_is_ready(placed: [Task], whole: [Task]) {
  require is_ordered(whole) and placed.size < whole.size
  claim any task in whole { is_ready(placed, task) }

  if whole.find_where(task => not has_id(placed, task.id)) is some(at) {
    prove is_ready(placed, whole[at])
  } else {
    pigeonhole(whole, task => task.id, placed.map(task => task.id))
  }
}

proof fn filter_drops_one(tasks: [Task], at: Int, dropped: Task) {
  require 0 <= at < tasks.size and has_distinct_ids(tasks) and tasks[at].id == dropped.id
  claim tasks.filter(task => task.id != dropped.id) == tasks.without(at)

  prove tasks == tasks[..at] + [tasks[at]] + tasks[at + 1..]
  prove tasks[..at].filter(task => task.id != dropped.id) == tasks[..at]
  prove tasks[at + 1..].filter(task => task.id != dropped.id) == tasks[at + 1..]
}

// Whatever waited for the dropped task came after it, and so after its prerequisites too.
proof fn bypassing_keeps_order(tasks: [Task], rest: [Task], at: Int) {
  require is_ordered(tasks) and lacks_only(tasks, rest, at)
  claim is_ordered(rest)

  prove every i in 0..rest.size {
    rest[i].id == tasks[if i < at { i } else { i + 1 }].id
  }

  prove every j in 0..tasks.size {
    j == at or rest[if j < at { j } else { j - 1 }].id == tasks[j].id
  }

  prove every i in 0..rest.size {
    every id in rest[i].prerequisites {
      any j in 0..i { rest[j].id == id }
    }
  } by {
    spec was = if i < at { i } else { i + 1 }
    prove bypasses(tasks[was], rest[i], tasks[at])
    prove any j in 0..was { j != at and tasks[j].id == id }
  }
}

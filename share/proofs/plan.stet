// The lemmas behind plan.stet's claims.
part of plan

// Whether a task could come next, after those that are placed.
spec fn is_ready(placed: [Task], task: Task) -> Bool {
  not has_id(placed, task.id) and every id in task.prerequisites { has_id(placed, id) }
}

proof fn extends_order(placed: [Task], task: Task) {
  claim if is_ordered(placed) and is_ready(placed, task) { is_ordered(placed + [task]) }
}

// In a plan that's in order, the first task that hasn't been placed is ready.
proof fn one_is_ready(placed: [Task], whole: [Task]) {
  require is_ordered(whole) and placed.size < whole.size
  claim any task in whole { is_ready(placed, task) }

  if whole.find_where(task => not has_id(placed, task.id)) is none {
    // There are too few places for every task to have one.
    pigeonhole(whole, task => task.id, placed.map(task => task.id))
  }
}

proof fn filter_drops_one(tasks: [Task], at: Int, dropped: Task) {
  require 0 <= at < tasks.size and has_distinct_ids(tasks) and tasks[at].id == dropped.id
  claim tasks.filter(task => task.id != dropped.id) == tasks.without(at)
}

// Whatever waited for the dropped task came after it, and so after its prerequisites too.
proof fn bypassing_keeps_order(tasks: [Task], rest: [Task], at: Int) {
  require is_ordered(tasks) and lacks_only(tasks, rest, at)
  claim is_ordered(rest)

  prove every j in 0..tasks.size {
    j == at or rest[if j < at { j } else { j - 1 }].id == tasks[j].id
  }
}

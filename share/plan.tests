import ./schedule { Sketch, march, plan_from, task }

test "a task is moved after its prerequisites, and the others stay in order" {
  (first, second, third) = (task(1, 1, [3]), task(2, 1), task(3, 1))
  expect not is_in_order([first, second, third])
  expect put_in_order([first, second, third])?.map(it => it.id) == [2, 3, 1]
}

test "a circle, a missing prerequisite or a repeated id has no order" {
  plans: List<List<Task>> = [
    [task(1, 1, [1])],
    [task(1, 1, [3]), task(2, 1, [1]), task(3, 1, [2])],
    [task(1, 1, [9])],
    [task(1, 1), task(1, 2)],
  ]

  for tasks in plans {
    expect put_in_order(tasks) is none and not is_in_order(tasks)
  }
}

test "any plan can be put back in order, with the same tasks and launch" (sketches: List<Sketch>) {
  tasks = plan_from(sketches)
  expect put_in_order(tasks) == tasks
  ordered = put_in_order(tasks.reversed()) else panic("it has no circle")
  expect is_in_order(ordered) and ordered.sorted_by(it => -it.id) == tasks
  expect schedule.length(ordered, march) == schedule.length(tasks, march)
}

test "dropping a task closes the chain around it" {
  tasks = [task(1, 9), task(2, 1), task(3, 1, [1, 2]), task(4, 1, [2, 3])]
  expect without(tasks, tasks[2]) == [task(1, 9), task(2, 1), task(4, 1, [1, 2])]
}

test "dropping a task never wins more days than it took and waited, and never loses any" (
  sketches: List<Sketch>,
) {
  tasks = plan_from(sketches)
  for dropped in tasks {
    rest = without(tasks, dropped)
    expect is_in_order(rest)
    most = dropped.days + schedule.wait_days(tasks, march, dropped)
    expect 0 <= schedule.length(tasks, march) - schedule.length(rest, march) <= most
  }
}

test "a task is offered just the prerequisites that make no circle" (sketches: List<Sketch>) {
  tasks = plan_from(sketches)
  for at, waiting in tasks {
    harmless = tasks.filter(other => {
      var linked = copy tasks
      linked[at].prerequisites.push(other.id)
      put_in_order(linked) is not none
    })

    expect may_come_before(tasks, waiting.id) == harmless
  }
}

test "a task waits for just those that it couldn't come before" (sketches: List<Sketch>) {
  tasks = plan_from(sketches)
  for waiting in tasks {
    for other in tasks.filter(it => it != waiting) {
      expect all_waited_for(tasks, waiting).has(other.id)
        != may_come_before(tasks, other.id).has(waiting)
    }
  }
}

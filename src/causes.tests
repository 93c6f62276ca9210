// The proofs show that each true entry passes. These show that false ones don't.
import ../share/schedule { dated, march, task }

// Task 3 waits for 2, which waits for 1. Task 4 stands alone.
fn sample() -> List<Task> { [task(1, 1), task(2, 2, [1]), task(3, 3, [2]), task(4, 4)] }

fn passes(change: Change, task_id: Int, now: [Task]) -> Bool {
  is_whole_change(change, task_id, sample(), now)
}

// The sample, with these tasks in place of those that have their ids.
fn edited(tasks: [Task]) -> List<Task> {
  sample().filter(was => not tasks.any(now => now.id == was.id)) + tasks
}

test "an addition has to be of a new task, at its length, and of nothing else" {
  expect passes(:added(5), 5, edited([task(5, 5, [1])]))
  expect not passes(:added(6), 5, edited([task(5, 5)]))
  expect not passes(:added(4), 4, sample())
  extra = each(task(6, 1), task(4, 9), task(4, 4, [5]))
  expect not passes(:added(5), 5, edited([task(5, 5), extra]))
}

test "an addition changes no other task, except that those it names now wait for it" {
  (new, waiting, told) = (task(5, 5), task(3, 3, [2, 5]), Change.inserted(5, ["Task 3"]))
  expect passes(told, 5, edited([new, waiting]))
  expect not passes(:inserted(6, ["Task 3"]), 5, edited([new, waiting]))
  expect not passes(told, 5, edited([new]))
  expect not passes(told, 5, edited([new, waiting, task(4, 4, [5])]))
  expect not passes(:inserted(5, ["Task 3", "Task 4"]), 5, edited([new, waiting]))
  for altered in [task(3, 3, [5]), task(3, 3, [2, 4, 5]), task(3, 9, [2, 5])] {
    expect not passes(told, 5, edited([new, altered]))
  }

  expect not passes(told, 5, edited([new, Task { ..waiting, owner: 1 }]))
  expect not passes(told, 5, edited([new, waiting, Task { ..task(4, 4), is_finished: true }]))
  expect not passes(:added(5), 5, edited([new, Task { ..task(4, 4), title: "Other" }]))
}

test "a revision has to change that length, and nothing else" {
  expect passes(:revised(2, 9), 2, edited([task(2, 9, [1])]))
  expect not passes(:revised(2, 2), 2, sample())
  expect not passes(:revised(2, 9), 2, edited([task(2, 9)]))
  expect not passes(:revised(2, 9), 2, edited([task(2, 9, [1]), task(4, 4, [3])]))
}

test "so does a take-back, and it has to give both lengths" {
  expect passes(:took_back(1, 2, 9), 2, edited([task(2, 9, [1])]))
  expect not passes(:took_back(1, 3, 9), 2, edited([task(2, 9, [1])]))
  expect not passes(:took_back(1, 2, 8), 2, edited([task(2, 9, [1])]))
  for now in [[task(2, 9)], [dated(9, task(2, 9, [1]))]] {
    expect not passes(:took_back(1, 2, 9), 2, edited(now))
  }

  expect not passes(:took_back(1, 2, 9), 2, edited([task(2, 9, [1]), task(4, 5)]))
}

test "a relinking has to list just the prerequisites that came and went" {
  (now, told) = (edited([task(3, 3, [4])]), Change.relinked(["Task 4"], ["Task 2"]))
  expect passes(told, 3, now)
  expect not passes(:relinked(["Task 2"], ["Task 4"]), 3, now)
  expect not passes(:relinked(["Task 4"], []), 3, now)
  expect not passes(:relinked(["Task 1", "Task 4"], ["Task 2"]), 3, now)
  expect not passes(:relinked([], []), 3, sample())
  expect not passes(told, 3, edited([task(3, 9, [4])]))
  expect not passes(told, 3, edited([task(3, 3, [4]), task(2, 2)]))
}

test "a drop has to close the chain, and do nothing else" {
  closed = [task(1, 1), task(3, 3, [1]), task(4, 4)]
  expect passes(:dropped(2), 2, closed)
  expect not passes(:dropped(9), 2, closed)
  expect not passes(:dropped(2), 2, closed[..2])
  expect not passes(:dropped(2), 2, closed + [task(5, 5)])
  expect not passes(:dropped(2), 2, [task(1, 1), task(3, 3, [1]), task(4, 4, [1])])
  third = each(task(3, 3), task(3, 3, [1, 4]), task(3, 9, [1]))
  expect not passes(:dropped(2), 2, [task(1, 1), task(4, 4), third])

  forked = [task(1, 1), task(2, 2), task(3, 3, [1, 2])]
  expect not is_whole_change(:dropped(2), 2, forked, [task(1, 1), task(3, 3)])
}

test "an addition has to give its date, if it has one" {
  (now, date) = (edited([dated(9, task(5, 5))]), march.date_of(9))
  expect passes(:added_with_date(5, [], date), 5, now)
  expect not passes(:added_with_date(5, [], march.date_of(8)), 5, now)
  expect not passes(:added_with_date(6, [], date), 5, now)
  expect not passes(:added_with_date(5, ["Task 3"], date), 5, now)
  expect not passes(:added(5), 5, now) and not passes(:inserted(5, []), 5, now)
}

test "a new date has to give the old and new ones, and change nothing else" {
  (date, redated) = (march.date_of(9), dated(9, task(2, 2, [1])))
  expect passes(:redated(none, date), 2, edited([redated]))
  expect not passes(:redated(march.date_of(8), date), 2, edited([redated]))
  expect not passes(:redated(none, march.date_of(8)), 2, edited([redated]))
  expect not passes(:redated(none, none), 2, sample())
  expect not passes(:redated(none, date), 2, edited([dated(9, each(task(2, 9, [1]), task(2, 2)))]))
  expect not passes(:redated(none, date), 2, edited([redated, dated(9, task(4, 4))]))
}

test "no other kind of entry can hide a new date" {
  expect not passes(:revised(2, 9), 2, edited([dated(9, task(2, 9, [1]))]))
  expect not passes(:relinked([], ["Task 1"]), 2, edited([dated(9, task(2, 2))]))
  expect not passes(:dropped(2), 2, [task(1, 1), dated(9, task(3, 3, [1])), task(4, 4)])
}

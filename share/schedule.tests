import time { Date }
import ./plan { Days }

// Every day counts, so day 0 is March 1 and day 9 is March 10.
pub const march = Calendar { start: Date { year: 2027, month: 3, day: 1 }, workweek: :every_day }

pub fn task(id: Int, days: Days, prerequisites: [Int] = []) -> Task {
  Task { id, title: "Task {id}", owner: 0, days, prerequisites }
}

// The task, which may not start before this day of `march`.
pub fn dated(day: Int, undated: Task) -> Task { Task { ..undated, not_before: march.date_of(day) } }

// Short lengths make ties common. Each link picks one of the earlier tasks.
pub type ShortDays = Int where 1 <= it <= 4
pub type NearDay = Int where -2 <= it <= 12
pub data Sketch { days: ShortDays, links: [u8?; 3], not_before: NearDay? }

pub fn plan_from(sketches: [Sketch]) -> List<Task> {
  var tasks = List<Task>()
  for i, sketch in sketches[..min(sketches.size, 12)] {
    links = sketch.links.filter_map(link => if i > 0 {
      link.map(n => tasks[Int(n) % i].id)
    } else {
      none
    })

    undated = task(100 - i, sketch.days, links)
    tasks.push(if sketch.not_before is some(day) { dated(day, undated) } else { undated })
  }

  tasks
}

// A slow model, which tries every path.
fn longest_path_to(tasks: [Task], last: Task) -> Int {
  earlier = tasks.filter(other => last.prerequisites.has(other.id))
  own_day = time.days_between(march.start, last.not_before else march.start)
  last.days + max(own_day, earlier.map(other => longest_path_to(tasks, other)).max() else 0)
}

test "the longer side of a diamond controls the launch" {
  tasks = [task(1, 5), task(2, 7, [1]), task(3, 10, [1]), task(4, 3, [2, 3]), task(5, 2)]
  expect end_days(tasks, march) == [5, 12, 15, 18, 2] and length(tasks, march) == 18
  expect slack_days(tasks, march) == [0, 3, 0, 0, 16]
  expect controlling_chain(tasks, march) == [0, 2, 3]
}

test "a task isn't in the chain just because it ends on the right day" {
  expect controlling_chain([task(1, 5), task(2, 5), task(3, 1, [1])], march) == [0, 2]
}

test "a task waits for the later of its date and its prerequisites" {
  (day, end, wait) = each((-3, 7, 0), (5, 7, 0), (6, 8, 1), (20, 22, 15))
  tasks = [task(1, 5), dated(day, task(2, 2, [1]))]
  expect end_days(tasks, march) == [5, end] and wait_days(tasks, march, tasks[1]) == wait
  expect wait_days(tasks, march, dated(day, task(3, 1))) == max(day, 0)
}

test "the chain begins at a date only if no prerequisite holds its task back too" {
  expect controlling_chain([task(1, 5), dated(5, task(2, 2, [1]))], march) == [0, 1]
  expect controlling_chain([task(1, 5), dated(6, task(2, 2, [1]))], march) == [1]
}

test "an empty plan takes no time" {
  expect length([], march) == 0
    and controlling_chain([], march).is_empty()
    and slack_days([], march).is_empty()
}

test "each task ends with the longest path to it" (sketches: List<Sketch>) {
  tasks = plan_from(sketches)
  expect end_days(tasks, march) == tasks.map(last => longest_path_to(tasks, last))
}

test "a task can use all its slack for free, and the next day costs one" (sketches: List<Sketch>) {
  tasks = plan_from(sketches)
  for i, slack in slack_days(tasks, march) {
    var delayed = copy tasks
    delayed[i].days += slack
    expect length(delayed, march) == length(tasks, march)
    delayed[i].days += 1
    expect length(delayed, march) == length(tasks, march) + 1
  }
}

import ./plan { Days }

pub fn task(id: Int, days: Days, prerequisites: [Int] = []) -> Task {
  Task { id, title: "Task {id}", owner: 0, days, prerequisites }
}

// Short lengths make ties common. Each link picks one of the earlier tasks.
pub type ShortDays = Int where 1 <= it <= 4
pub data Sketch { days: ShortDays, links: [u8?; 3] }

pub fn plan_from(sketches: [Sketch]) -> List<Task> {
  var tasks = List<Task>()
  for i, sketch in sketches[..min(sketches.size, 12)] {
    links = sketch.links.filter_map(link => if i > 0 {
      link.map(n => tasks[Int(n) % i].id)
    } else {
      none
    })

    tasks.push(task(100 - i, sketch.days, links))
  }

  tasks
}

// A slow model, which tries every path.
fn longest_path_to(tasks: [Task], last: Task) -> Int {
  earlier = tasks.filter(other => last.prerequisites.has(other.id))
  last.days + (earlier.map(other => longest_path_to(tasks, other)).max() else 0)
}

test "the longer side of a diamond controls the launch" {
  tasks = [task(1, 5), task(2, 7, [1]), task(3, 10, [1]), task(4, 3, [2, 3]), task(5, 2)]
  expect end_days(tasks) == [5, 12, 15, 18, 2] and length(tasks) == 18
  expect slack_days(tasks) == [0, 3, 0, 0, 16]
  expect controlling_chain(tasks) == [0, 2, 3]
}

test "a task isn't in the chain just because it ends on the right day" {
  expect controlling_chain([task(1, 5), task(2, 5), task(3, 1, [1])]) == [0, 2]
}

test "an empty plan takes no time" {
  expect length([]) == 0 and controlling_chain([]).is_empty() and slack_days([]).is_empty()
}

test "each task ends with the longest path to it" (sketches: List<Sketch>) {
  tasks = plan_from(sketches)
  expect end_days(tasks) == tasks.map(last => longest_path_to(tasks, last))
}

test "a task can use all its slack for free, and the next day costs one" (sketches: List<Sketch>) {
  tasks = plan_from(sketches)
  for i, slack in slack_days(tasks) {
    var delayed = copy tasks
    delayed[i].days += slack
    expect length(delayed) == length(tasks)
    delayed[i].days += 1
    expect length(delayed) == length(tasks) + 1
  }
}

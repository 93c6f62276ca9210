import ./schedule { Sketch, march, plan_from, task }

fn finished(open: Task) -> Task { Task { ..open, is_finished: true } }

test "an overdue task pushes back the unfinished ones after it, but not past a finished one" {
  today = march.date_of(9)
  expect end_days([task(1, 2), task(2, 3, [1]), task(3, 9, [2])], march, today) == [10, 13, 22]
  expect end_days([task(1, 2), finished(task(2, 3, [1])), task(3, 9, [2])], march, today)
    == [10, 5, 14]
}

type NearDay = Int where -2 <= it <= 30

test "with nothing finished, it's as if each overdue task were revised in turn to end today" (
  sketches: List<Sketch>,
  day: NearDay,
) {
  tasks = plan_from(sketches)
  var revised = copy tasks
  for i in 0..tasks.size {
    while schedule.end_days(revised, march)[i] <= day { revised[i].days += 1 }
  }

  expect length(tasks, march, march.date_of(day)) == schedule.length(revised, march)
}

type Margin = Int where 0 <= it <= 3

test "a promise is at risk from just the day that overdue work would miss it" (
  sketches: List<Sketch>,
  marks: [Bool; 12],
  margin: Margin,
) {
  var tasks = plan_from(sketches)
  for i in 0..tasks.size { tasks[i].is_finished = marks[i] }
  calendar = Calendar { ..march, workweek: :weekdays }
  promised_length = schedule.length(tasks, calendar) + margin
  last_safe_day = at_risk_after(tasks, calendar, calendar.end_date(promised_length))
  for today in march.date_of(-3).through(march.date_of(100)) {
    expect (length(tasks, calendar, today) > promised_length)
      == (last_safe_day is some(day) and today > day)
  }
}

// A project's schedule as it stands, which everyone on its team can read.
import time { Date }
import server/backend { User }
import ../share/calendar { Calendar }
import ../share/plan { Task }
import ../share/schedule
import ./access { Viewer }
import ./state { State }

// The project's days from `start` up to, but not including, `end`.
pub data Span { start: Int, end: Int }

// `promised` is none for a task that wasn't part of a promise.
pub data ScheduledTask {
  task: Task,
  owner: Text,
  span: Span,
  promised: Span?,
  slack: Int,
  may_revise: Bool,
}

// `launch` is none until there's a task. `chain` has positions in `tasks`, from first to last.
pub data Forecast {
  calendar: Calendar,
  launch: Date?,
  promised: Date?,
  days_late: Int,
  tasks: List<ScheduledTask>,
  chain: List<Int>,
}

// The days late are the distance between the two dates that are shown.
pub spec fn Forecast.has_true_distance(self) -> Bool {
  if @launch is some(launch) and @promised is some(promised) {
    @days_late == @calendar.day_of(launch) - @calendar.day_of(promised)
  }
}

// Each task takes its length, and starts on the first day that its prerequisites and its date
// allow.
pub spec fn Forecast.has_true_spans(self) -> Bool {
  opaque

  every row in @tasks {
    row.span.end - row.span.start == row.task.days
      and row.span.start >= @first_day(row)
      and (every id in row.task.prerequisites {
        any other in @tasks { other.task.id == id and other.span.end <= row.span.start }
      })
      and (row.span.start == @first_day(row) or @follows_on(row))
  }
}

spec fn Forecast.first_day(self, row: ScheduledTask) -> Int {
  if row.task.not_before is some(date) { max(0, @calendar.day_of(date)) } else { 0 }
}

// It starts just as one of its prerequisites ends.
spec fn Forecast.follows_on(self, row: ScheduledTask) -> Bool {
  any other in @tasks {
    row.task.waits_for(other.task) and other.span.end == row.span.start
  }
}

// The chain runs to the launch, from day 0 or from a task that only its date holds back. Each of
// its other tasks waits for the one before and starts as that ends, and no task ends after it.
pub spec fn Forecast.has_true_chain(self) -> Bool {
  opaque

  last = @chain.last() else return @tasks.is_empty()
  (every at in @chain { 0 <= at < @tasks.size })
    and @tasks[@chain[0]].span.start == @first_day(@tasks[@chain[0]])
    and not @follows_on(@tasks[@chain[0]])
    and @launch == @calendar.end_date(@tasks[last].span.end)
    and (every row in @tasks { row.span.end <= @tasks[last].span.end })
    and every n in 1..@chain.size {
      @tasks[@chain[n]].task.prerequisites.has(@tasks[@chain[n - 1]].task.id)
        and @tasks[@chain[n]].span.start == @tasks[@chain[n - 1]].span.end
    }
}

export query get(user: User, db: State, id: Text) -> Forecast {
  claim if succeeds and db.is_valid() {
    result.has_true_distance() and result.has_true_spans() and result.has_true_chain()
  }

  Forecast(access.as_teammate(db, user, id))
}

pub fn Forecast.new(viewer: Viewer) -> Forecast {
  claim result.days_late == viewer.project.days_late
  claim result.launch
    == if viewer.project.tasks.is_empty() { none } else { some(viewer.project.launch()) }
  claim result.promised == viewer.project.promise?.launch
  claim if viewer.project.is_in_balance() { result.has_true_distance() }
  claim if viewer.project.is_sound() { result.has_true_spans() }
  claim if viewer.project.is_sound() { result.has_true_chain() }

  saved = viewer.project
  shown = Forecast {
    calendar: saved.calendar,
    launch: if not saved.tasks.is_empty() { saved.launch() } else { none },
    promised: saved.promise?.launch,
    days_late: saved.days_late,
    tasks: scheduled_tasks(viewer),
    chain: schedule.controlling_chain(saved.tasks, saved.calendar),
  }

  spec ends = schedule.end_days(saved.tasks, saved.calendar)
  prove if saved.is_sound() {
    every i, row in shown.tasks {
      shown.first_day(row) == schedule.first_day(saved.tasks[i], saved.calendar)
        and shown.follows_on(row) == schedule.follows_on(saved.tasks, ends, i)
    }
  }

  shown
}

fn scheduled_tasks(viewer: Viewer) -> List<ScheduledTask> {
  spec tasks = viewer.project.tasks
  claim result.size == tasks.size and every i, row in result { row.task == tasks[i] }
  claim if plan.has_distinct_ids(tasks) {
    every i, row in result {
      row.span.end == schedule.end_days(tasks, viewer.project.calendar)[i]
        and row.span.start == row.span.end - tasks[i].days
    }
  }

  saved = viewer.project
  spans = spans_by_id(saved.tasks, saved.calendar)
  slack = schedule.slack_days(saved.tasks, saved.calendar)
  promised_spans = spans_by_id(saved.promise?.tasks else [], saved.calendar)
  List.filled_by(saved.tasks.size, i => {
    task = saved.tasks[i]
    ScheduledTask {
      task,
      owner: saved.owner_of(task).name,
      span: spans[task.id],
      promised: promised_spans.get(task.id),
      slack: slack[i],
      may_revise: viewer.may_revise(task),
    }
  })
}

fn spans_by_id(tasks: [Task], calendar: Calendar) -> Map<Int, Span> {
  claim if plan.has_distinct_ids(tasks) {
    every i, task in tasks {
      result.get(task.id) is some(span)
        and span.end == schedule.end_days(tasks, calendar)[i]
        and span.start == span.end - task.days
    }
  }

  var spans = Map<Int, Span>()
  for i, end in schedule.end_days(tasks, calendar) {
    spans[tasks[i].id] = Span { start: end - tasks[i].days, end }
  }

  spans
}

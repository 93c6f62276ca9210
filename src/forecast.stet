// A project's schedule as it stands, which everyone on its team can read.
import time { Date }
import server/backend { User }
import ../share/calendar { Calendar }
import ../share/plan { Task }
import ../share/schedule
import ./access { Viewer }
import ./state { State }

// The project's days from `start` up to, but not including, `end`.
pub data Span { start: Int, end: Int }

// `promised` is none for a task that wasn't part of a promise.
pub data ScheduledTask {
  task: Task,
  owner: Text,
  span: Span,
  promised: Span?,
  slack: Int,
  may_revise: Bool,
}

// `launch` is none until there's a task. `chain` has positions in `tasks`, from first to last.
pub data Forecast {
  calendar: Calendar,
  launch: Date?,
  promised: Date?,
  days_late: Int,
  tasks: List<ScheduledTask>,
  chain: List<Int>,
}

export query get(user: User, db: State, id: Text) -> Forecast {
  Forecast(access.as_teammate(db, user, id))
}

pub fn Forecast.new(viewer: Viewer) -> Forecast {
  saved = viewer.project
  Forecast {
    calendar: saved.calendar,
    launch: if not saved.tasks.is_empty() { saved.launch() } else { none },
    promised: saved.promise?.launch,
    days_late: saved.days_late,
    tasks: scheduled_tasks(viewer),
    chain: schedule.controlling_chain(saved.tasks),
  }
}

fn scheduled_tasks(viewer: Viewer) -> List<ScheduledTask> {
  saved = viewer.project
  (spans, slack) = (spans_by_id(saved.tasks), schedule.slack_days(saved.tasks))
  promised_spans = spans_by_id(saved.promise?.tasks else [])
  List.filled_by(saved.tasks.size, i => {
    task = saved.tasks[i]
    ScheduledTask {
      task,
      owner: saved.owner_of(task).name,
      span: spans[task.id],
      promised: promised_spans.get(task.id),
      slack: slack[i],
      may_revise: viewer.may_revise(task),
    }
  })
}

fn spans_by_id(tasks: [Task]) -> Map<Int, Span> {
  var spans = Map<Int, Span>()
  for i, end in schedule.end_days(tasks) {
    spans[tasks[i].id] = Span { start: end - tasks[i].days, end }
  }

  spans
}

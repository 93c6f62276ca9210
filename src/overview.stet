// Where a project's time went. This is one query, so that its totals and its forecast are always
// from the same moment.
import server/backend { User }
import ../share/plan { Task }
import ./access
import ./forecast { Forecast }
import ./ledger { Line }
import ./state { State }

pub data TaskTotal {
  key task_id: Int,
  title: Text,
  is_dropped: Bool,
  lost: Int = 0,
  won_back: Int = 0,
}

pub data Overview {
  forecast: Forecast,
  promised_at: Moment?,
  totals: List<TaskTotal>,  // For each task that has moved the launch, with the costliest first.
  latest: List<Line>,
  latest_moves: List<Line>,
}

export query get(user: User, db: State, id: Text) -> Overview {
  viewer = access.as_teammate(db, user, id)
  lines = ledger.read_lines(db, viewer)
  Overview {
    forecast: Forecast(viewer),
    promised_at: viewer.project.promise?.made_at,
    totals: totals_by_task(lines, viewer.project.tasks),
    latest: last_few(lines, 5),
    latest_moves: last_few(lines.filter(line => line.moved != 0), 10),
  }
}

fn totals_by_task(lines: [Line], tasks: [Task]) -> List<TaskTotal> {
  // A task goes by the title that it has now, or else by its last.
  var titles = Map.of(lines, line => (line.task_id, copy line.title))
  for task in tasks { titles[task.id] = task.title }
  planned = Set.of(tasks.map(task => task.id))

  var totals = Map<Int, TaskTotal>()
  for Line { task_id, moved, .. } in lines {
    if moved == 0 { continue }
    blank = TaskTotal { task_id, title: titles[task_id], is_dropped: not planned.has(task_id) }
    edit total = totals.get_or_insert(task_id, blank)
    if moved > 0 { total.lost += moved } else { total.won_back -= moved }
  }

  totals.values().sorted_by(total => total.won_back - total.lost)
}

fn last_few(lines: [Line], count: Int) -> List<Line> { lines[max(0, lines.size - count)..] }

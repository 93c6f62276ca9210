// Where a project's time went. This is one query, so that its totals and its forecast are always
// from the same moment.
import server/backend { User }
import ../share/plan { Task }
import ./access
import ./forecast { Forecast }
import ./ledger { Line }
import ./state { State }

pub data TaskTotal {
  key task_id: Int,
  title: Text,
  is_dropped: Bool,
  lost: Int = 0,
  won_back: Int = 0,
}

pub data Overview {
  forecast: Forecast,
  promised_at: Moment?,
  totals: List<TaskTotal>,  // For each task that has moved the launch, with the costliest first.
  latest: List<Line>,
  latest_moves: List<Line>,
}

export query get(user: User, db: State, id: Text) -> Overview {
  // Every part of the screen agrees with the forecast.
  claim if succeeds and db.is_valid() {
    result.forecast.has_true_distance() and result.forecast.has_true_spans()
  }

  claim if succeeds and db.is_valid() {
    result.totals.sum(total => total.lost - total.won_back) == result.forecast.days_late
  }

  claim if succeeds and db.is_valid() { ledger.ends_at(result.latest, result.forecast) }
  claim if succeeds and db.is_valid() {
    (result.latest_moves.last()?.days_late else 0) == result.forecast.days_late
  }

  // The totals are those of the whole ledger.
  claim if succeeds and ledger.lines(user, db, id) returns whole {
    every total in result.totals { is_total_of(total, whole) }
  }

  viewer = access.as_teammate(db, user, id)
  lines = ledger.read_lines(db, viewer)
  proof last_move_has_the_balance(lines)
  Overview {
    forecast: Forecast(viewer),
    promised_at: viewer.project.promise?.made_at,
    totals: totals_by_task(lines, viewer.project.tasks),
    latest: last_few(lines, 5),
    latest_moves: last_few(lines.filter(line => line.moved != 0), 10),
  }
}

// A total has just its own task's slips and recoveries, and that task has moved the launch.
spec fn is_total_of(total: TaskTotal, lines: [Line]) -> Bool {
  total.lost == days_lost(total.task_id, lines)
    and total.won_back == days_won_back(total.task_id, lines)
    and any line in lines { line.task_id == total.task_id and line.moved != 0 }
}

spec fn days_lost(task_id: Int, lines: [Line]) -> Int {
  lines.sum(line => if line.task_id == task_id { max(line.moved, 0) } else { 0 })
}

spec fn days_won_back(task_id: Int, lines: [Line]) -> Int {
  lines.sum(line => if line.task_id == task_id { max(-line.moved, 0) } else { 0 })
}

fn totals_by_task(lines: [Line], tasks: [Task]) -> List<TaskTotal> {
  claim result.sum(total => total.lost - total.won_back) == lines.sum(line => line.moved)
  claim every total in result { is_total_of(total, lines) }
  claim every line in lines {
    line.moved == 0 or any total in result { total.task_id == line.task_id }
  }

  claim result.all_distinct(total => total.task_id)

  // A task goes by the title that it has now, or else by its last.
  var titles = Map.of(lines, line => (line.task_id, copy line.title))
  for task in tasks { titles[task.id] = task.title }
  planned = Set.of(tasks.map(task => task.id))

  var totals = Map<Int, TaskTotal>()
  for at, Line { task_id, moved, .. } in lines {
    invariant totals.values().sum(it => it.lost - it.won_back) == lines[..at].sum(it => it.moved)
    invariant every id, so_far in totals {
      so_far.task_id == id and is_total_of(so_far, lines[..at])
    }

    invariant every line in lines[..at] { line.moved == 0 or totals.has(line.task_id) }

    if moved == 0 { continue }
    blank = TaskTotal { task_id, title: titles[task_id], is_dropped: not planned.has(task_id) }
    edit total = totals.get_or_insert(task_id, blank)
    if moved > 0 { total.lost += moved } else { total.won_back -= moved }
  }

  totals.values().sorted_by(total => total.won_back - total.lost)
}

fn last_few(lines: [Line], count: Int) -> List<Line> { lines[max(0, lines.size - count)..] }

proof fn last_move_has_the_balance(lines: [Line]) {
  require ledger.has_running_balance(lines)
  claim (lines.filter(line => line.moved != 0).last()?.days_late else 0)
    == lines.sum(line => line.moved)

  if lines.size > 0 { last_move_has_the_balance(lines[..lines.size - 1]) }
}

// Where a project's time went. This is one query, so that its totals and its forecast are always
// from the same moment.
import server/backend { User }
import ../share/plan { Task }
import ./access
import ./counting { without_take_backs }
import ./entry { Charge }
import ./forecast { Forecast }
import ./ledger
import ./line { Line }
import ./state { State }

pub data TaskTotal {
  key task_id: Int,
  title: Text,
  is_dropped: Bool,
  lost: Int = 0,
  won_back: Int = 0,
}

pub data Overview {
  forecast: Forecast,
  promised_at: Moment?,
  totals: List<TaskTotal>,  // For each task that has moved the launch, with the costliest first.
  latest: List<Line>,
  latest_moves: List<Line>,  // With the days and balances that `without_take_backs` gives.
}

export query get(user: User, db: State, id: Text) -> Overview {
  // Every part of the screen agrees with the forecast.
  claim if succeeds and db.is_valid() {
    result.forecast.has_true_distance()
      and result.forecast.has_true_spans()
      and result.forecast.has_true_chain()
  }

  claim if succeeds and db.is_valid() {
    result.totals.sum(total => total.lost - total.won_back) == result.forecast.days_late
  }

  claim if succeeds and db.is_valid() { ledger.ends_at(result.latest, result.forecast) }
  claim if succeeds and db.is_valid() {
    (result.latest_moves.last()?.days_late else 0) == result.forecast.days_late
  }

  claim if succeeds and access.as_teammate(db, user, id) returns reader {
    every line in result.latest { line.has_true_author(db, reader) }
  }

  // The totals are those of the whole ledger, apart from what was taken back.
  claim if succeeds
      and access.as_teammate(db, user, id) returns reader
      and without_take_backs(db, reader, reader.charges(db)) returns whole {
    every total in result.totals { is_total_of(total, whole) }
  }

  viewer = access.as_teammate(db, user, id)
  charges = viewer.charges(db)
  counted = without_take_backs(db, viewer, charges)
  moves = counted.filter(charge => charge.moved != 0)
  proof last_move_has_the_balance(counted)
  Overview {
    forecast: Forecast(viewer),
    promised_at: viewer.project.promise?.made_at,
    totals: totals_by_task(counted, viewer.project.tasks, number => viewer.entry(db, number).title),
    latest: line.read_all(db, viewer, last_few(charges, 5)),
    latest_moves: line.read_all(db, viewer, last_few(moves, 10)),
  }
}

// A total has just its own task's slips and recoveries, and that task has moved the launch.
spec fn is_total_of(total: TaskTotal, charges: [Charge]) -> Bool {
  total.lost == days_lost(total.task_id, charges)
    and total.won_back == days_won_back(total.task_id, charges)
    and any charge in charges { charge.task_id == total.task_id and charge.moved != 0 }
}

spec fn days_lost(task_id: Int, charges: [Charge]) -> Int {
  charges.sum(charge => if charge.task_id == task_id { max(charge.moved, 0) } else { 0 })
}

spec fn days_won_back(task_id: Int, charges: [Charge]) -> Int {
  charges.sum(charge => if charge.task_id == task_id { max(-charge.moved, 0) } else { 0 })
}

fn totals_by_task(
  charges: [Charge],
  tasks: [Task],
  title_in_entry: fn(Int) -> Text,
) -> List<TaskTotal> {
  claim result.sum(total => total.lost - total.won_back) == charges.sum(charge => charge.moved)
  claim every total in result { is_total_of(total, charges) }
  claim every charge in charges {
    charge.moved == 0 or any total in result { total.task_id == charge.task_id }
  }

  claim result.all_distinct(total => total.task_id)

  // A task goes by the title that it has now, or else by its last.
  titles = Map.of(tasks, task => (task.id, Text(task.title)))
  last_entries = Map.of(charges, charge => (charge.task_id, charge.number))

  var totals = Map<Int, TaskTotal>()
  for at, Charge { task_id, moved, .. } in charges {
    invariant totals.values().sum(it => it.lost - it.won_back) == charges[..at].sum(it => it.moved)
    invariant every id, so_far in totals {
      so_far.task_id == id and is_total_of(so_far, charges[..at])
    }

    invariant every charge in charges[..at] { charge.moved == 0 or totals.has(charge.task_id) }

    if moved == 0 { continue }
    title = titles.get(task_id) else title_in_entry(last_entries[task_id])
    blank = TaskTotal { task_id, title, is_dropped: not titles.has(task_id) }
    edit total = totals.get_or_insert(task_id, blank)
    if moved > 0 { total.lost += moved } else { total.won_back -= moved }
  }

  totals.values().sorted_by(total => total.won_back - total.lost)
}

fn last_few(charges: [Charge], count: Int) -> List<Charge> {
  charges[max(0, charges.size - count)..]
}

proof fn last_move_has_the_balance(charges: [Charge]) {
  require entry.has_true_balances(charges)
  claim (charges.filter(charge => charge.moved != 0).last()?.days_late else 0)
    == charges.sum(charge => charge.moved)

  if charges.size > 0 { last_move_has_the_balance(charges[..charges.size - 1]) }
}

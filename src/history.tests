// Plays a drawn history on the server and on model.tests, from the draft onward. They have to
// accept the same changes, and show a sponsor the same after each.
import calls { CallError, Edit, Seen }
import time { Date }
import server/scenarios { TestClient, kill, move_clock, start }
import ../share/plan { Task }
import ./account { signed_in }
import ./cast { Cast }
import ./forecast { Forecast, Span }
import ./ledger
import ./line { Line }
import ./main { play }
import ./model { Model, Person }
import ./overview
import ./planning { TaskDetails }
import ./revisions { Estimate }
import ./take_backs

with scenarios

// Short lengths make ties common. A pick stands for one of the tasks that the plan has by then.
type ShortDays = Int where 1 <= it <= 6
type Pick = Int where 0 <= it <= 11
type NearDay = Int where -2 <= it <= 25  // The days after March 1, including weekends.

data NewTask {
  owner: Person,
  days: ShortDays,
  links: [Pick?; 3],
  holds_up: [Pick?; 2],
  date: NearDay?,
}

// A part that's none stays as it is.
data Update { is_renamed: Bool, owner: Person?, links: [Pick?; 2]?, date: NearDay? }

type Action =
  | add(NewTask)
  | drop
  | update(Update)
  | relink([Pick?; 2])
  | redate(NearDay?)
  | resize(ShortDays)
  | revise(ShortDays)
  | revise_by_date(NearDay)
  | finish(Lateness)
  | finish_next(Lateness)  // Of the first task that's unfinished, which is seldom refused.
  | reopen
  | take_back(Recency)

type Lateness = Int where -3 <= it <= 3
type Recency = Int where 0 <= it <= 3  // How many entries are newer.
type Hours = Int where 0 <= it <= 60

// If `first_try` is refused, the manager tries too, so that most steps change something.
data Step { pick: Pick, action: Action, first_try: Person, later_by: Hours }

test "the server agrees with a plain model, whoever changes whatever" (
  planned: [NewTask; 4],
  drafted: [Step; 4],
  promised: [Step; 20],
) {
  set_time_limit(5m)
  play(() => {
    var atlas = cast.with_team()
    var plain = Model {}
    for task in planned { _ = add(atlas, edit plain, :ann, task) }
    for step in drafted { play_step(atlas, edit plain, step) }
    expect add(atlas, edit plain, :ann, NewTask { ..planned[0], owner: :bo, holds_up: [none; 2] })
    atlas.ann.send(atlas.promising())
    plain.promised = plain.tasks
    for step in promised {
      let_time_pass(edit atlas, edit plain, step.later_by)
      play_step(atlas, edit plain, step)
    }

    kill()
    start([])
    compare(atlas, plain)
  })
}

// Among all those actions a take-back is seldom in time, so these histories have little else.
data Report {
  pick: Pick,
  days: ShortDays,
  taken_back: Recency?,
  first_try: Person,
  later_by: FewHours,
}

type FewHours = Int where 0 <= it <= 12

test "it also agrees when revisions and take-backs come close together" (
  planned: [NewTask; 3],
  reports: [Report; 12],
) {
  set_time_limit(5m)
  play(() => {
    var atlas = cast.with_team()
    var plain = promised_plan(atlas, planned)
    for Report { pick, days, taken_back, first_try, later_by } in reports {
      revising = Step { pick, action: :revise(days), first_try, later_by }
      play_step(atlas, edit plain, revising)
      let_time_pass(edit atlas, edit plain, later_by)
      if taken_back is some(newer) {
        play_step(atlas, edit plain, Step { ..revising, action: :take_back(newer) })
      }
    }
  })
}

// In each round a task is mistyped, the plan changes in any way, and some revisions are taken back.
data Round {
  mistyped: Pick,
  days: MistypedDays,
  changes: [(Pick, Action); 2],
  taken_back: [Pick?; 2],
}

type MistypedDays = Int where 1 <= it <= 20

test "the summary reads as if no mistake had been made, whatever changed while it stood" (
  planned: [NewTask; 5],
  rounds: [Round; 5],
) {
  set_time_limit(5m)
  play(() => {
    atlas = cast.with_team()
    var plain = promised_plan(atlas, planned)
    for Round { mistyped, days, changes, taken_back } in rounds {
      task = copy plain.tasks[mistyped % plain.tasks.size]
      revising = atlas.revision(task.id, days, plain.next_reason())
      _ = agree(plain.revise(:ann, task, days), () => { _ = atlas.ann.send(revising) })
      for (pick, action) in changes {
        play_step(atlas, edit plain, Step { pick, action, first_try: :ann, later_by: 0 })
      }

      for pick in taken_back.filter_map(it => it) { take_back_one(atlas, edit plain, pick) }
    }

    moves = plain.moves()
    for task in plain.tasks {
      effect = moves.filter(line => line.task_id == task.id).sum(line => line.moved)
      expect atlas.sam.send(Server.ledger.lines(atlas.id, task.id)).effect == effect
    }
  })
}

// It's one of the revisions that are their tasks' latest entries, counting from the newest.
fn take_back_one(atlas: Cast, edit plain: Model, pick: Pick) {
  offered = plain.lines.reversed().filter(line => {
    line.change is :revised(_, _)
      and plain.lines[line.number..].all(it => it.task_id != line.task_id)
  })

  if offered.is_empty() { return }
  number = offered[pick % offered.size].number
  taking_back = Server.take_backs.take_back(atlas.id, number, plain.next_reason())
  _ = agree(plain.take_back(:ann, number), () => { _ = atlas.ann.send(taking_back) })
  compare(atlas, plain)
}

fn promised_plan(atlas: Cast, planned: [NewTask]) -> Model {
  var plain = Model {}
  for task in planned { _ = add(atlas, edit plain, :ann, task) }
  expect add(atlas, edit plain, :ann, NewTask { ..planned[0], owner: :bo, holds_up: [none; 2] })
  atlas.ann.send(atlas.promising())
  plain.promised = plain.tasks
  plain
}

// Everyone signs in again each week, since a session doesn't last as long as a history can.
fn let_time_pass(edit atlas: Cast, edit plain: Model, hours: Hours) {
  week = plain.hour / 168
  move_clock(1h * hours)
  plain.hour += hours
  if plain.hour / 168 == week { return }
  (atlas.ann, atlas.bo) = (signed_in("Ann"), signed_in("Bo"))
  (atlas.cy, atlas.sam) = (signed_in("Cy"), signed_in("Sam"))
}

fn play_step(atlas: Cast, edit plain: Model, step: Step) {
  if not attempt(atlas, edit plain, step.first_try, step) {
    _ = attempt(atlas, edit plain, :ann, step)
  }

  compare(atlas, plain)
}

// Returns whether the step was accepted.
fn attempt(atlas: Cast, edit plain: Model, author: Person, step: Step) -> Bool {
  if step.action is :add(drawn) { return add(atlas, edit plain, author, drawn) }
  if plain.tasks.is_empty() { return false }

  (id, client, reason) = (atlas.id, client_of(atlas, author), plain.next_reason())
  next =
    plain.tasks.filter(task => not task.is_finished).min_by(task => model.end_of(plain.tasks, task))
  was = if step.action is :finish_next(_) and next is some(task) {
    copy task
  } else {
    copy plain.tasks[step.pick % plain.tasks.size]
  }

  seen = Seen.of(Estimate { task_id: was.id, days: was.days })
  var now = copy was
  match step.action {
    :add(_) => panic("that was handled above")
    :drop => return agree(plain.drop(author, was), () => {
      client.send(Server.planning.drop(id, Seen.of(was), reason))
    })
    :revise(days) => return agree(plain.revise(author, was, days), () => {
      _ = client.send(Server.revisions.revise(id, seen, days, reason))
    })
    :revise_by_date(day) => return agree(plain.revise_by_date(author, was, date_of(day)), () => {
      _ = client.send(Server.revisions.revise_by_date(id, seen, date_of(day), reason))
    })
    :finish(late) | :finish_next(late) => {
      last_day = Date.from_day_number(model.last_day_of(plain.tasks, was).day_number() + late)
      return agree(plain.finish(author, was, last_day), () => {
        _ = client.send(Server.revisions.finish(id, seen, last_day, reason))
      })
    }
    :reopen => return agree(plain.reopen(author, was), () => {
      client.send(Server.revisions.reopen(id, was.id))
    })
    :take_back(newer) => {
      number = plain.lines.size - newer
      return number >= 1 and agree(plain.take_back(author, number), () => {
        _ = client.send(Server.take_backs.take_back(id, number, reason))
      })
    }
    :resize(days) => now.days = days
    :relink(links) => now.prerequisites = picked(plain, links)
    :redate(day) => now.not_before = day.map(date_of)
    :update(Update { is_renamed, owner, links, date }) => {
      if is_renamed { now.title = "{was.title}+" }
      if owner is some(person) { now.owner = Int(person) }
      if links is some(picks) { now.prerequisites = picked(plain, picks) }
      if date is some(day) { now.not_before = date_of(day) }
    }
  }

  agree(plain.update(author, was, now), () => {
    change = Edit.of(TaskDetails(was), as_typed(now))
    _ = client.send(Server.planning.update(id, was.id, change, reason))
  })
}

fn add(atlas: Cast, edit plain: Model, author: Person, drawn: NewTask) -> Bool {
  (id, reason) = (plain.last_id + 1, plain.next_reason())
  task = Task {
    id,
    title: "Task {id}",
    owner: Int(drawn.owner),
    days: drawn.days,
    prerequisites: picked(plain, drawn.links),
    not_before: drawn.date.map(date_of),
  }

  holds_up = picked(plain, drawn.holds_up)
  agree(plain.add(author, task, holds_up), () => {
    adding = Server.planning.add(atlas.id, as_typed(task), reason, jumbled(holds_up))
    given_id = client_of(atlas, author).send(adding)
    expect given_id == id
  })
}

// A refusal has to be the mutation's own, and not the 500 of a broken rule.
fn agree(is_permitted: Bool, call: fn() fails CallError) -> Bool {
  call() catch e {
    expect not is_permitted and e.kind is :invalid | :forbidden
    return false
  }

  expect is_permitted
  true
}

fn client_of(atlas: Cast, person: Person) -> TestClient {
  match person {
    :ann => atlas.ann
    :bo => atlas.bo
    :cy => atlas.cy
    :sam => atlas.sam
  }
}

fn date_of(day: NearDay) -> Date { Date.from_day_number(cast.march(1).day_number() + day) }

fn picked(plain: Model, picks: [Pick?]) -> List<Int> {
  ids = plain.tasks.map(task => task.id)
  ids.filter(id => picks.any(pick => pick is some(n) and ids[n % ids.size] == id))
}

// A caller may send ids in any order, and repeat them.
fn jumbled(ids: [Int]) -> List<Int> { ids.reversed() + ids }

fn as_typed(task: Task) -> TaskDetails {
  TaskDetails { ..TaskDetails(task), prerequisites: jumbled(task.prerequisites) }
}

fn compare(atlas: Cast, plain: Model) {
  (shown, lines) = (atlas.sam.send(Server.overview.get(atlas.id)), atlas.lines())
  compare_forecast(shown.forecast, plain)
  expect lines.map(as_modeled) == plain.lines
  expect shown.totals.sorted_by(total => total.task_id) == plain.totals()
  costs = shown.totals.map(total => total.lost - total.won_back)
  expect costs == costs.sorted().reversed()
  moves = plain.moves()
  expect shown.latest == lines[max(0, lines.size - 5)..]
  expect shown.latest_moves.map(as_modeled) == moves[max(0, moves.size - 10)..]
}

fn compare_forecast(shown: Forecast, plain: Model) {
  expect shown.tasks.map(row => copy row.task).sorted_by(task => task.id) == plain.tasks
  expect shown.launch
    == if plain.tasks.is_empty() { none } else { some(model.launch_of(plain.tasks)) }
  expect shown.promised == plain.promised.map(tasks => model.launch_of(tasks))
  expect shown.days_late
    == model.length_of(plain.tasks) - model.length_of(plain.promised else plain.tasks)
  for row in shown.tasks {
    expect row.owner == Person.all[row.task.owner].label
    expect row.span == span_of(plain.tasks, row.task.id)
    expect row.promised == span_of(plain.promised else [], row.task.id)

    // The first day past its slack costs the launch just one.
    late = Task { ..row.task, days: row.task.days + row.slack + 1 }
    expect model.length_of(plain.tasks_with(late)) == model.length_of(plain.tasks) + 1
  }
}

fn span_of(tasks: [Task], id: Int) -> Span? {
  task = try tasks.first_where(it => it.id == id)
  end = model.end_of(tasks, task)
  Span { start: end - task.days, end }
}

// The model's lines have no times, and it lists titles alphabetically.
fn as_modeled(line: Line) -> Line {
  var modeled = Line { ..line, at: Moment.epoch() }
  if line.change is :relinked(added, removed) {
    modeled.change = :relinked(added.sorted(), removed.sorted())
  }

  if line.change is :inserted(days, held_up) { modeled.change = :inserted(days, held_up.sorted()) }
  if line.change is :added_with_date(days, held_up, date) {
    modeled.change = :added_with_date(days, held_up.sorted(), date)
  }

  modeled
}

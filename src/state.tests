// These tests break each rule on purpose. The mutations never do, so nothing else would notice if a
// rule were weakened or removed.
import time { Date }
import ../share/calendar { Calendar }
import ../share/plan { Task }
import ../share/teammate { Teammate }
import ./project { Promise }

// Ann manages the project, Bo and Cy contribute, Sam sponsors it, and Mal is a stranger.
fn sample_state() -> State {
  var db = State {}
  for id in ["ann", "bo", "cy", "sam", "mal"] { db.add_account(id, "Someone", "{id}@example.com") }
  var atlas = Project {
    name: "Atlas",
    calendar: Calendar { start: Date { year: 2027, month: 3, day: 1 }, workweek: :weekdays },
    team: [
      Teammate { id: 0, name: "Ann", address: "ann@example.com", role: :manager },
      Teammate { id: 1, name: "Bo", address: "bo@example.com", role: :contributor },
      Teammate { id: 2, name: "Cy", address: "cy@example.com", role: :contributor },
      Teammate { id: 3, name: "Sam", address: "sam@example.com", role: :sponsor },
    ],
    tasks: [
      Task { id: 4, title: "Build", owner: 1, days: 10 },
      Task { id: 5, title: "Docs", owner: 2, days: 7 },
    ],
    last_id: 5,
  }

  atlas.promise = Promise { made_at: Moment.epoch(), launch: atlas.launch(), tasks: atlas.tasks }
  db.projects.insert("atlas", Private("atlas", atlas))
  db.write_entry("ann", docs, 0, number: 1)
  db
}

fn State.edit_project(edit self, change: fn(edit Project)) {
  var atlas = @project("atlas") else panic("the sample has it")
  change(edit atlas)
  @projects.put("atlas", Private("atlas", atlas))
}

// Returns the name of the first rule that stops `user_id` from making this edit, or "" if none
// does.
fn objection(user_id: Str, role: Role = :member, change: fn(edit State)) -> Text {
  before = sample_state()
  var after = copy before, tx = saved_state.fake_tx(user_id, Moment.epoch(), role.rank())
  change(edit after)
  saved_state.run_rules(before, after, edit tx)
  if tx.broken_rule is some(broken) { "{broken.text()}" } else { "" }
}

test "only staff can set someone else's name or address" {
  expect objection("ann", db => db.names.put("ann", "Ann")) == ""
  expect objection("bo", db => db.names.put("ann", "Ann")).contains("only staff")
  expect objection("bo", db => db.addresses.put("mal", "ann@example.com")).contains("only staff")
  expect objection("bo", :staff, db => db.add_account("di", "Di", "di@example.com")) == ""
}

test "an account keeps the address that it confirmed" {
  expect objection("mal", db => db.addresses.put("mal", "ann@example.com"))
    .contains("keeps the address")
}

test "nobody archives a project for someone else" {
  expect objection("bo", db => db.archived.put(("atlas", "bo"), true)) == ""
  expect objection("ann", db => db.archived.put(("atlas", "sam"), true)).contains("nobody archives")
}

test "only a manager changes a project" {
  other = each("bo", "sam", "mal", "")
  expect objection("ann", db => db.edit_project(it => { it.name = "Zeus" })) == ""
  expect objection(other, db => db.edit_project(it => { it.name = "Zeus" }))
    .contains("only a manager")
  expect objection(other, db => db.edit_project(it => { it.team[1].role = :manager }))
    .contains("only a manager")
  expect objection(other, :admin, db => db.projects.remove("atlas")).contains("only a manager")
}

test "every project has a manager" {
  expect objection("ann", db => db.edit_project(it => { it.team[0].role = :sponsor }))
    .contains("has a manager")
}

test "every task has an owner on the team" {
  (sponsor, stranger) = (3, 9)
  owner = each(sponsor, stranger)
  expect objection("ann", db => db.edit_project(it => { it.tasks[0].owner = owner }))
    .contains("has an owner")
}

test "every task comes after its prerequisites" {
  circle = objection("ann", db => {
    db.edit_project(it => { it.tasks[0].prerequisites = [build] })
    db.write_entry("ann", build, 0)
  })

  expect circle.contains("comes after")
}

test "no task has an id that's still to be given out" {
  expect objection("ann", db => db.edit_project(it => { it.last_id -= 1 }))
    .contains("still to be given out")
}

test "a promise is never changed or deleted" {
  rule = "a promise is never changed"
  expect objection("ann", db => db.edit_project(it => { it.promise = none })).contains(rule)
  expect objection("ann", db => db.edit_project(it => { it.calendar.workweek = :every_day }))
    .contains(rule)
  expect objection("ann", db => db.projects.remove("atlas")).contains(rule)
}

// ## The ledger
// Bo's Build takes 10 days and controls the launch. Cy's Docs takes 7, beside it.

const build = 4
const docs = 5

fn State.set_days(edit self, task_id: Int, days: Int) {
  @edit_project(it => { it.tasks[task_id - build].days = days })
}

fn State.write_entry(edit self, author_id: Str, task_id: Int, moved: Int, number: Int = 2) {
  author = Teammate { id: 0, name: "Someone", address: "{author_id}@example.com", role: :manager }
  written = Entry {
    at: Moment.epoch(),
    author,
    task_id,
    title: "A task",
    owner: "Someone",
    change: :added(1),
    reason: "Rain",
    moved,
  }

  @ledger.put(("atlas", number), Private("atlas", written))
  @edit_project(it => { it.days_late += moved })
}

// Ann gives a task a new length, and writes whatever entry she likes.
fn objection_to_entry(
  task_id: Int,
  days: Int,
  moved: Int = 0,
  blamed: Int? = none,
  author_id: Str = "ann",
) -> Text {
  objection("ann", db => {
    db.set_days(task_id, days)
    db.write_entry(author_id, blamed else task_id, moved)
  })
}

test "only a task's owner or a manager revises it" {
  (id, is_allowed) =
    each(("ann", true), ("bo", true), ("cy", false), ("sam", false), ("mal", false))
  revising = objection(id, db => {
    db.set_days(build, 12)
    db.write_entry(id, build, 2)
  })

  finishing = objection(id, db => db.edit_project(it => { it.tasks[0].is_finished = true }))
  for found in [revising, finishing] {
    expect if is_allowed { found == "" } else { found.contains("only a manager") }
  }
}

test "an owner can't take a task, give one away, rename it or drop it" {
  expect objection("bo", db => db.edit_project(it => { it.tasks[1].owner = 1 }))
    .contains("only a manager")
  expect objection("cy", db => db.edit_project(it => { it.tasks[1].owner = 1 }))
    .contains("only a manager")
  expect objection("cy", db => db.edit_project(it => { it.tasks[1].title = "Nap" }))
    .contains("only a manager")
  expect objection("cy", db => db.edit_project(it => it.tasks.truncate(1)))
    .contains("only a manager")
}

test "an entry is never changed or deleted" {
  expect objection("ann", db => db.ledger.remove(("atlas", 1)))
    .contains("an entry is never changed")
  expect objection("ann", db => db.write_entry("bo", docs, 0, number: 1))
    .contains("an entry is never changed")
}

test "an entry has just how far the launch moved, so a delay within slack isn't blamed" {
  expect objection_to_entry(docs, 10, moved: 0) == ""
    and objection_to_entry(docs, 12, moved: 2) == ""
  expect objection_to_entry(docs, 10, moved: 3).contains("just how far")
  expect objection_to_entry(docs, 12, moved: each(0, 5)).contains("just how far")
}

test "an entry names the task that changed, and who changed it" {
  expect objection_to_entry(build, 12, moved: 2, blamed: docs).contains("names the task")
  expect objection_to_entry(build, 12, moved: 2, author_id: "bo").contains("names the task")
  scapegoating = objection("ann", db => {
    db.set_days(build, 12)
    db.set_days(docs, 8)
    db.write_entry("ann", docs, 2)
  })

  expect scapegoating.contains("names the task")
}

test "a promised schedule doesn't change without an entry" {
  expect objection("ann", db => db.set_days(docs, 8)).contains("without an entry")
}

test "the entries add up to the launch's distance from its promise" {
  born_late = objection("ann", db => {
    var late = db.project("atlas") else panic("the sample has it")
    late.tasks[0].days = 11
    db.projects.insert("zeus", Private("zeus", late))
  })

  expect born_late.contains("distance from its promise")
  expect objection("ann", db => db.edit_project(it => { it.days_late = 1 }))
    .contains("entries add up")
}

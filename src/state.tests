// These tests break each rule on purpose. The mutations never do, so nothing else would notice if a
// rule were weakened or removed.
import time { Date }
import ../share/calendar { Calendar }
import ../share/plan { Task }
import ../share/teammate { Teammate }
import ./project { Promise }

// Ann manages the project, Bo and Cy contribute, Sam sponsors it, and Mal is a stranger.
fn sample_state() -> State {
  var db = State {}
  for id in ["ann", "bo", "cy", "sam", "mal"] { db.add_account(id, "Someone", "{id}@example.com") }
  var atlas = Project {
    name: "Atlas",
    calendar: Calendar { start: Date { year: 2027, month: 3, day: 1 }, workweek: :weekdays },
    team: [
      Teammate { id: 0, name: "Ann", address: "ann@example.com", role: :manager },
      Teammate { id: 1, name: "Bo", address: "bo@example.com", role: :contributor },
      Teammate { id: 2, name: "Cy", address: "cy@example.com", role: :contributor },
      Teammate { id: 3, name: "Sam", address: "sam@example.com", role: :sponsor },
    ],
    tasks: [
      Task { id: 4, title: "Build", owner: 1, days: 10 },
      Task { id: 5, title: "Docs", owner: 2, days: 7 },
    ],
  }

  atlas.promise = Promise { made_at: Moment.epoch(), launch: atlas.launch(), tasks: atlas.tasks }
  db.projects.insert("atlas", Private("atlas", atlas))
  db
}

fn State.edit_project(edit self, change: fn(edit Project)) {
  var atlas = opened(@projects.get("atlas")) else panic("the sample has it")
  change(edit atlas)
  @projects.put("atlas", Private("atlas", atlas))
}

// Returns the name of the first rule that stops `user_id` from making this edit, or "" if none
// does.
fn objection(user_id: Str, role: Role = :member, change: fn(edit State)) -> Text {
  before = sample_state()
  var after = copy before, tx = saved_state.fake_tx(user_id, Moment.epoch(), role.rank())
  change(edit after)
  saved_state.run_rules(before, after, edit tx)
  if tx.broken_rule is some(broken) { "{broken.text()}" } else { "" }
}

test "only staff can set someone else's name or address" {
  expect objection("ann", db => db.names.put("ann", "Ann")) == ""
  expect objection("bo", db => db.names.put("ann", "Ann")).contains("only staff")
  expect objection("bo", db => db.addresses.put("mal", "ann@example.com")).contains("only staff")
  expect objection("bo", :staff, db => db.add_account("di", "Di", "di@example.com")) == ""
}

test "only a manager changes a project" {
  other = each("bo", "sam", "mal", "")
  expect objection("ann", db => db.edit_project(it => { it.name = "Zeus" })) == ""
  expect objection(other, db => db.edit_project(it => { it.name = "Zeus" }))
    .contains("only a manager")
  expect objection(other, db => db.edit_project(it => { it.team[1].role = :manager }))
    .contains("only a manager")
  expect objection(other, :admin, db => db.projects.remove("atlas")).contains("only a manager")
}

test "every project has a manager" {
  expect objection("ann", db => db.edit_project(it => { it.team[0].role = :sponsor }))
    .contains("has a manager")
}

test "every task has an owner on the team" {
  (sponsor, stranger) = (3, 9)
  owner = each(sponsor, stranger)
  expect objection("ann", db => db.edit_project(it => { it.tasks[0].owner = owner }))
    .contains("has an owner")
}

test "every task comes after its prerequisites" {
  expect objection("ann", db => db.edit_project(it => { it.tasks[0].prerequisites = [4] }))
    .contains("comes after")
}

test "a promise is never changed or deleted" {
  rule = "a promise is never changed"
  expect objection("ann", db => db.edit_project(it => { it.promise = none })).contains(rule)
  expect objection("ann", db => db.edit_project(it => { it.calendar.workweek = :every_day }))
    .contains(rule)
  expect objection("ann", db => db.projects.remove("atlas")).contains(rule)
}

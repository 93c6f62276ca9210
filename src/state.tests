// These tests break each rule on purpose. The mutations never do, so nothing else would notice if a
// rule were weakened or removed.
import time { Date }
import ../share/calendar { Calendar }
import ../share/change { Change }
import ../share/plan { Task }
import ../share/teammate { Teammate }
import ./entry { Relink, Replaced }

// Ann manages the project, Bo and Cy contribute, Sam sponsors it, and Mal is a stranger.
fn sample_state() -> State {
  var db = State {}
  for id in ["ann", "bo", "cy", "sam", "mal"] { db.add_account(id, "Someone", "{id}@example.com") }
  var atlas = Project {
    name: "Atlas",
    calendar: Calendar { start: Date { year: 2027, month: 3, day: 1 }, workweek: :weekdays },
    team: [
      Teammate { id: 0, name: "Ann", address: "ann@example.com", role: :manager },
      Teammate { id: 1, name: "Bo", address: "bo@example.com", role: :contributor },
      Teammate { id: 2, name: "Cy", address: "cy@example.com", role: :contributor },
      Teammate { id: 3, name: "Sam", address: "sam@example.com", role: :sponsor },
    ],
    tasks: [
      Task { id: 4, title: "Build", owner: 1, days: 10 },
      Task { id: 5, title: "Docs", owner: 2, days: 7 },
    ],
    last_id: 5,
  }

  atlas.promise = Promise { made_at: Moment.epoch(), launch: atlas.launch(), tasks: atlas.tasks }
  db.projects.insert("atlas", Private("atlas", atlas))
  db.write_entry(db.new_entry("ann", docs, :revised(6, 7)), number: 1)
  db
}

fn State.edit_project(edit self, change: fn(edit Project)) {
  var atlas = @project("atlas") else panic("the sample has it")
  change(edit atlas)
  @projects.put("atlas", Private("atlas", atlas))
}

// Returns the name of the first rule that stops `user_id` from making this edit, or "" if none
// does.
fn objection(user_id: Str, role: Role = :member, change: fn(edit State)) -> Text {
  objection_from(sample_state(), user_id, role, change)
}

fn objection_from(before: State, user_id: Str, role: Role, change: fn(edit State)) -> Text {
  var after = copy before, tx = saved_state.fake_tx(user_id, Moment.epoch(), role.rank())
  change(edit after)
  saved_state.run_rules(before, after, edit tx)
  if tx.broken_rule is some(broken) { "{broken.text()}" } else { "" }
}

test "only staff can set someone else's name or address" {
  expect objection("ann", db => db.names.put("ann", "Ann")) == ""
  expect objection("bo", db => db.names.put("ann", "Ann")).contains("only staff")
  expect objection("bo", db => db.addresses.put("mal", "ann@example.com")).contains("only staff")
  expect objection("bo", :staff, db => db.add_account("di", "Di", "di@example.com")) == ""
}

test "nobody but staff adds an account, even their own" {
  expect objection("di", db => db.add_account("di", "Di", "di@example.com"))
    == "only staff add an account"
}

test "an account keeps the address that it confirmed" {
  expect objection("mal", db => db.addresses.put("mal", "ann@example.com"))
    .contains("keeps the address")
}

test "nobody archives a project for someone else" {
  expect objection("bo", db => db.archived.put(("atlas", "bo"), true)) == ""
  expect objection("ann", db => db.archived.put(("atlas", "sam"), true)).contains("nobody archives")
}

test "only a manager changes a project" {
  other = each("bo", "sam", "mal", "")
  expect objection("ann", db => db.edit_project(it => { it.name = "Zeus" })) == ""
  expect objection(other, db => db.edit_project(it => { it.name = "Zeus" }))
    .contains("only a manager")
  expect objection(other, db => db.edit_project(it => { it.team[1].role = :manager }))
    .contains("only a manager")
  expect objection(other, :admin, db => db.projects.remove("atlas")).contains("only a manager")
}

test "every project has a manager" {
  expect objection("ann", db => db.edit_project(it => { it.team[0].role = :sponsor }))
    .contains("has a manager")
}

test "every task has an owner on the team" {
  (sponsor, stranger) = (3, 9)
  owner = each(sponsor, stranger)
  expect objection("ann", db => db.edit_project(it => { it.tasks[0].owner = owner }))
    .contains("has an owner")
}

test "every task comes after its prerequisites" {
  circle = objection("ann", db => {
    db.edit_project(it => { it.tasks[0].prerequisites = [build] })
    db.write_entry(db.entry_for_waiting(build, gained: [build]))
  })

  expect circle.contains("comes after")
}

test "no task or teammate has an id that's still to be given out" {
  expect objection("ann", db => db.edit_project(it => { it.last_id -= 1 }))
    .contains("still to be given out")
  expect objection("ann", db => db.edit_project(it => { it.team[3].id = 6 }))
    .contains("still to be given out")
}

test "no two teammates share an id or an address" {
  expect objection("ann", db => db.edit_project(it => { it.team[3].id = 1 }))
    .contains("no two teammates")
  expect objection("ann", db => db.edit_project(it => { it.team[3].address = "bo@example.com" }))
    .contains("no two teammates")
}

// Ann fixes a draft's promise, and alters the project as she does.
fn objection_to_promise(alter: fn(edit Project, edit Promise)) -> Text {
  var draft = sample_state()
  var made = draft.project("atlas")?.promise else panic("the sample has one")
  draft.edit_project(it => { it.promise = none })
  objection_from(draft, "ann", :member, db => db.edit_project(it => {
    alter(edit it, edit made)
    it.promise = made
  }))
}

test "a new promise is the plan as it stood, with its launch" {
  rule = "the plan as it stood"
  expect objection_to_promise((_, _) => {}) == ""
  expect objection_to_promise((_, made) => { made.tasks[1].days = 8 }).contains(rule)
  expect objection_to_promise((it, _) => { it.tasks[1].days = 8 }).contains(rule)
  expect objection_to_promise((it, _) => { it.calendar.workweek = :every_day }).contains(rule)
  expect objection_to_promise((it, made) => { made.launch = it.calendar.start }).contains(rule)
  expect objection_to_promise((_, made) => { made.made_at = made.made_at + 1h }).contains(rule)

  born_late = objection("ann", db => {
    var late = db.project("atlas") else panic("the sample has it")
    late.tasks[0].days = 11
    db.projects.insert("zeus", Private("zeus", late))
  })

  expect born_late.contains(rule)
}

test "a promise is never changed or deleted" {
  rule = "a promise is never changed"
  expect objection("ann", db => db.edit_project(it => { it.promise = none })).contains(rule)
  expect objection("ann", db => db.edit_project(it => { it.calendar.workweek = :every_day }))
    .contains(rule)
  expect objection("ann", db => db.projects.remove("atlas")).contains(rule)
}

// ## The ledger
// Bo's Build takes 10 days and controls the launch. Cy's Docs takes 7, beside it.

const build = 4
const docs = 5

fn State.set_days(edit self, task_id: Int, days: Int) {
  @edit_project(it => { it.tasks[task_id - build].days = days })
}

// The names in it are all true, for a test to spoil one.
fn State.new_entry(self, author_id: Str, task_id: Int, change: Change, moved: Int = 0) -> Entry {
  atlas = @project("atlas") else panic("the sample has it")
  task = atlas.tasks[task_id - build]
  address: Text = "{author_id}@example.com"
  Entry {
    at: Moment.epoch(),
    author: atlas.teammate_at(address)
      else Teammate { id: 9, name: "Mal", address, role: :manager },
    task_id,
    title: task.title,
    owner: atlas.owner_of(task).name,
    change,
    reason: "Rain",
    moved,
  }
}

// It says that the task now waits for Build.
fn State.entry_for_waiting(self, task_id: Int, gained: List<Int>, moved: Int = 0) -> Entry {
  replaced = Replaced { relinks: [Relink { task_id, gained, lost: [] }], dropped: none }
  Entry { ..@new_entry("ann", task_id, :relinked(["Build"], []), moved), replaced }
}

fn State.write_entry(edit self, written: Entry, number: Int = 2) {
  @ledger.put(("atlas", number), Private("atlas", copy written))
  @edit_project(it => { it.days_late += written.moved })
}

// Gives a task a new length, and returns the entry for that, without writing it.
fn State.revise(edit self, author_id: Str, task_id: Int, days: Int, moved: Int) -> Entry {
  from = @project("atlas")?.tasks[task_id - build].days else panic("the sample has it")
  @set_days(task_id, days)
  @new_entry(author_id, task_id, :revised(from, days), moved)
}

// Ann gives a task a new length, and charges it whatever she likes.
fn objection_to_entry(task_id: Int, days: Int, moved: Int = 0) -> Text {
  objection("ann", db => {
    written = db.revise("ann", task_id, days, moved)
    db.write_entry(written)
  })
}

// Ann adds two days to Build, and alters the entry before it's written.
fn objection_to_forgery(forge: fn(edit Entry)) -> Text {
  objection("ann", db => {
    var written = db.revise("ann", build, 12, 2)
    forge(edit written)
    db.write_entry(written)
  })
}

test "only a task's owner or a manager revises it" {
  (id, is_allowed) =
    each(("ann", true), ("bo", true), ("cy", false), ("sam", false), ("mal", false))
  revising = objection(id, db => {
    written = db.revise(id, build, 12, 2)
    db.write_entry(written)
  })

  finishing = objection(id, db => db.edit_project(it => { it.tasks[0].is_finished = true }))
  for found in [revising, finishing] {
    expect if is_allowed { found == "" } else { found.contains("only a manager") }
  }
}

test "after the promise, a finished task's dates don't move, even as it's reopened" {
  var finished = sample_state()
  finished.edit_project(it => {
    it.tasks[1].prerequisites = [build]
    it.tasks[1].is_finished = true
  })

  finished.write_entry(finished.new_entry("ann", docs, :relinked(["Build"], []), 7))
  expect objection_from(finished, "ann", :member, db => db.edit_project(it => {
    it.tasks[1].is_finished = false
  })) == ""

  (task_id, days, moved) = each((build, 11, 1), (build, 9, -1), (docs, 8, 1))
  is_reopened = each(false, true)
  moving = objection_from(finished, "ann", :member, db => {
    written = db.revise("ann", task_id, days, moved)
    db.edit_project(it => { it.tasks[1].is_finished = not is_reopened })
    db.write_entry(written, number: 3)
  })

  dropping =
    objection_from(finished, "ann", :member, db => db.edit_project(it => it.tasks.truncate(1)))
  expect moving.contains("a finished task's dates") and dropping.contains("a finished task's dates")
}

test "an owner can't take a task, give one away, rename it, date it or drop it" {
  expect objection("cy", db => db.edit_project(it => {
    it.tasks[1].not_before = it.calendar.start
  })).contains("only a manager")

  expect objection("bo", db => db.edit_project(it => { it.tasks[1].owner = 1 }))
    .contains("only a manager")
  expect objection("cy", db => db.edit_project(it => { it.tasks[1].owner = 1 }))
    .contains("only a manager")
  expect objection("cy", db => db.edit_project(it => { it.tasks[1].title = "Nap" }))
    .contains("only a manager")
  expect objection("cy", db => db.edit_project(it => it.tasks.truncate(1)))
    .contains("only a manager")
}

test "an entry is never changed or deleted" {
  expect objection("ann", db => db.ledger.remove(("atlas", 1)))
    .contains("an entry is never changed")
  expect objection("ann", db => db.write_entry(db.new_entry("bo", docs, :revised(6, 7)), number: 1))
    .contains("an entry is never changed")
}

test "a change adds at most one entry, at the end of a promised project's ledger" {
  rule = "at most one entry"
  numbers: List<Int> = each([0], [3], [2, 3])
  misnumbered = objection("ann", db => {
    written = db.revise("ann", docs, 8, 0)
    for number in numbers { db.write_entry(written, number) }
  })

  misfiled = objection("ann", db => {
    written = db.revise("ann", docs, 8, 0)
    db.ledger.put(("atlas", 2), Private("zeus", written))
  })

  var draft = sample_state()
  draft.edit_project(it => { it.promise = none })
  too_soon = objection_from(draft, "ann", :member, db => {
    written = db.revise("ann", docs, 8, 0)
    db.write_entry(written)
  })

  expect misnumbered.contains(rule) and misfiled.contains(rule) and too_soon.contains(rule)
}

test "a start would notice an entry that has no project" {
  var orphaned = sample_state()
  orphaned.projects.remove("atlas")
  expect objection_from(orphaned, "ann", :member, _ => {}).contains("as the proofs assume")
}

test "an entry has just how far the launch moved, so a delay within slack isn't blamed" {
  expect objection_to_entry(docs, 10, moved: 0) == ""
    and objection_to_entry(docs, 12, moved: 2) == ""
  expect objection_to_entry(docs, 10, moved: 3).contains("just how far")
  expect objection_to_entry(docs, 12, moved: each(0, 5)).contains("just how far")
}

test "a slip has no more days than its task grew by" {
  told = each(Change.revised(11, 12), Change.revised(14, 12), Change.added(1), Change.dropped(10))
  expect objection_to_forgery(it => { it.change = told }).contains("no more days")
}

test "an addition costs no more than its length, whatever it holds up" {
  (prerequisites, moved, rule) = each((List<Int>(), 0, ""), ([build], 8, "no more days"))
  found = objection("ann", db => {
    db.edit_project(it => {
      it.tasks.push(Task { id: it.new_id(), title: "Check", owner: 0, days: 1, prerequisites })
      it.tasks[1].prerequisites = [it.last_id]
    })

    written = db.new_entry("ann", docs + 1, :inserted(1, ["Docs"]), moved)
    db.edit_project(it => it.tasks.swap(1, 2))
    db.write_entry(written)
  })

  expect found.contains(rule) and found.is_empty() == rule.is_empty()
}

test "an addition with a date may cost its wait too, and no more" {
  (days, rule) = each((1, ""), (2, "no more days"))
  found = objection("ann", db => {
    // It waits 14 days, and Build follows it. Its entry owns up to just one day's work.
    date = Date { year: 2027, month: 3, day: 19 }
    db.edit_project(it => {
      it.tasks.push(Task { id: it.new_id(), title: "Check", owner: 0, days, not_before: date })
      it.tasks[0].prerequisites = [it.last_id]
    })

    written = db.new_entry("ann", docs + 1, :added_with_date(1, ["Build"], date), 14 + days)
    db.edit_project(it => it.tasks.reverse())
    db.write_entry(written)
  })

  expect found.contains(rule) and found.is_empty() == rule.is_empty()
}

test "a recovery has no more days than its task shrank by" {
  told = each(Change.revised(9, 8), Change.revised(6, 8), Change.added(8), Change.dropped(1))
  boasting = objection("ann", db => {
    written = db.revise("ann", build, 8, -2)
    db.write_entry(Entry { ..written, change: told })
  })

  expect boasting.contains("no more days")
}

test "an entry names the task that changed, its owner, and just what changed" {
  rule = "names the task"
  expect objection_to_forgery(it => { it.reason = "Snow" }) == ""
  expect objection_to_forgery(it => { it.task_id = docs }).contains(rule)
  expect objection_to_forgery(it => { it.title = "Docs" }).contains(rule)
  expect objection_to_forgery(it => { it.owner = "Cy" }).contains(rule)
  lie = each(
    Change.revised(9, 12),
    Change.revised(10, 13),
    Change.added(12),
    Change.relinked([], []),
  )
  expect objection_to_forgery(it => { it.change = lie }).contains(rule)
  scapegoating = objection("ann", db => {
    db.set_days(build, 12)
    written = db.revise("ann", docs, 9, 2)
    db.write_entry(written)
  })

  expect scapegoating.contains(rule)
}

test "an entry says who made the change, and when" {
  rule = "who made the change"
  bo = Teammate { id: 1, name: "Bo", address: "bo@example.com", role: :contributor }
  expect objection_to_forgery(it => { it.author = bo }).contains(rule)
  expect objection_to_forgery(it => { it.author.name = "Bo" }).contains(rule)
  expect objection_to_forgery(it => { it.at = it.at + 1h }).contains(rule)
}

// The sample's first entry is Ann's, and revised Docs from 6 days to 7.
fn objection_to_take_back(
  before: State,
  author_id: Str = "ann",
  task_id: Int = docs,
  number: Int = 1,
  days: Int = 6,
  moved: Int = 0,
) -> Text {
  objection_from(before, author_id, :member, db => {
    written = db.revise(author_id, task_id, days, moved)
    :revised(from, to) = written.change else panic("it's a revision")
    next = db.ledger.count_under("atlas") + 1
    db.write_entry(Entry { ..written, change: :took_back(number, from, to) }, next)
  })
}

const take_back_rule = "a take-back undoes"

test "a take-back restores the length from before its own task's revision" {
  before = sample_state()
  expect objection_to_take_back(before) == ""
  expect objection_to_take_back(before, days: 5).contains(take_back_rule)
  expect objection_to_take_back(before, number: each(0, 2)).contains(take_back_rule)
  expect objection_to_take_back(before, task_id: build, moved: -3).contains(take_back_rule)
}

test "a take-back is by the revision's author or a manager, within 24 hours" {
  (author_id, age, is_allowed) =
    each(("cy", 24h - 1ms, true), ("cy", 24h, false), ("ann", 1h, false))
  var before = sample_state()
  revision = before.new_entry(author_id, docs, :revised(6, 7))
  before.write_entry(Entry { ..revision, at: revision.at - age }, number: 1)
  found = objection_to_take_back(before, author_id: "cy")
  expect if is_allowed { found == "" } else { found.contains(take_back_rule) }
}

test "a take-back is of its task's latest entry, which is a revision, so none is taken back twice" {
  var before = sample_state()
  before.write_entry(before.new_entry("ann", build, :revised(9, 10)))
  expect objection_to_take_back(before) == ""

  later = each(Change.relinked([], ["Build"]), Change.took_back(1, 6, 7))
  before.write_entry(before.new_entry("ann", docs, later), number: 3)
  expect objection_to_take_back(before, number: each(1, 3)).contains(take_back_rule)
}

test "rewinding an entry gives the schedule as it was" {
  (gained, is_kept) = (each([build], [docs]), each(true, false))
  found = objection("ann", db => {
    db.edit_project(it => { it.tasks[1].prerequisites = [build] })
    var written = db.entry_for_waiting(docs, gained, moved: 7)
    if not is_kept { written.replaced = none }
    db.write_entry(written)
  })

  expect if is_kept and gained == [build] {
    found == ""
  } else {
    found.contains("rewinding an entry")
  }
}

test "a promised schedule doesn't change without an entry" {
  expect objection("ann", db => db.set_days(docs, 8)).contains("without an entry")
  expect objection("ann", db => db.edit_project(it => it.tasks.truncate(1)))
    .contains("without an entry")
  expect objection("ann", db => db.edit_project(it => { it.tasks[1].prerequisites = [build] }))
    .contains("without an entry")
  expect objection("ann", db => db.edit_project(it => {
    it.tasks[1].not_before = it.calendar.start
  })).contains("without an entry")

  extra = Task { id: 3, title: "Party", owner: 0, days: 1 }
  expect objection("ann", db => db.edit_project(it => it.tasks.push(extra)))
    .contains("without an entry")
}

test "the entries add up to the launch's distance from its promise" {
  var chained = sample_state()
  chained.edit_project(it => { it.tasks[1].prerequisites = [build] })
  chained.write_entry(chained.new_entry("ann", docs, :relinked(["Build"], []), 7))

  // Out of order, Docs would stop waiting for Build, and the launch would move with no entry.
  shuffling =
    objection_from(chained, "ann", :member, db => db.edit_project(it => it.tasks.reverse()))
  expect shuffling.contains("distance from its promise")
  expect objection("ann", db => db.edit_project(it => { it.days_late = 1 }))
    .contains("entries add up")
}

// The people, the project and the calls that the scenes share.
import calls { Edit, ExportCall, Seen }
import time { Date }
import server/scenarios { TestClient, wait }
import ../share/calendar { Calendar }
import ../share/plan { Task }
import ../share/teammate { TeamRole, Teammate }
import ./account { joined }
import ./entry { Reason }
import ./forecast
import ./ledger
import ./line { Line }
import ./planning { TaskDetails }
import ./project { Project }
import ./projects { Contents, Proposal, Settings }
import ./revisions { Estimate }
import ./take_backs
import ./team { Details }

// Ann manages the project, Bo and Cy contribute to it, and Sam sponsors it.
pub data Cast { id: Text, ann: TestClient, bo: TestClient, cy: TestClient, sam: TestClient }

// Their ids on the team.
pub const ann_id = 0
pub const bo_id = 1
pub const cy_id = 2
pub const sam_id = 3

pub fn march(day: Int) -> Date { Date.of(2027, 3, day) else panic("March has no such day") }
pub fn april(day: Int) -> Date { Date.of(2027, 4, day) else panic("April has no such day") }

// A scene starts at 09:00 UTC on March 1, and this goes on from there to 09:00 on a later day.
pub fn skip_to_march(day: Int) { wait(24h * (day - 1), jumps: 2) }

// Work starts on the Monday that each scene does.
pub fn settings(name: Str) -> Settings {
  Settings {
    name,
    calendar: Calendar { start: Date { year: 2027, month: 3, day: 1 }, workweek: :weekdays },
  }
}

pub fn person(name: Str, role: TeamRole) -> Details {
  Details { name, email: "{name.lower_ascii()}@example.com", role }
}

pub fn with_team() -> Cast {
  ann = joined("Ann")
  id = ann.send(Server.projects.create(settings("Atlas")))
  expect ann.send(Server.team.add(id, person("Bo", :contributor))) == bo_id
  expect ann.send(Server.team.add(id, person("Cy", :contributor))) == cy_id
  expect ann.send(Server.team.add(id, person("Sam", :sponsor))) == sam_id
  Cast { id, ann, bo: joined("Bo"), cy: joined("Cy"), sam: joined("Sam") }
}

// The tasks' ids.
pub const design = 4
pub const build = 5
pub const docs = 6
pub const ship = 7

// Design (5 days) comes before Build (10) and Docs (7), and Ship (3) waits for both of those. So
// Docs has 3 days of slack, and the launch is after 18 working days, on Wednesday, March 24.
pub fn with_plan() -> Cast {
  people = with_team()
  for details in [
    TaskDetails { title: "Design", owner: ann_id, days: 5 },
    TaskDetails { title: "Build", owner: bo_id, days: 10, prerequisites: [design] },
    TaskDetails { title: "Docs", owner: cy_id, days: 7, prerequisites: [design] },
    TaskDetails { title: "Ship", owner: bo_id, days: 3, prerequisites: [build, docs] },
  ] {
    _ = people.ann.send(Server.planning.add(people.id, details))
  }

  people
}

pub fn with_promise() -> Cast {
  atlas = with_plan()
  atlas.ann.send(atlas.promising())
  atlas
}

pub fn proposal(client: TestClient, id: Str) -> Seen<Proposal> {
  shown = client.send(Server.forecast.get(id))
  tasks = shown.tasks.map(row => copy row.task)
  Seen.of(Proposal { calendar: shown.calendar, launch: shown.launch, tasks })
}

pub fn contents(client: TestClient, id: Str) -> Seen<Contents> {
  Seen.of(Contents {
    settings: client.send(Server.projects.heading(id)).settings,
    tasks: proposal(client, id).value.tasks,
    members: client.send(Server.team.list(id)),
  })
}

// ## Reading it back

pub fn Cast.task(self, task_id: Int) -> Task {
  rows = @sam.send(Server.forecast.get(@id)).tasks
  rows.first_where(row => row.task.id == task_id)?.task else panic("it isn't in the plan")
}

pub fn Cast.launch(self) -> Text {
  "{@sam.send(Server.forecast.get(@id)).launch else panic("there are no tasks")}"
}

pub fn Cast.lines(self) -> List<Line> { @sam.send(Server.ledger.lines(@id)).lines }

pub fn Cast.charges(self) -> List<Text> { @lines().map(it => "{it.title} {it.moved}") }

// A task's first and last days.
pub fn Cast.dates(self, task_id: Int) -> (Date, Date) {
  shown = @sam.send(Server.forecast.get(@id))
  span = shown.tasks.first_where(row => row.task.id == task_id)?.span else panic("it's not there")
  (shown.calendar.date_of(span.start), shown.calendar.end_date(span.end))
}

// Returns why Ann's call was refused, having checked that it changed nothing.
pub fn Cast.refusal<T: Owned>(self, call: ExportCall<T>) -> Text {
  (shown, lines) = (@sam.send(Server.forecast.get(@id)), @lines())
  _ = @ann.send(call) catch e {
    expect e.kind is :invalid and @lines() == lines
    expect @sam.send(Server.forecast.get(@id)) == shown
    return e.message
  }

  panic("it was accepted")
}

// ## Calls
// Each is made from the project as it stands, for anyone to send. A draft needs no reason.

pub fn Cast.promising(self) -> ExportCall<()> { Server.projects.promise(@id, proposal(@ann, @id)) }

pub fn Cast.adding(
  self,
  title: Str,
  days: Int,
  owner: Int = cy_id,
  after: [Int] = [],
  holds_up: [Int] = [],
  not_before: Date? = none,
  reason: Reason? = "We missed it",
) -> ExportCall<Int> {
  details = TaskDetails { title, owner, days, prerequisites: after, not_before }
  Server.planning.add(@id, details, reason, holds_up)
}

pub fn Cast.editing(
  self,
  task_id: Int,
  reason: Reason? = "New plans",
  change: fn(edit TaskDetails),
) -> ExportCall<TaskDetails> {
  saved = TaskDetails(@task(task_id))
  var edited = copy saved
  change(edit edited)
  Server.planning.update(@id, task_id, Edit.of(saved, edited), reason)
}

pub fn Cast.dropping(self, task_id: Int, reason: Reason? = "Cut") -> ExportCall<()> {
  Server.planning.drop(@id, Seen.of(@task(task_id)), reason)
}

pub fn Cast.estimate(self, task_id: Int) -> Seen<Estimate> {
  Seen.of(Estimate { task_id, days: @task(task_id).days })
}

pub fn Cast.revision(self, task_id: Int, days: Int, reason: Str = "Rain") -> ExportCall<Int> {
  Server.revisions.revise(@id, @estimate(task_id), days, reason)
}

pub fn Cast.revision_to(self, task_id: Int, last_day: Date) -> ExportCall<Int> {
  Server.revisions.revise_by_date(@id, @estimate(task_id), last_day, "Rain")
}

pub fn Cast.taking_back(self, number: Int) -> ExportCall<Int> {
  Server.take_backs.take_back(@id, number, "A typo")
}

pub fn Cast.finishing(
  self,
  task_id: Int,
  last_day: Date,
  reason: Reason? = none,
) -> ExportCall<Int> {
  Server.revisions.finish(@id, @estimate(task_id), last_day, reason)
}

// ## Steps, and projects that are further on

// Ann has the task wait for just these.
pub fn Cast.relink(self, task_id: Int, prerequisites: [Int], reason: Reason?) {
  _ = @ann.send(@editing(task_id, reason, it => { it.prerequisites = prerequisites }))
}

// Ann finishes each of these on the day that it was due.
pub fn Cast.finish_on_time(self, task_ids: [Int]) {
  for task_id in task_ids {
    expect @ann.send(@finishing(task_id, @dates(task_id).1)) == 0
  }
}

// Ten days are lost and three are won back, so the launch is on Friday, April 2.
pub fn with_history() -> Cast {
  atlas = with_promise()
  expect atlas.cy.send(atlas.revision(docs, 9, "More screens")) == 0
  expect atlas.bo.send(atlas.revision(build, 14, "Rain")) == 4
  expect atlas.bo.send(atlas.revision(build, 13, "Overtime")) == -1
  expect atlas.cy.send(atlas.revision(docs, 19, "Translations")) == 6
  expect atlas.ann.send(atlas.revision(ship, 1, "By air")) == -2
  atlas
}

// Bo types 130 for 13, and takes it back.
pub fn with_typo() -> Cast {
  atlas = with_promise()
  _ = atlas.bo.send(atlas.revision(build, 130))
  _ = atlas.bo.send(atlas.taking_back(1))
  atlas
}

// As an older release could save it. Two people read "Bo", two tasks read "Build", and one of each
// shows as blank.
pub fn with_lookalikes() -> Project {
  var saved = Project { name: "Atlas", calendar: settings("Atlas").calendar, team: [] }
  for (name, title) in [
    ("Bo", "Build"),
    ("Bo\u{2800}", "Build\u{2800}"),
    ("\u{2800}", "\u{2800}"),
  ] {
    id = saved.new_id()
    saved.team.push(Teammate { id, name, address: "{id}@example.com", role: :manager })
    saved.tasks.push(Task { id: saved.new_id(), title, owner: id, days: 1 })
  }

  saved
}

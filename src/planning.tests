import server/scenarios
import ./cast { Cast, bo_id, build, cy_id, design, docs, person, sam_id, ship }
import ./main { play }
import ./team { Member }

with scenarios

test "the forecast follows the plan, even when a task waits for one that was added later" {
  play(() => {
    atlas = cast.with_plan()
    expect atlas.launch() == "2027-03-24"
    atlas.relink(build, [docs, docs], reason: none)
    expect atlas.launch() == "2027-04-02" and atlas.task(build).prerequisites == [docs]
    atlas.ann.send(atlas.dropping(docs, reason: none))
    expect atlas.launch() == "2027-03-24" and atlas.task(build).prerequisites == [design]
  })
}

test "a task can't wait for itself, or for one that isn't there" {
  play(() => {
    atlas = cast.with_plan()
    expect atlas.relink(design, [ship], reason: none) fails e
      and "{e}".contains("so neither could start")
    for wanted in [design, 99] {
      expect atlas.relink(design, [wanted], reason: none) fails e
        and "{e}".contains("can only wait for other tasks")
    }
  })
}

test "a task needs a name of its own, and an owner who isn't a sponsor" {
  play(() => {
    Cast { id, ann, .. } = cast.with_plan()
    for (title, owner, refusal) in [
      ("BUILD", bo_id, "Another task already has that name."),
      ("Build\u{200b}", bo_id, "Another task already has that name."),
      ("Party", sam_id, "Choose a manager or a contributor who is on the team."),
      ("Party", 99, "Choose a manager or a contributor who is on the team."),
    ] {
      expect ann.send(Server.planning.add(id, TaskDetails { title, owner, days: 1 })) fails e
        and e.message == refusal
    }
  })
}

test "an owner stays on the team while they have a task" {
  play(() => {
    Cast { id, ann, .. } = cast.with_plan()
    details = person("Cy", :contributor)
    refusal = "Cy owns “Docs”. Give their tasks to someone else first."
    expect ann.send(Server.team.remove(id, Seen.of(Member { id: cy_id, details }))) fails e
      and e.message == refusal
    expect ann.send(Server.team.update(id, cy_id, Edit.of(details, person("Cy", :sponsor)))) fails e
      and e.message == refusal
  })
}

test "only a manager adds, edits or drops a task, even one that's someone's own" {
  play(() => {
    atlas = cast.with_plan()
    Cast { id, bo, sam, .. } = atlas
    task = atlas.task(build)
    renamed = TaskDetails { ..TaskDetails(task), title: "Other" }
    for other in [bo, sam] {
      expect other.send(Server.planning.add(id, renamed)) fails e and e.kind is :forbidden
      expect other.send(
        Server.planning.update(id, build, Edit.of(TaskDetails(task), renamed))
      ) fails e and e.kind is :forbidden
      expect other.send(atlas.dropping(build)) fails e and e.kind is :forbidden
    }
  })
}

test "a task that has changed isn't dropped from a screen that's behind" {
  play(() => {
    atlas = cast.with_plan()
    dropping = atlas.dropping(docs)
    atlas.relink(docs, [], reason: none)
    expect atlas.ann.send(dropping) fails e and e.code == "changed_elsewhere"
  })
}

test "a task whose saved name would now be refused can be edited, and keep that name" {
  saved = cast.with_lookalikes()
  for task in saved.tasks {
    expect checked(saved, task.id, TaskDetails { ..TaskDetails(task), days: 2 }).days == 2
    expect checked(saved, task.id, TaskDetails { ..TaskDetails(task), title: "BUILD" }) fails _
  }
}

import calls { Edit, Seen }
import server/scenarios
import ./cast { Cast, bo_id, build, cy_id, design, docs, ship }
import ./main { play }
import ./planning { TaskDetails, relink }

with scenarios

test "nothing is recorded before the promise" {
  play(() => { expect cast.with_promise().lines().is_empty() })
}

test "adding, relinking and dropping a task are each recorded against it" {
  play(() => {
    atlas = cast.with_promise()
    Cast { id, ann, .. } = atlas
    audit = TaskDetails { title: "Audit", owner: cy_id, days: 5, prerequisites: [build] }
    audit_id = ann.send(Server.planning.add(id, audit, "Legal asked"))
    relink(atlas, ship, [docs, audit_id], "It has to pass first")
    ann.send(Server.planning.drop(id, Seen.of(atlas.task(design)), "We have last year's"))

    recorded = atlas.lines()
    expect recorded.map(it => "{it.title} ({it.owner}) {it.moved} {it.days_late} {it.launch}")
      == ["Audit (Cy) 2 2 2027-03-26", "Ship (Bo) 3 5 2027-03-31", "Design (Ann) -5 0 2027-03-24"]
    expect recorded.map(it => copy it.change)
      == [:added(5), :relinked(["Audit"], ["Build"]), :dropped(5)]
    expect recorded[0].author == "Ann" and recorded[0].reason == "Legal asked"
    expect atlas.launch() == "2027-03-24"
  })
}

test "a change that has no reason isn't saved" {
  play(() => {
    atlas = cast.with_promise()
    expect relink(atlas, build, [docs]) fails e and "{e}".contains("say why")
    expect atlas.launch() == "2027-03-24" and atlas.lines().is_empty()
  })
}

test "an edit can rename or reassign a promised task with no entry, but can't change its length" {
  play(() => {
    atlas = cast.with_promise()
    Cast { id, ann, .. } = atlas
    saved = TaskDetails(atlas.task(docs))
    longer = Edit.of(saved, TaskDetails { ..saved, days: 8 })
    expect ann.send(Server.planning.update(id, docs, longer)) fails e
      and e.message.contains("recorded as a revision")

    _ = ann.send(Server.planning.update(id, docs, Edit.of(saved, TaskDetails {
      ..saved,
      title: "Manual",
      owner: bo_id,
    })))

    expect atlas.task(docs).title == "Manual" and atlas.lines().is_empty()
  })
}

test "a promised plan keeps its last task" {
  play(() => {
    atlas = cast.with_promise()
    for task_id in [design, build, docs] {
      atlas.ann.send(Server.planning.drop(atlas.id, Seen.of(atlas.task(task_id)), "Cut"))
    }

    expect atlas.ann.send(Server.planning.drop(atlas.id, Seen.of(atlas.task(ship)), "Cut")) fails e
      and e.message.contains("the only task")
  })
}

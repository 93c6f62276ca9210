// What a task's being finished protects it from.
import calls { Seen }
import test_tabs { css }
import server/scenarios
import ./cast { Cast, build, cy_id, design, docs, march, ship }
import ./main { play }
import ./planning { TaskDetails }
import ./projects
import ./revisions

with scenarios

// It's March 22, and Design and Build were finished on time.
fn with_build_finished() -> Cast {
  atlas = cast.with_promise()
  cast.skip_to_march(22)
  atlas.ann.send(Server.revisions.set_finished(atlas.id, design, true))
  atlas.bo.send(Server.revisions.set_finished(atlas.id, build, true))
  atlas
}

test "a finished task can be renamed or reassigned, and nothing else" {
  play(() => {
    atlas = with_build_finished()
    audit = TaskDetails { title: "Audit", owner: cy_id, days: 1 }
    for refusal in [
      atlas.refusal(atlas.revision(build, 12)),
      atlas.refusal(Server.planning.drop(atlas.id, Seen.of(atlas.task(build)), "Cut")),
      atlas.refusal(atlas.editing(build, it => { it.not_before = march(1) })),
      atlas.refusal(atlas.editing(build, it => { it.prerequisites = [] })),
      atlas.refusal(Server.planning.add(atlas.id, audit, "Legal asked", [build])),
    ] {
      expect refusal == "“Build” is finished, so it would have to be reopened first."
    }

    _ = atlas.ann.send(atlas.editing(build, it => { (it.title, it.owner) = ("Make", cy_id) }))
    expect atlas.task(build).title == "Make" and atlas.task(build).is_finished
    expect atlas.lines().is_empty()
  })
}

test "no change to another task can move a finished one, until it's reopened" {
  play(() => {
    atlas = with_build_finished()
    atlas.ann.send(Server.revisions.set_finished(atlas.id, design, false))
    audit = TaskDetails { title: "Audit", owner: cy_id, days: 1 }
    for refusal in [
      atlas.refusal(atlas.revision(design, 20)),
      atlas.refusal(Server.planning.drop(atlas.id, Seen.of(atlas.task(design)), "Cut")),
      atlas.refusal(atlas.editing(design, it => { it.not_before = march(2) })),
      atlas.refusal(Server.planning.add(atlas.id, audit, "Legal asked", [design])),
    ] {
      expect refusal
        == "That would move “Build”, which is finished. It would have to be reopened first."
    }

    atlas.bo.send(Server.revisions.set_finished(atlas.id, build, false))
    expect atlas.launch() == "2027-03-24" and atlas.lines().is_empty()
    expect atlas.ann.send(atlas.revision(design, 20)) == 15 and atlas.launch() == "2027-04-14"
  })
}

// Ship alone is marked finished, as an earlier release allowed. A draft can still come to that.
fn with_only_ship_finished() -> Cast {
  atlas = cast.with_plan()
  _ = atlas.ann.send(atlas.editing(ship, it => { (it.days, it.prerequisites) = (1, []) }))
  atlas.bo.send(Server.revisions.set_finished(atlas.id, ship, true))
  _ = atlas.ann.send(atlas.editing(ship, it => {
    (it.days, it.prerequisites) = (3, [build, docs])
  }))

  atlas.ann.send(Server.projects.promise(atlas.id, cast.proposal(atlas.ann, atlas.id)))
  atlas
}

test "a mark that's ahead of its prerequisites stands, and stops only what would move it" {
  play(() => {
    atlas = with_only_ship_finished()
    expect atlas.task(ship).is_finished and atlas.launch() == "2027-03-24"
    expect atlas.refusal(atlas.revision(build, each(12, 9))).contains("would move “Ship”")
    expect atlas.cy.send(atlas.revision(docs, 8)) == 0
    atlas.ann.send(Server.planning.drop(atlas.id, Seen.of(atlas.task(docs)), "Cut"))
    atlas.bo.send(Server.revisions.set_finished(atlas.id, ship, false))
    expect atlas.bo.send(atlas.revision(build, 12)) == 2
  })
}

test "the forms offer no change to a finished task's dates, and warn of one that would move it"
    with test_tabs {
  play(() => {
    atlas = with_only_ship_finished()
    tab = atlas.ann.open_tab("/projects/{atlas.id}/plan/{ship}")
    expect tab.texts(css("main button")) == ["Edit", "Reopen"]
    tab.click("Edit")
    expect tab.count(css("dialog input")) == 1
    tab.type("Task name", "Launch")
    tab.click("Save")

    tab.click("Build")
    tab.type("New length", "12")
    expect tab.has_text(css(".impact .warning"), "That would move “Launch”, which is finished.")

    tab.click("Plan")
    tab.click("Add task")
    tab.type("Holds up", "u")
    expect tab.texts(css("[role=option]")) == ["Build"]
  })
}

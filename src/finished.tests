// Finishing a task, and what that protects it from.
import calls
import tasks
import test_tabs { css }
import time { Date }
import server/scenarios { kill, start }
import ./cast { Cast, build, cy_id, design, docs, march, ship }
import ./main { play }
import ./revisions
import ./screens { open_task }

with scenarios

test "a task is charged or credited for the day that it finished on" {
  (last_day, days, moved, launch) = each((12, 10, 5, "2027-03-31"), (3, 3, -2, "2027-03-22"))
  play(() => {
    atlas = cast.with_promise()
    cast.skip_to_march(12)
    expect atlas.refusal(atlas.finishing(design, march(last_day))).contains("say why")
    expect atlas.ann.send(atlas.finishing(design, march(last_day), "As it went")) == moved
    expect atlas.lines().map(it => (copy it.change, it.moved)) == [(:revised(5, days), moved)]
    expect atlas.task(design).is_finished and atlas.launch() == launch
  })
}

test "finishing on time, or on the weekend after, takes no reason and makes no entry" {
  play(() => {
    atlas = cast.with_promise()
    cast.skip_to_march(12)
    expect atlas.ann.send(atlas.finishing(design, march(each(5, 6)))) == 0
    expect atlas.task(design).is_finished and atlas.lines().is_empty()
  })
}

test "a task can't finish in the future, before it starts, or before its prerequisites" {
  is_promised = each(false, true)
  play(() => {
    atlas = if is_promised { cast.with_promise() } else { cast.with_plan() }
    cast.skip_to_march(12)
    for (task_id, last_day, refusal) in [
      (design, march(15), "That day is still to come."),
      (design, march(13), "That day is still to come."),
      (design, Date { year: 2027, month: 2, day: 26 }, "That's before its first day."),
      (build, march(12), "This waits for “Design”, which has to be finished first."),
    ] {
      expect atlas.refusal(atlas.finishing(task_id, last_day, "Done")) == refusal
    }
  })
}

test "an owner is offered today, and asked why only if that changes the length" with test_tabs {
  play(() => {
    atlas = cast.with_promise()
    cast.skip_to_march(12)
    tab = open_task(atlas.ann, atlas, design)
    tab.click("Mark finished")
    expect tab.value("Its last day") == "2027-03-12"
    expect tab.texts(css("dialog .impact p")) == [
      "Its dates would be Mar 1 – Mar 12, which is 10 working days.",
      "This would cost the launch 5 working days, moving it to Mar 31, 2027.",
    ]

    tab.type(css("dialog textarea"), "Two more rounds")
    tab.click("Finish it")
    expect tab.is_visible("Recorded. It cost the launch 5 working days.")
    expect atlas.task(design).is_finished and atlas.lines()[0].reason == "Two more rounds"

    tab.click("Reopen")
    tab.click("Mark finished")
    expect tab.count(css("dialog textarea")) == 0
    tab.type("Its last day", "2027-03-15")
    tab.type(css("dialog textarea"), "Nearly there")
    tab.click("Finish it")
    expect tab.is_visible("That day is still to come.")
    tab.type("Its last day", "2027-03-12")
    tab.click("Finish it")
    expect atlas.task(design).is_finished and atlas.charges() == ["Design 5"]
  })
}

test "a finish and its revision are saved together, even if the server crashes" {
  play(() => {
    atlas = cast.with_promise()
    finishing = atlas.finishing(design, march(1), "We had last year's")
    _ = simulate(() => atlas.ann.post_call(finishing))
    kill()
    start([])
    expect atlas.charges() == if atlas.task(design).is_finished { ["Design -4"] } else { [] }
  })
}

test "a task that's finished just as it's held up either waits, or stays put" {
  set_time_limit(2m)
  first = each(0, 1)
  play(() => {
    atlas = cast.with_promise()
    cast.skip_to_march(5)
    rivals = [atlas.finishing(design, march(5)), atlas.adding("Audit", 1, holds_up: [design])]
    statuses = simulate(
      only: [],
      () => tasks.map_index(2, i => atlas.ann.post_call(rivals[(first + i) % 2]).status()),
    )
    expect statuses.sorted() == [200, 400]
    expect atlas.dates(design).0 == march(if atlas.task(design).is_finished { 1 } else { 2 })
  })
}

// It's March 22, and Design and Build were finished on time.
fn with_build_finished() -> Cast {
  atlas = cast.with_promise()
  cast.skip_to_march(22)
  atlas.finish_on_time([design, build])
  atlas
}

test "a finished task can be renamed or reassigned, and nothing else" {
  play(() => {
    atlas = with_build_finished()
    for refusal in [
      atlas.refusal(atlas.revision(build, 12)),
      atlas.refusal(atlas.revision_to(build, march(24))),
      atlas.refusal(atlas.finishing(build, march(22), "Again")),
      atlas.refusal(atlas.dropping(build)),
      atlas.refusal(atlas.editing(build, it => { it.not_before = march(1) })),
      atlas.refusal(atlas.editing(build, it => { it.prerequisites = [] })),
      atlas.refusal(atlas.adding("Audit", 1, holds_up: [build])),
    ] {
      expect refusal == "“Build” is finished, so it would have to be reopened first."
    }

    _ = atlas.ann.send(atlas.editing(build, it => { (it.title, it.owner) = ("Make", cy_id) }))
    expect atlas.task(build).title == "Make" and atlas.task(build).is_finished
    expect atlas.lines().is_empty()
  })
}

test "no change to another task can move a finished one, until it's reopened" {
  play(() => {
    atlas = with_build_finished()
    atlas.ann.send(Server.revisions.reopen(atlas.id, design))
    for refusal in [
      atlas.refusal(atlas.revision(design, 20)),
      atlas.refusal(atlas.finishing(design, march(4), "Sooner")),
      atlas.refusal(atlas.dropping(design)),
      atlas.refusal(atlas.editing(design, it => { it.not_before = march(2) })),
      atlas.refusal(atlas.adding("Audit", 1, holds_up: [design])),
    ] {
      expect refusal
        == "That would move “Build”, which is finished. It would have to be reopened first."
    }

    atlas.bo.send(Server.revisions.reopen(atlas.id, build))
    expect atlas.launch() == "2027-03-24" and atlas.lines().is_empty()
    expect atlas.ann.send(atlas.revision(design, 20)) == 15 and atlas.launch() == "2027-04-14"
  })
}

// Ship alone is marked finished, as an earlier release allowed. A draft can still come to that.
fn with_only_ship_finished() -> Cast {
  atlas = cast.with_plan()
  _ = atlas.ann.send(atlas.editing(ship, it => { (it.days, it.prerequisites) = (1, []) }))
  atlas.finish_on_time([ship])
  _ = atlas.ann.send(atlas.editing(ship, it => {
    (it.days, it.prerequisites) = (3, [build, docs])
  }))

  atlas.ann.send(atlas.promising())
  atlas
}

test "a mark that's ahead of its prerequisites stands, and stops only what would move it" {
  play(() => {
    atlas = with_only_ship_finished()
    expect atlas.task(ship).is_finished and atlas.launch() == "2027-03-24"
    expect atlas.refusal(atlas.revision(build, each(12, 9))).contains("would move “Ship”")
    expect atlas.cy.send(atlas.revision(docs, 8)) == 0
    atlas.ann.send(atlas.dropping(docs))
    atlas.bo.send(Server.revisions.reopen(atlas.id, ship))
    expect atlas.bo.send(atlas.revision(build, 12)) == 2
  })
}

test "the forms offer no change to a finished task's dates, and warn of one that would move it"
    with test_tabs {
  play(() => {
    atlas = with_only_ship_finished()
    tab = open_task(atlas.ann, atlas, ship)
    expect tab.texts(css("main button")) == ["Edit", "Reopen"]
    expect tab.has_text(css(".alert"), "This finished ahead of its dates.")
    tab.click("Edit")
    expect tab.count(css("dialog input")) == 1
    tab.type("Task name", "Launch")
    tab.click("Save")

    tab.click("Build")
    tab.type("New length", "12")
    expect tab.has_text(css(".impact .warning"), "That would move “Launch”, which is finished.")

    tab.click("Plan")
    tab.click("Add task")
    tab.type("Holds up", "u")
    expect tab.texts(css("[role=option]")) == ["Build"]
  })
}

// Revising a task by its last day, and what the date stops a revision from doing.
import calls { Edit }
import tasks
import test_tabs { css }
import time { Date }
import server/scenarios { wait }
import ./cast { april, build, design, docs, march, ship }
import ./main { play }
import ./projects
import ./revisions
import ./screens { open_task }

with scenarios

test "a last day becomes a length, once the work before it is accounted for" {
  play(() => {
    atlas = cast.with_promise()
    cast.skip_to_march(12)
    expect atlas.refusal(atlas.revision_to(build, march(24)))
      == "This waits for “Design”, which should have ended on Mar 5, 2027. That has to be finished or revised first."

    atlas.finish_on_time([design])
    expect atlas.bo.send(atlas.revision_to(build, march(24))) == 3
    expect atlas.lines()[0].change == :revised(10, 13) and atlas.launch() == "2027-03-29"

    for cut in [atlas.revision(build, 2), atlas.revision_to(build, march(9))] {
      expect atlas.refusal(cut)
        == "That would end it on Mar 9, 2027, which has passed. If it's done, mark it finished instead."
    }

    expect atlas.bo.send(atlas.revision(build, 5)) == -6 and atlas.launch() == "2027-03-19"
  })
}

test "overdue work stops a last day however far back it is, but never a longer length" {
  play(() => {
    atlas = cast.with_promise()
    cast.skip_to_march(12)
    expect atlas.refusal(atlas.revision_to(ship, march(26))).contains("“Design”")
    expect atlas.bo.send(atlas.revision(ship, 5)) == 2

    // It may grow and still be overdue, and it doesn't stop its own last day.
    expect atlas.ann.send(atlas.revision(design, 6)) == 1
    expect atlas.ann.send(atlas.revision_to(design, march(9))) == 1
  })
}

test "overdue work stops a last day even from behind a finished task" {
  play(() => {
    atlas = cast.with_promise()
    cast.skip_to_march(22)
    atlas.finish_on_time([design, build, docs])
    atlas.ann.send(Server.revisions.reopen(atlas.id, design))
    expect atlas.refusal(atlas.revision_to(ship, march(26))).contains("“Design”")
  })
}

test "a Saturday is a last day like any other if every day counts" with test_tabs {
  play(() => {
    atlas = cast.with_plan()
    var every_day = cast.settings("Atlas")
    every_day.calendar.workweek = :every_day
    _ = atlas.ann.send(Server.projects.update(atlas.id, Edit.of(cast.settings("Atlas"), every_day)))
    atlas.ann.send(atlas.promising())
    expect atlas.launch() == "2027-03-18"

    expect atlas.bo.send(atlas.revision_to(build, march(20))) == 5
    expect atlas.task(build).days == 15 and atlas.launch() == "2027-03-23"
    expect atlas.sam.open_tab("/projects/{atlas.id}").texts(css("h1")) == ["5 days late"]
  })
}

test "a day only counts as passed once it's over everywhere" {
  (hours, has_passed) = each((2, false), (4, true))
  play(() => {
    atlas = cast.with_promise()
    cast.skip_to_march(4)
    wait(1h * hours)
    expect atlas.ann.post_call(atlas.revision(design, 3)).contains("which has passed") == has_passed
  })
}

test "a draft takes a last day whatever has passed" {
  play(() => {
    atlas = cast.with_plan()
    cast.skip_to_march(12)
    expect atlas.bo.send(atlas.revision_to(build, march(9))) == 0 and atlas.task(build).days == 2
  })
}

test "a last day has to give a new length, from 1 to 999" {
  play(() => {
    atlas = cast.with_promise()
    (earliest, latest) =
      (Date { year: 0, month: 1, day: 1 }, Date { year: 9999, month: 12, day: 31 })
    for (last_day, refusal) in [
      (earliest, "That's before its first day."),
      (march(7), "That's before its first day."),
      (march(21), "That's its length already."),
      (Date { year: 2031, month: 1, day: 3 }, "That would make it longer than 999 days."),
      (latest, "That would make it longer than 999 days."),
    ] {
      expect atlas.refusal(atlas.revision_to(build, last_day)) == refusal
    }

    _ = atlas.bo.send(atlas.revision_to(build, Date { year: 2031, month: 1, day: 2 }))
    _ = atlas.bo.send(atlas.revision_to(build, march(8)))
    expect atlas.lines().map(line => copy line.change) == [:revised(10, 999), :revised(999, 1)]
  })
}

test "a last day that races with an earlier task's revision counts from the start as saved" {
  set_time_limit(2m)
  (first, is_at_once) = (each(0, 1), each(false, true))
  play(() => {
    atlas = cast.with_promise()
    reports = [
      (copy atlas.ann, atlas.revision(design, 7)),
      (copy atlas.bo, atlas.revision_to(build, march(26))),
    ]
    if is_at_once {
      statuses = simulate(only: [], () => tasks.map_index(2, i => {
        (owner, report) = reports[(first + i) % 2]
        owner.post_call(report).status()
      }))

      expect statuses == [200, 200]
    } else {
      for (owner, report) in [reports[first], reports[1 - first]] { _ = owner.send(report) }
    }

    outcome = (atlas.charges().join(", "), atlas.task(build).days, atlas.dates(ship).1)
    if atlas.lines()[0].task_id == design {
      expect outcome == ("Design 2, Build 3", 13, march(31))
    } else {
      expect outcome == ("Build 5, Design 2", 15, april(2))
    }
  })
}

test "an owner sees the dates and the cost of a last day before saving it" with test_tabs {
  play(() => {
    atlas = cast.with_promise()
    tab = open_task(atlas.cy, atlas, docs)
    tab.type("New length", "9")
    expect tab.is_visible("Its dates would be Mar 8 – Mar 18, which is 9 working days.")
    tab.click("By date")
    expect tab.count(css(".impact p")) == 0
    tab.type("Why", "Translations")
    tab.type("New last day", "2027-03-05")
    tab.click("Save revision")
    expect tab.is_visible("That's before its first day.") and tab.count(css(".impact p")) == 0

    tab.type("New last day", "2027-03-28")
    expect tab.texts(css(".impact p")) == [
      "Its dates would be Mar 8 – Mar 26, which is 15 working days.",
      "This would cost the launch 5 working days, moving it to Mar 31, 2027.",
    ]

    tab.click("Save revision")
    expect tab.is_visible("Recorded. It cost the launch 5 working days.")
    expect tab.is_visible("Revised from 7 to 15 days")
  })
}

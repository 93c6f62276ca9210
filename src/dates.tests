// A task's "not before" date.
import calls { ExportCall }
import test_tabs { css }
import time { Date }
import server/scenarios
import ./cast { Cast, april, build, design, docs, march, ship }
import ./forecast
import ./main { play }
import ./planning { TaskDetails }
import ./screens { column, fill_in_task, open_task }

with scenarios

fn dating(atlas: Cast, task_id: Int, date: Date?) -> ExportCall<TaskDetails> {
  atlas.editing(task_id, it => { it.not_before = date })
}

test "a new task is charged for its wait too, and dropping it wins that back" {
  play(() => {
    atlas = cast.with_promise()
    cast.skip_to_march(12)
    press = atlas.ann.send(
      atlas.adding("Press", 1, after: [build], holds_up: [ship], not_before: april(5))
    )
    expect atlas.launch() == "2027-04-08" and atlas.dates(press) == (april(5), april(5))
    expect atlas.lines()[0].change.describe()
      == "Added to the plan, at 1 day, not before Apr 5, 2027, holding up Ship"

    atlas.ann.send(atlas.dropping(press, "Lifted"))
    expect atlas.charges() == ["Press 11", "Press -11"] and atlas.launch() == "2027-03-24"
  })
}

test "a new task can't cost more than its length and its wait" {
  (date, cost) = each((april(5), 18), (march(1), 8))
  play(() => {
    atlas = cast.with_promise()
    press = atlas.adding("Press", 1, after: [build], holds_up: [docs], not_before: date)
    expect atlas.refusal(press).starts_with(
      "That would cost the launch {cost} working days, which is more than this task takes and waits"
    )
  })
}

test "setting, moving and clearing a date are each one entry, for just the days moved" {
  play(() => {
    atlas = cast.with_promise()
    _ = atlas.ann.send(dating(atlas, docs, march(10)))
    expect atlas.launch() == "2027-03-24"
    _ = atlas.ann.send(dating(atlas, docs, march(13)))
    expect atlas.dates(docs) == (march(15), march(23)) and atlas.launch() == "2027-03-26"

    shown = atlas.sam.send(Server.forecast.get(atlas.id))
    expect shown.chain.map(at => shown.tasks[at].task.id) == [docs, ship]
    expect shown.tasks.map(row => row.slack) == [2, 2, 0, 0]

    _ = atlas.ann.send(atlas.revision(design, 3))
    _ = atlas.ann.send(dating(atlas, docs, none))
    expect atlas.charges() == ["Docs 0", "Docs 2", "Design 0", "Docs -4"]
    expect atlas.launch() == "2027-03-22"
    expect atlas.lines().filter(it => it.task_id == docs).map(it => it.change.describe()) == [
      "“Not before” changed from no date to Mar 10, 2027",
      "“Not before” changed from Mar 10, 2027 to Mar 13, 2027",
      "“Not before” changed from Mar 13, 2027 to no date",
    ]
  })
}

test "an owner can't give their own task a date" {
  play(() => {
    atlas = cast.with_promise()
    expect atlas.cy.send(dating(atlas, docs, march(10))) fails e and e.kind is :forbidden
  })
}

test "a date and prerequisites can only change together in a draft" {
  is_promised = each(false, true)
  play(() => {
    atlas = if is_promised { cast.with_promise() } else { cast.with_plan() }
    both = atlas.editing(docs, it => { (it.not_before, it.prerequisites) = (march(15), []) })
    if is_promised {
      expect atlas.refusal(both).contains("one at a time")
    } else {
      _ = atlas.ann.send(both)
      expect atlas.launch() == "2027-03-26" and atlas.lines().is_empty()
    }
  })
}

test "a date can be as early as 2000 or as late as 2100" {
  play(() => {
    atlas = cast.with_promise()
    _ = atlas.ann.send(dating(atlas, design, Date.of(2000, 1, 1)))
    expect atlas.dates(design) == (march(1), march(5))
    _ = atlas.ann.send(dating(atlas, ship, Date.of(2100, 12, 31)))
    expect atlas.launch() == "2101-01-04"
  })
}

test "work that's added after the promise is offered today, and can control the launch alone"
    with test_tabs {
  play(() => {
    atlas = cast.with_promise()
    cast.skip_to_march(12)
    tab = atlas.ann.open_tab("/projects/{atlas.id}/plan")
    fill_in_task(tab, "Legal", 15)
    expect tab.value("Not before") == "2027-03-12"
    expect tab.texts(css(".impact p")) == [
      "Its dates would be Mar 12 – Apr 1, which is 15 working days.",
      "This would cost the launch 6 working days, moving it to Apr 1, 2027.",
    ]

    tab.type("Why", "New rules")
    tab.click("Add to the plan")
    expect atlas.charges() == ["Legal 6"]
    tab.click("Forecast")
    expect tab.texts(css(".chain a, .chain small"))
      == ["Legal", "Bo · Mar 12 – Apr 1", "Held back only by its date, not before Mar 12"]
    expect tab.has_text(css(".entries"), "Added to the plan, at 15 days, not before Mar 12, 2027")
  })
}

test "a draft offers no date, and the one that's offered later can be cleared" with test_tabs {
  is_promised = each(false, true)
  play(() => {
    atlas = if is_promised { cast.with_promise() } else { cast.with_plan() }
    tab = atlas.ann.open_tab("/projects/{atlas.id}/plan")
    fill_in_task(tab, "Legal", 15)
    expect tab.value("Not before") == if is_promised { "2027-03-01" } else { "" }
    tab.type("Not before", "")
    if is_promised { tab.type("Why", "New rules") }
    tab.click("Add to the plan")
    expect atlas.task(ship + 1).not_before is none
  })
}

test "a manager sees what a date would cost, and the plan then shows it" with test_tabs {
  play(() => {
    atlas = cast.with_promise()
    tab = open_task(atlas.ann, atlas, docs)
    tab.click("Edit")
    tab.type("Not before", each("1999-12-31", "2101-01-01"))
    tab.click("Save")
    expect tab.is_visible("Choose a date from 2000 to 2100.") and tab.count(css(".impact p")) == 0

    tab.type("Not before", "2027-03-13")
    expect tab.texts(css("dialog .impact p")) == [
      "Its dates would be Mar 15 – Mar 23, which is 7 working days.",
      "This would cost the launch 2 working days, moving it to Mar 26, 2027.",
    ]

    tab.type(css("dialog textarea"), "The writer is away")
    tab.click("Save")
    expect tab.is_visible("Not before Mar 13") and atlas.charges() == ["Docs 2"]
    tab.click("Plan")
    expect column(tab, 1) == ["Design", "Build", "Docs", "Ship"]
    expect tab.texts(css("td.after-cell .two-lines > *"))
      == ["No task", "Design", "Design", "Not before Mar 13", "Build, Docs"]
  })
}

test "a chain isn't said to be held by a date that the project's start has reached" with test_tabs {
  play(() => {
    atlas = cast.with_promise()
    _ = atlas.ann.send(dating(atlas, design, march(1)))
    tab = atlas.sam.open_tab("/projects/{atlas.id}")
    expect not tab.has_text(css(".chain"), "Held back")
  })
}

import calls { Edit }
import test_tabs { BrowserTab, css }
import time { Date }
import server/scenarios { wait }
import ./cast { build, docs, ship }
import ./home
import ./main { play }
import ./projects
import ./screens { column, fill_in_task, pick }

with scenarios

test "the plan shows each task's owner, length, dates and slack" with test_tabs {
  play(() => {
    atlas = cast.with_promise()
    _ = atlas.bo.send(atlas.revision(build, 12))
    tab = atlas.sam.open_tab("/projects/{atlas.id}/plan")
    expect column(tab, 1) == ["Design", "Build", "Docs", "Ship"]
    expect column(tab, 2) == ["Ann", "Bo", "Cy", "Bo"]
    expect column(tab, 3) == ["5", "10 → 12", "7", "3"]
    expect column(tab, 4)
      == ["Mar 1 – Mar 5", "Mar 8 – Mar 23", "Mar 8 – Mar 16", "Mar 24 – Mar 26"]
    expect column(tab, 5)
      == ["Controls launch", "Controls launch", "5 days of slack", "Controls launch"]
  })
}

test "a date in another year says which" with test_tabs {
  play(() => {
    atlas = cast.with_plan()
    _ = atlas.bo.send(atlas.revision(build, 260))
    tab = atlas.sam.open_tab("/projects/{atlas.id}/plan")
    expect column(tab, 4)[1] == "Mar 8 – Mar 3, 2028"
  })
}

test "the timeline draws each task to scale, over where it was promised" with test_tabs {
  play(() => {
    atlas = cast.with_promise()
    _ = atlas.cy.send(atlas.revision(docs, 12))
    tab = atlas.sam.open_tab("/projects/{atlas.id}/plan")

    // There are now 20 days, so each is 5%.
    expect tab.texts(css(".axis span")) == ["Mar 1", "Mar 8", "Mar 15", "Mar 22"]
    expect tab.attribute(css("tr:nth-child(4) .bar"), "style") == "left: 85%; width: 15%;"
    expect tab.attribute(css("tr:nth-child(4) .as-promised"), "style") == "left: 75%; width: 15%;"
    expect tab.attribute(css("tr:nth-child(4) .deadline"), "style") == "left: 90%;"
    expect tab.attribute(css("tr:nth-child(4) .today"), "style") == "left: 0%;"
    expect tab.count(css("tr .controlling")) == 3
      and tab.count(css("tr:nth-child(2) .controlling")) == 0
  })
}

test "a project that's under way and early has its tasks by date, and its promise in view"
    with test_tabs {
  play(() => {
    atlas = cast.with_plan()
    var last_week = cast.settings("Atlas")
    last_week.calendar.start = Date { year: 2027, month: 2, day: 22 }
    _ = atlas.ann.send(Server.projects.update(atlas.id, Edit.of(cast.settings("Atlas"), last_week)))
    atlas.ann.send(atlas.promising())
    atlas.relink(ship, [], "It went first")
    atlas.finish_on_time([ship])

    tab = atlas.bo.open_tab("/projects/{atlas.id}/plan")
    expect column(tab, 1) == ["Design", "Ship", "Build", "Docs"]
    expect column(tab, 5) == ["Overdue", "Finished", "Controls launch", "3 days of slack"]

    // Five of the 18 promised days have gone.
    expect tab.attribute(css("tr:first-child .today"), "style") == "left: 27.77%;"
    expect tab.attribute(css("tr:first-child .deadline"), "style") == "left: 100%;"
    tab.click("Ship")
    tab.click("Reopen")
    tab.visit("/")
    expect tab.texts(css(".own-tasks a")) == ["Ship", "Build"]
  })
}

test "a manager enters a plan and fixes it as the promise" with test_tabs {
  play(() => {
    atlas = cast.with_team()
    tab = atlas.ann.open_tab("/projects/{atlas.id}/plan")
    expect tab.is_visible("There are no tasks yet") and not tab.is_visible("Fix as the promise")
    fill_in_task(tab, "Dig", 0)
    expect tab.texts(css("dialog option")) == ["Choose someone", "Ann", "Bo", "Cy"]
    tab.click("Add to the plan")
    expect tab.is_visible("Enter a whole number of days, from 1 to 999.")
    tab.type("Length in working days", "4")
    tab.click("Add to the plan")

    fill_in_task(tab, "Pour", 3)
    pick(tab, "Starts after", "Dig")
    expect tab.is_visible("The launch would be on Mar 9, 2027.")
    tab.click("Add to the plan")
    expect tab.is_visible("This plan is a draft. It would launch on Mar 9, 2027.")

    tab.click("Fix as the promise")
    tab.click("Promise it")
    expect atlas.sam.send(Server.projects.heading(atlas.id)).is_promised
    expect tab.count(css(".draft-notice")) == 0
  })
}

test "a task that's added after the promise shows its cost first, and takes a reason"
    with test_tabs {
  play(() => {
    atlas = cast.with_promise()
    tab = atlas.ann.open_tab("/projects/{atlas.id}/plan")
    fill_in_task(tab, "Audit", 5)
    pick(tab, "Starts after", "Build")
    expect tab.is_visible("This would cost the launch 2 working days, moving it to Mar 26, 2027.")
    tab.type("Why", "Legal asked")
    tab.click("Add to the plan")
    expect column(tab, 3).last() == "new, 5" and atlas.lines()[0].reason == "Legal asked"
  })
}

test "a manager is warned if a new task would start in the past" with test_tabs {
  set_time_limit(2m)
  play(() => {
    atlas = cast.with_promise()
    wait(16h)
    tab = atlas.ann.open_tab("/projects/{atlas.id}/plan")
    fill_in_task(tab, "Audit", 5)
    expect tab.count(css("dialog .warning")) == 0
    tab.type("Not before", "")
    expect tab.has_text(css("dialog .warning"), "It would start on Mar 1, which has passed.")
    pick(tab, "Starts after", "Design")
    expect tab.count(css("dialog .warning")) == 0
  })
}

test "a manager moves a draft's start, and then deletes it" with test_tabs {
  play(() => {
    atlas = cast.with_plan()
    tab = atlas.ann.open_tab("/projects/{atlas.id}/plan")
    tab.click("Settings")
    tab.type("Work starts on", "2027-04-01")
    tab.type("Days that count", "Every day")
    tab.click("Save")
    expect tab.has_text(css(".draft-notice"), "Apr 18, 2027")

    tab.click("Settings")
    tab.click("Delete draft")
    tab.click("Delete")
    expect tab.address() == "/" and atlas.bo.send(Server.home.cards()).is_empty()
  })
}

test "nobody but a manager is offered changes to the plan" with test_tabs {
  play(() => {
    atlas = cast.with_plan()
    tab = atlas.bo.open_tab("/projects/{atlas.id}/plan")
    expect tab.has_text(css(".draft-notice"), "Mar 24, 2027")
    expect ["Add task", "Settings", "Fix as the promise"].all(label => not tab.is_visible(label))
  })
}

test "a prerequisite that's dropped while a task is being added can be taken off it"
    with test_tabs {
  play(() => {
    atlas = cast.with_plan()
    tab = atlas.ann.open_tab("/projects/{atlas.id}/plan")
    fill_in_task(tab, "Audit", 5)
    pick(tab, "Starts after", "Docs")
    atlas.ann.send(atlas.dropping(docs, reason: none))
    wait(2s)
    tab.click("Add to the plan")
    expect tab.is_visible("A task can only wait for other tasks that are still in the plan.")
    tab.click("Remove: A dropped task")
    tab.click("Add to the plan")
    expect column(tab, 1).has("Audit")
  })
}

fn click_outside_dialog(tab: BrowserTab) {
  tab.point_at(css("dialog[open]"), -20.0, 20.0)
  tab.pointer_down()
  tab.pointer_up()
}

test "a stray click beside a new task's form doesn't lose it" with test_tabs {
  play(() => {
    atlas = cast.with_promise()
    tab = atlas.ann.open_tab("/projects/{atlas.id}/plan")
    fill_in_task(tab, "Audit", 5)
    tab.type("Why", "Legal asked")
    click_outside_dialog(tab)
    expect tab.value("Task name") == "Audit" and tab.value("Why") == "Legal asked"
    expect tab.attribute(css("dialog[open]"), "role") == "dialog"
    tab.press("escape")
    expect tab.count(css("dialog[open]")) == 0
  })
}

test "the plan's prerequisites leave room for its whole timeline, at any width" with test_tabs {
  set_time_limit(2m)
  play(() => {
    atlas = cast.with_history()
    tab = atlas.sam.open_tab("/projects/{atlas.id}/plan")
    for width in [390, 768, 769, 1024, 1280] {
      tab.resize(width, 800)
      (track, legend) =
        (tab.bounding_box(css("tr:first-child .track")), tab.bounding_box(css(".legend")))
      expect tab.is_visible("Build, Docs") and track.x + track.width <= legend.x + legend.width
    }
  })
}

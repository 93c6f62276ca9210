import test_tabs { BrowserTab, css }
import server/scenarios { becomes_true, wait }
import ./cast { build, design, docs, ship }
import ./main { play }
import ./screens { column, open_task, pick }

with scenarios

fn report(tab: BrowserTab, days: Int, reason: Str) {
  tab.type("New length", "{days}")
  tab.type("Why", reason)
  tab.click("Save revision")
}

test "an owner sees what a revision would cost, and then what it did" with test_tabs {
  play(() => {
    atlas = cast.with_promise()
    tab = atlas.cy.open_tab("/projects/{atlas.id}/plan")
    tab.click("Docs")
    expect tab.texts(css("dt + dd")) == ["7 days", "Mar 8 – Mar 16", "3 days", "0 days"]
    expect tab.texts(css("[aria-label='Starts after'] a")) == ["Design"]
    expect tab.texts(css("[aria-label='Holds up'] a")) == ["Ship"]

    tab.type("New length", "9")
    expect tab.is_visible("The launch would stay on Mar 24, 2027, so no days would be charged.")
    report(tab, 9, "More screens")
    expect tab.is_visible("Recorded. The launch didn't move.")
    report(tab, 14, "Translations")
    expect tab.is_visible("Recorded. It cost the launch 4 working days.")
    tab.type("New length", "13")
    expect tab.is_visible("This would win back 1 working day, moving the launch to Mar 29, 2027.")
    report(tab, 13, "No German")
    expect tab.is_visible("Recorded. It won back 1 working day.")

    expect tab.texts(css("dt + dd")) == ["13 days", "Mar 8 – Mar 24", "0 days", "+3 days"]
    expect tab.is_visible("Promised Mar 8 – Mar 16")
    expect tab.texts(css(".entries .move")) == ["−1 day", "+4 days", "No move"]
    expect tab.texts(css(".entries p")) == ["No German", "Translations", "More screens"]
  })
}

test "a mistake is explained, and what was typed stays" with test_tabs {
  play(() => {
    atlas = cast.with_promise()
    tab = open_task(atlas.bo, atlas, build)
    report(tab, 10, "Rain")
    expect tab.is_visible("That's its length already.") and tab.value("Why") == "Rain"
    report(tab, 1_000, "Rain")
    expect tab.is_visible("Enter a whole number of days, from 1 to 999.")
    report(tab, 11, "x".repeat(501))
    expect tab.is_visible("Say why, in up to 500 characters.") and atlas.lines().is_empty()
  })
}

test "a report that's overtaken is charged what it adds, and not what was previewed"
    with test_tabs {
  play(() => {
    atlas = cast.with_promise()
    (bos, cys) = (open_task(atlas.bo, atlas, build), open_task(atlas.cy, atlas, docs))
    cys.set_network(:late_request(2s))
    report(cys, 16, "Translations")
    expect cys.is_visible("This would cost the launch 6 working days, moving it to Apr 1, 2027.")
    report(bos, 14, "Rain")
    expect becomes_true(10s, () => cys.is_visible("Recorded. It cost the launch 2 working days."))
    expect becomes_true(10s, () => cys.texts(css(".entries .move")) == ["+2 days"])
  })
}

test "a revision is recorded once, whatever the network does" with test_tabs {
  play(() => {
    atlas = cast.with_promise()
    tab = open_task(atlas.bo, atlas, build)
    tab.set_network(each(:lost_request(1), :lost_reply(1), :repeat(5s)))
    report(tab, 12, "Rain")
    wait(45s)
    expect tab.texts(css(".entries .move")) == ["+2 days"] and tab.value("New length") == ""
  })
}

test "an owner is stopped once if the manager has just revised the same task" with test_tabs {
  play(() => {
    atlas = cast.with_promise()
    tab = open_task(atlas.bo, atlas, build)
    tab.hide()
    _ = atlas.ann.send(atlas.revision(build, 15))
    tab.show()
    report(tab, 12, "Rain")
    expect tab.has_text(css("body"), "has changed since") and atlas.task(build).days == 15
    tab.click("Save revision")
    expect tab.texts(css(".entries .move")) == ["−3 days", "+5 days"]
  })
}

test "someone else's task can be read, but has no buttons" with test_tabs {
  play(() => {
    atlas = cast.with_promise()
    for other in [copy atlas.cy, copy atlas.sam] {
      tab = open_task(other, atlas, build)
      expect tab.is_visible("Owned by Bo") and tab.count(css("main button")) == 0
    }

    expect open_task(atlas.sam, atlas, 99).is_visible("That task is no longer in the plan")
  })
}

test "a task is overdue from the day after its last, until it's marked finished" with test_tabs {
  set_time_limit(2m)
  play(() => {
    atlas = cast.with_promise()
    _ = atlas.ann.send(atlas.revision(design, 1))
    tab = open_task(atlas.ann, atlas, design)
    expect tab.count(css(".alert")) == 0
    tab.hide()
    wait(16h)
    tab.show()
    expect tab.has_text(css(".alert"), "This should have ended by now.")
    tab.click("Mark finished")
    tab.type("Its last day", "2027-03-01")
    tab.click("Finish it")
    expect tab.count(css(".alert")) == 0

    tab.click("Build")
    tab.click("Mark finished")
    tab.type(css("dialog textarea"), "We bought one")
    tab.click("Finish it")
    tab.click("Reopen")
    expect atlas.task(design).is_finished and not atlas.task(build).is_finished
  })
}

test "a manager relinks a task, and isn't offered a circle" with test_tabs {
  play(() => {
    atlas = cast.with_promise()
    tab = open_task(atlas.ann, atlas, design)
    tab.click("Edit")
    tab.type("Starts after", "i")
    expect tab.count(css("[role=option]")) == 0
    tab.click("Cancel")

    tab.click("Docs")
    tab.click("Edit")
    expect not tab.is_visible("Length in working days") and tab.count(css("dialog textarea")) == 0
    pick(tab, "Starts after", "Build")
    expect tab.is_visible("This would cost the launch 7 working days, moving it to Apr 2, 2027.")
    tab.type(css("dialog textarea"), "It needs screenshots")
    tab.click("Save")
    expect tab.is_visible("Now waits for Build") and tab.texts(css(".entries .move")) == ["+7 days"]
  })
}

test "a rename doesn't undo a revision that came in while it was typed" with test_tabs {
  play(() => {
    atlas = cast.with_promise()
    tab = open_task(atlas.ann, atlas, build)
    tab.click("Edit")
    tab.type("Task name", "Construct")
    _ = atlas.bo.send(atlas.revision(build, 12))
    wait(15s)
    tab.click("Save")
    expect atlas.task(build).title == "Build"
    tab.click("Save")
    expect atlas.task(build).title == "Construct" and atlas.task(build).days == 12
  })
}

test "a manager sees what dropping a task would win, and drops it" with test_tabs {
  play(() => {
    atlas = cast.with_promise()
    tab = open_task(atlas.ann, atlas, build)
    tab.click("Drop")
    expect tab.is_visible("This would win back 3 working days, moving the launch to Mar 19, 2027.")
    tab.type(css("dialog textarea"), "We'll buy one")
    tab.click("Drop it")
    expect column(tab, 1) == ["Design", "Docs", "Ship"] and atlas.launch() == "2027-03-19"
  })
}

type Fate = kept | dropped | waits_for_it | waits_indirectly

test "a form shows each prerequisite that it would send, whatever has become of it" with test_tabs {
  (fate, is_promised) = (each(Fate.all), each(false, true))
  play(() => {
    atlas = if is_promised { cast.with_promise() } else { cast.with_plan() }
    tab = open_task(atlas.ann, atlas, docs)
    tab.click("Edit")
    tab.type("Task name", "Manual")
    pick(tab, "Starts after", "Build")
    match fate {
      :kept => {}
      :dropped => atlas.ann.send(atlas.dropping(build))
      :waits_for_it => atlas.relink(build, [docs], "Docs first")
      :waits_indirectly => {
        atlas.relink(ship, [docs], "Ship early")
        atlas.relink(build, [ship], "Build last")
      }
    }

    wait(2s)
    label = if fate is :dropped { "A dropped task" } else { "Build" }
    expect tab.is_visible("Remove: Design") and tab.is_visible("Remove: {label}")
    tab.click("Remove: {label}")
    tab.click("Save")
    expect atlas.task(docs).title == "Manual" and atlas.task(docs).prerequisites == [design]
  })
}

import test_tabs { BrowserTab, css }
import server/scenarios { becomes_true, wait }
import ./cast { Cast, build, cy_id, design, docs, march }
import ./main { play }
import ./screens { open_task }

with scenarios

// Says which of Ann, Bo, Cy and Sam are offered it.
fn offered_to(atlas: Cast, task_id: Int) -> List<Bool> {
  [copy atlas.ann, copy atlas.bo, copy atlas.cy, copy atlas.sam].map(
    client => open_task(client, atlas, task_id).is_visible("Take back")
  )
}

fn confirm(tab: BrowserTab) {
  tab.type(css("dialog textarea"), "A typo")
  tab.click("Take it back")
}

test "an owner sees the dates and the launch, says why, and takes his revision back"
    with test_tabs {
  play(() => {
    atlas = cast.with_promise()
    for days in [12, 130] { _ = atlas.bo.send(atlas.revision(build, days)) }
    tab = open_task(atlas.bo, atlas, build)
    expect tab.texts(css(".entries button")) == ["Take back"]
    tab.click(css(".entries li:first-child button"))
    expect tab.texts(css("dialog .impact p")) == [
      "Its dates would be Mar 8 – Mar 23, which is 12 working days.",
      "The launch would move to Mar 26, 2027.",
    ]

    tab.click("Take it back")
    expect atlas.task(build).days == 130
    confirm(tab)
    expect tab.is_visible("The revision has been taken back.")
      and not tab.is_visible("Take it back")
    expect tab.texts(css("dt + dd")) == ["12 days", "Mar 8 – Mar 23", "0 days", "+2 days"]
    expect tab.texts(css(".entries .move")) == ["−118 days", "+118 days", "+2 days"]
    expect not tab.is_visible("Take back")
  })
}

test "it's offered to the revision's author while the task is theirs, and to a manager"
    with test_tabs {
  set_time_limit(2m)
  play(() => {
    atlas = cast.with_promise()
    _ = atlas.cy.send(atlas.revision(docs, 9))
    expect offered_to(atlas, docs) == [true, false, true, false]
    _ = atlas.bo.send(atlas.revision(build, 14))
    _ = atlas.ann.send(atlas.editing(build, it => { it.owner = cy_id }))
    expect offered_to(atlas, build) == [true, false, false, false]
  })
}

test "it's still offered after a rename, and each entry keeps the name of its time" with test_tabs {
  play(() => {
    atlas = cast.with_promise()
    _ = atlas.bo.send(atlas.revision(build, 13))
    _ = atlas.ann.send(atlas.editing(build, it => { it.title = "Make" }))
    tab = open_task(atlas.bo, atlas, build)
    tab.click("Take back")
    confirm(tab)
    expect atlas.charges() == ["Build 3", "Make -3"] and atlas.launch() == "2027-03-24"
  })
}

test "it isn't offered for a date, an addition or a finished task" with test_tabs {
  play(() => {
    atlas = cast.with_promise()
    _ = atlas.bo.send(atlas.revision(build, 14))
    _ = atlas.ann.send(atlas.editing(build, it => { it.not_before = march(10) }))
    audit_id = atlas.ann.send(atlas.adding("Audit", 5))
    _ = atlas.ann.send(atlas.finishing(design, march(1), "We had one"))
    for task_id in [build, audit_id, design] {
      tab = open_task(atlas.ann, atlas, task_id)
      expect tab.count(css(".entries li")) > 0 and not tab.is_visible("Take back")
    }
  })
}

test "it works at 08:59 the next day, and at 09:01 even an open form is refused" with test_tabs {
  set_time_limit(2m)
  is_late = each(false, true)
  play(() => {
    atlas = cast.with_promise()
    _ = atlas.bo.send(atlas.revision(build, 14))
    wait(23h + 59m, jumps: 2)
    tab = open_task(atlas.bo, atlas, build)
    tab.click("Take back")
    if is_late { wait(2m) }
    confirm(tab)
    expect tab.is_visible("A revision can only be taken back for 24 hours after it was saved.")
      == is_late
    expect atlas.lines().size == if is_late { 1 } else { 2 }
    expect tab.count(css(".entries button")) == 0
    expect not open_task(atlas.bo, atlas, build).is_visible("Take back")
  })
}

test "an open form never takes back a newer revision" with test_tabs {
  play(() => {
    atlas = cast.with_promise()
    _ = atlas.bo.send(atlas.revision(build, 130))
    tab = open_task(atlas.ann, atlas, build)
    tab.click("Take back")
    _ = atlas.bo.send(atlas.revision(build, 13))
    expect becomes_true(15s, () => tab.has_text(css("dialog"), "it's too late"))
    confirm(tab)
    expect tab.has_text(css("dialog"), "Only a task's latest entry")
      and atlas.task(build).days == 13
  })
}

test "the form says if the take-back wouldn't cancel the revision out" with test_tabs {
  play(() => {
    atlas = cast.with_promise()
    _ = atlas.bo.send(atlas.revision(build, 14))
    _ = atlas.cy.send(atlas.revision(docs, 14))
    tab = open_task(atlas.bo, atlas, build)
    tab.click("Take back")
    expect tab.texts(css("dialog .alert")) == [
      "The launch would stay on Mar 30, 2027.",
      "The ledger has +4 days for this revision. Other tasks have changed since, so taking it back would record 0 days.",
    ]
  })
}

test "a task that's taken back into the past is overdue again" with test_tabs {
  set_time_limit(2m)
  play(() => {
    atlas = cast.with_promise()
    cast.skip_to_march(12)
    _ = atlas.ann.send(atlas.revision_to(design, march(31)))
    tab = open_task(atlas.ann, atlas, design)
    expect not tab.has_text(css("main"), "This should have ended by now.")
    tab.click("Take back")
    confirm(tab)
    expect tab.has_text(css("main"), "This should have ended by now.")
    expect tab.texts(css("dt + dd"))[1] == "Mar 1 – Mar 5"
  })
}

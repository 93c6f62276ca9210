import test_tabs { css }
import server/scenarios { becomes_true, wait }
import ./cast { Cast, bo_id, build, design, docs, ship }
import ./main { play }
import ./screens { column }

with scenarios

test "nothing is recorded before the promise" {
  play(() => { expect cast.with_promise().lines().is_empty() })
}

test "adding, relinking and dropping a task are each recorded against it" {
  play(() => {
    atlas = cast.with_promise()
    audit_id = atlas.ann.send(atlas.adding("Audit", 5, after: [build], reason: "Legal asked"))
    atlas.relink(ship, [docs, audit_id], "It has to pass first")
    atlas.ann.send(atlas.dropping(design, "We have last year's"))

    recorded = atlas.lines()
    expect recorded.map(it => "{it.title} ({it.owner}) {it.moved} {it.days_late} {it.launch}")
      == ["Audit (Cy) 2 2 2027-03-26", "Ship (Bo) 3 5 2027-03-31", "Design (Ann) -5 0 2027-03-24"]
    expect recorded.map(it => copy it.change)
      == [:added(5), :relinked(["Audit"], ["Build"]), :dropped(5)]
    expect recorded[0].author == "Ann" and recorded[0].reason == "Legal asked"
    expect atlas.launch() == "2027-03-24"
  })
}

test "a change that has no reason isn't saved" {
  play(() => {
    atlas = cast.with_promise()
    expect atlas.relink(build, [docs], reason: none) fails e and "{e}".contains("say why")
    expect atlas.launch() == "2027-03-24" and atlas.lines().is_empty()
  })
}

test "an edit can rename or reassign a promised task with no entry, but can't change its length" {
  play(() => {
    atlas = cast.with_promise()
    expect atlas.ann.send(atlas.editing(docs, reason: none, it => { it.days = 8 })) fails e
      and e.message.contains("recorded as a revision")

    relabeling =
      atlas.editing(docs, reason: none, it => { (it.title, it.owner) = ("Manual", bo_id) })
    _ = atlas.ann.send(relabeling)
    expect atlas.task(docs).title == "Manual" and atlas.lines().is_empty()
  })
}

test "a promised plan keeps its last task" {
  play(() => {
    atlas = cast.with_promise()
    for task_id in [design, build, docs] { atlas.ann.send(atlas.dropping(task_id)) }

    expect atlas.ann.send(atlas.dropping(ship)) fails e and e.message.contains("the only task")
  })
}

test "the ledger's screen lists each entry with its running balance, newest first" with test_tabs {
  play(() => {
    atlas = cast.with_history()
    tab = atlas.sam.open_tab("/projects/{atlas.id}/ledger")
    expect tab.texts(css("tbody .task-cell b")) == ["Ship", "Docs", "Build", "Build", "Docs"]
    expect tab.texts(css("tbody tr:first-child small")) == ["Bo", "By air", "by Ann"]
    expect tab.is_visible("Revised from 3 to 1 day") and tab.is_visible("#5 · Mar 1, 2027")
    expect column(tab, 4) == ["−2 days", "+6 days", "−1 day", "+4 days", "No move"]
    expect column(tab, 5) == ["+7", "+9", "+3", "+4", "0"]
    expect column(tab, 6)
      == ["Apr 2, 2027", "Apr 6, 2027", "Mar 29, 2027", "Mar 30, 2027", "Mar 24, 2027"]

    tab.type(css("input[type=search]"), "overtime")
    wait(1s)
    expect column(tab, 5) == ["+3"]
  })
}

test "the download has every entry, and a reason can't run as a formula" with test_tabs {
  play(() => {
    atlas = cast.with_history()
    _ = atlas.ann.send(atlas.revision(docs, 18, "=1+1"))
    tab = atlas.sam.open_tab("/projects/{atlas.id}/ledger")
    tab.click("Download CSV")
    text = tab.downloads()[0].body.utf8_lossy().replace("\"", "")
    expect text.lines().size == 7
    expect text.trim()
      .ends_with(",Ann,ann@example.com,Docs,Cy,Revised from 19 to 18 days,'=1+1,-1,6,2027-04-01")
  })
}

test "a search narrows the table, but not the download" with test_tabs {
  play(() => {
    atlas = cast.with_promise()
    _ = atlas.bo.send(atlas.revision(build, 14, "Rain"))
    _ = atlas.bo.send(atlas.revision(build, 13, "Overtime"))
    tab = atlas.sam.open_tab("/projects/{atlas.id}/ledger")
    tab.type(css("input[type=search]"), "Overtime")
    wait(1s)
    expect tab.texts(css("tbody [data-tip] > span")) == ["#2 · Mar 1, 2027"]

    tab.click("Download CSV")
    text = tab.downloads()[0].body.utf8_lossy().replace("\"", "")
    rows = text.lines()
    expect rows.size == 3 and rows[1].contains(",Rain,4,") and rows[2].contains(",Overtime,-1,")
  })
}

test "an empty ledger says why it's empty" with test_tabs {
  play(() => {
    atlas = cast.with_plan()
    tab = atlas.sam.open_tab("/projects/{atlas.id}/ledger")
    expect tab.is_visible("The ledger opens once the plan is fixed as the promise.")
    atlas.ann.send(atlas.promising())
    expect becomes_true(15s, () => tab.is_visible("The schedule hasn't changed since the promise."))
  })
}

test "a ledger that's too long for one reply is shown in parts, with its totals whole"
    with test_tabs {
  set_time_limit(2m)
  play(() => {
    atlas = cast.with_plan()
    Cast { id, ann, .. } = atlas
    chores = List.filled_by(100, n => {
      title = "{n.zero_pad(2)}{"😀".repeat(98)}"
      ann.send(atlas.adding(title, 1, owner: bo_id))
    })

    ann.send(atlas.promising())
    expect atlas.bo.send(atlas.revision(ship, 7)) == 4

    // Each of these takes just over 40,000 bytes, so 50 fill a reply.
    for _ in 0..26 {
      atlas.relink(ship, copy chores + [build, docs], "x".repeat(300))
      atlas.relink(ship, [build, docs], "x".repeat(300))
    }

    tab = atlas.sam.open_tab("/projects/{id}/ledger")
    expect tab.has_text(css(".alert"), "entries 4 to 53.") and not tab.is_visible("Latest entries")
    expect column(tab, 5).first() == "+4"
    tab.click("Earlier entries")
    expect tab.has_text(css(".alert"), "entries 1 to 3.") and not tab.is_visible("Earlier entries")
    expect column(tab, 4) == ["No move", "No move", "+4 days"]
    tab.click("Latest entries")
    expect tab.has_text(css(".alert"), "entries 4 to 53.")

    tab.visit("/projects/{id}/plan/{ship}")
    expect tab.is_visible("Its earlier entries are in the ledger.")
    expect tab.texts(css("dt + dd")).last() == "+4 days"
  })
}

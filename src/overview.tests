import test_tabs { css }
import server/scenarios { becomes_true, wait }
import ./cast { build, design, docs, ship }
import ./main { play }

with scenarios

test "a sponsor sees the forecast, where the days went and what controls the launch"
    with test_tabs {
  play(() => {
    atlas = cast.with_history()
    tab = atlas.sam.open_tab("/projects/{atlas.id}")
    expect tab.texts(css("h1")) == ["7 working days late"]
    expect tab.texts(css(".stats dd")) == [
      "Apr 2, 2027",
      "Friday",
      "Mar 24, 2027",
      "Fixed on Mar 1, 2027",
      "10 days",
      "By 2 tasks",
      "3 days",
      "By 2 tasks",
    ]

    expect tab.texts(css(".totals .title")) == ["Docs", "Build", "Ship"]
    expect tab.texts(css(".totals small")) == ["Lost 6", "Lost 4, won back 1", "Won back 2"]
    expect tab.texts(css(".totals .net")) == ["+6", "+3", "−2", "+7"]
    for i, share in ["12.5%", "12.5%", "50%"] {
      expect tab.attribute(css(".totals li:nth-child(2) i:nth-child({i + 1})"), "style")
        == "width: {share};"
    }

    expect tab.texts(css(".chain a")) == ["Design", "Docs", "Ship"]
    expect tab.texts(css(".chain small"))
      == ["Ann · Mar 1 – Mar 5", "Cy · Mar 8 – Apr 1", "Bo · Apr 2"]
    expect tab.texts(css(".chain .number")) == ["5 days", "19 days", "1 day"]
    expect tab.texts(css(".entries .move"))
      == ["−2 days", "+6 days", "−1 day", "+4 days", "No move"]
  })
}

test "the forecast follows a revision, and blames nobody for using up their slack" with test_tabs {
  play(() => {
    atlas = cast.with_promise()
    tab = atlas.sam.open_tab("/projects/{atlas.id}")
    _ = atlas.cy.send(atlas.revision(docs, 10))
    expect becomes_true(15s, () => tab.is_visible("Also without slack: Build."))
    expect tab.is_visible("On time") and tab.is_visible("No task has moved the launch.")
    expect tab.texts(css(".stats dd"))[4..] == ["0 days", "0 days"]
  })
}

test "a task's total follows a rename, and outlasts the task" with test_tabs {
  play(() => {
    atlas = cast.with_history()
    _ = atlas.ann.send(atlas.editing(docs, reason: none, it => { it.title = "Manual" }))
    atlas.ann.send(atlas.dropping(build, "We'll buy one"))
    tab = atlas.sam.open_tab("/projects/{atlas.id}")
    expect tab.texts(css(".totals .title")) == ["Manual", "Build (dropped)", "Ship"]
    expect tab.texts(css(".entries p"))
      == ["We'll buy one", "By air", "Translations", "Overtime", "Rain"]
  })
}

test "a sponsor is warned that an overdue task may hide a slip" with test_tabs {
  set_time_limit(2m)
  play(() => {
    atlas = cast.with_promise()
    _ = atlas.ann.send(atlas.revision(design, 1))
    wait(16h)
    tab = atlas.sam.open_tab("/projects/{atlas.id}")
    expect tab.is_visible("4 working days early") and tab.is_visible("1 task is overdue")
    expect tab.has_text(css(".warning"), "Mar 19, 2027, which is 3 working days early.")
  })
}

test "a draft shows its chain, if it has one, and no totals" with test_tabs {
  has_tasks = each(false, true)
  play(() => {
    atlas = if has_tasks { cast.with_plan() } else { cast.with_team() }
    tab = atlas.sam.open_tab("/projects/{atlas.id}")
    expect tab.is_visible("Not promised yet") and tab.count(css(".stats")) == 0
    expect tab.texts(css(".chain a")).join(" ") == if has_tasks { "Design Build Ship" } else { "" }
  })
}

test "the chart walks from the promise to the forecast" with test_tabs {
  play(() => {
    atlas = cast.with_promise()
    for (task_id, days) in [(design, 3), (docs, 8), (build, 20), (ship, 2)] {
      _ = atlas.ann.send(atlas.revision(task_id, days))
    }

    tab = atlas.sam.open_tab("/projects/{atlas.id}")
    expect tab.texts(css(".waterfall .label")) == ["Promise", "Design", "Build", "Ship", "Forecast"]
    expect tab.texts(css(".step")) == ["0", "−2", "+10", "−1", "+7"]
    expect tab.texts(css(".step.won")) == ["−2", "−1"]

    // It runs from 2 days early to 8 late, so each day is 10%.
    for i, (bottom, height) in [(0, 20), (0, 100), (90, 10), (20, 70)] {
      expect tab.attribute(css(".waterfall li:nth-child({i + 2}) .step"), "style")
        == "bottom: {bottom}%; height: {height}%;"
    }
  })
}

test "the chart sums up the moves that it has no room for" with test_tabs {
  play(() => {
    atlas = cast.with_promise()
    for days in 11..=23 { _ = atlas.bo.send(atlas.revision(build, days)) }
    steps = atlas.sam.open_tab("/projects/{atlas.id}").texts(css(".step"))
    expect steps.join(" ") == "0 +3 {"+1 ".repeat(10)}+13"
  })
}

test "the chart says that it has earlier moves just if they're scrolled out of view"
    with test_tabs {
  set_time_limit(2m)
  play(() => {
    atlas = cast.with_history()
    tab = atlas.sam.open_tab("/projects/{atlas.id}")
    for (width, is_cut_off) in [(390, true), (700, false), (1280, false)] {
      tab.resize(width, 800)
      expect (tab.bounding_box(css(".waterfall li:first-child")).x < 0.0) == is_cut_off
      expect (tab.bounding_box(css(".scroll-hint")).height > 10.0) == is_cut_off
    }
  })
}

// What a sponsor reads in the summary once revisions have been taken back.
import test_tabs { css }
import server/scenarios { kill, start }
import ./cast { Cast, ann_id, build, docs, ship }
import ./main { play }
import ./screens { open_task }

with scenarios

// What Sam reads on the forecast.
data Summary { launch: Text, lost: Text, won_back: Text, chart: List<Text>, totals: List<Text> }

fn Summary.new(atlas: Cast) -> Summary {
  tab = atlas.sam.open_tab("/projects/{atlas.id}")
  (figures, steps) = (tab.texts(css(".stats dt + dd")), tab.texts(css(".step")))
  (labels, titles) = (tab.texts(css(".waterfall .label")), tab.texts(css(".totals .title")))
  breakdowns = tab.texts(css(".totals small"))
  Summary {
    launch: figures[0],
    lost: figures[2],
    won_back: figures[3],
    chart: List.filled_by(steps.size, i => "{labels[i]} {steps[i]}"),
    totals: List.filled_by(titles.size, i => "{titles[i]}: {breakdowns[i]}"),
  }
}

fn Summary.on_time() -> Summary {
  Summary { launch: "Mar 24, 2027", lost: "0 days", won_back: "0 days", chart: [], totals: [] }
}

fn Summary.two_days_lost_by(title: Str) -> Summary {
  Summary {
    launch: "Mar 26, 2027",
    lost: "2 days",
    won_back: "0 days",
    chart: ["Promise 0", "{title} +2", "Forecast +2"],
    totals: ["{title}: Lost 2"],
  }
}

// A task's "Effect on the launch".
fn effect(atlas: Cast, task_id: Int) -> Text {
  open_task(atlas.sam, atlas, task_id).texts(css("dt + dd"))[3]
}

test "a mistake that's taken back doesn't count in the summary" with test_tabs {
  play(() => {
    atlas = cast.with_typo()
    expect Summary(atlas) == Summary.on_time()

    _ = atlas.bo.send(atlas.revision(build, 13))
    expect Summary(atlas) == Summary {
      launch: "Mar 29, 2027",
      lost: "3 days",
      won_back: "0 days",
      chart: ["Promise 0", "Build +3", "Forecast +3"],
      totals: ["Build: Lost 3"],
    }
  })
}

test "nor does a recovery that's taken back, but the slip before it does" with test_tabs {
  play(() => {
    atlas = cast.with_promise()
    for days in [14, 8] { _ = atlas.bo.send(atlas.revision(build, days)) }
    _ = atlas.bo.send(atlas.taking_back(2))
    expect Summary(atlas) == Summary {
      launch: "Mar 30, 2027",
      lost: "4 days",
      won_back: "0 days",
      chart: ["Promise 0", "Build +4", "Forecast +4"],
      totals: ["Build: Lost 4"],
    }
  })
}

test "a move between a revision and its take-back is charted as if neither had happened"
    with test_tabs {
  play(() => {
    atlas = cast.with_promise()
    _ = atlas.bo.send(atlas.revision(build, 14))
    _ = atlas.ann.send(atlas.revision(ship, 5))
    _ = atlas.bo.send(atlas.taking_back(1))
    expect Summary(atlas) == Summary.two_days_lost_by("Ship")
  })
}

test "a slip or a recovery that a mistake hid counts for its own task" with test_tabs {
  set_time_limit(2m)
  play(() => {
    atlas = cast.with_promise()
    _ = atlas.bo.send(atlas.revision(build, 130))
    _ = atlas.cy.send(atlas.revision(docs, 40))
    _ = atlas.bo.send(atlas.taking_back(1))
    expect Summary(atlas) == Summary {
      launch: "May 5, 2027",
      lost: "30 days",
      won_back: "0 days",
      chart: ["Promise 0", "Docs +30", "Forecast +30"],
      totals: ["Docs: Lost 30"],
    }

    expect effect(atlas, docs) == "+30 days" and effect(atlas, build) == "0 days"

    cast.skip_to_march(8)
    _ = atlas.bo.send(atlas.revision(build, 120))
    _ = atlas.cy.send(atlas.revision(docs, 7))
    _ = atlas.bo.send(atlas.taking_back(4))
    expect atlas.lines().map(line => line.moved) == [120, 0, -90, 80, 0, -110]
    expect Summary(atlas) == Summary {
      launch: "Mar 24, 2027",
      lost: "30 days",
      won_back: "30 days",
      chart: ["Promise 0", "Docs +30", "Docs −30", "Forecast 0"],
      totals: ["Docs: Lost 30, won back 30"],
    }
  })
}

test "a task's screen says why its effect isn't the sum of its history" with test_tabs {
  play(() => {
    atlas = cast.with_promise()
    _ = atlas.bo.send(atlas.revision(build, 130))
    _ = atlas.cy.send(atlas.revision(docs, 40))
    _ = atlas.bo.send(atlas.taking_back(1))
    why = "but this counts as if the revisions that were taken back had never been made."
    for (task_id, note) in [
      (build, "Its history adds up to +30 days, {why}"),
      (docs, "Its history adds up to 0 days, {why}"),
      (ship, "The sum of its history"),
    ] {
      tab = open_task(atlas.sam, atlas, task_id)
      expect tab.texts(css(".stats dd")).last() == note
    }
  })
}

test "a delay that only a mistake made costly counts for nothing" with test_tabs {
  play(() => {
    atlas = cast.with_promise()
    _ = atlas.bo.send(atlas.revision(build, 1))
    _ = atlas.cy.send(atlas.revision(docs, 9))
    _ = atlas.bo.send(atlas.taking_back(1))
    expect atlas.lines().map(line => line.moved) == [-3, 2, 1]
    expect Summary(atlas) == Summary.on_time()
  })
}

test "a revision that a mistake hid counts until it's taken back too" with test_tabs {
  set_time_limit(2m)
  (order, left, moves) = each(
    ([1, 2], "Docs: Lost 60", [120, 0, -60, -60]),
    ([2, 1], "Build: Lost 120", [120, 0, 0, -120]),
  )
  play(() => {
    atlas = cast.with_promise()
    _ = atlas.bo.send(atlas.revision(build, 130))
    _ = atlas.cy.send(atlas.revision(docs, 70))
    authors = [copy atlas.bo, copy atlas.cy]
    _ = authors[order[0] - 1].send(atlas.taking_back(order[0]))
    expect Summary(atlas).totals == [left]
    _ = authors[order[1] - 1].send(atlas.taking_back(order[1]))
    expect atlas.lines().map(line => line.moved) == moves and Summary(atlas) == Summary.on_time()
    expect effect(atlas, build) == "0 days" and effect(atlas, docs) == "0 days"
  })
}

test "later mistakes don't move an old slip onto another task" with test_tabs {
  play(() => {
    atlas = cast.with_plan()
    Cast { ann, bo, cy, .. } = atlas
    legal = ann.send(atlas.adding("Legal", 10, owner: ann_id))
    ann.send(atlas.promising())
    _ = bo.send(atlas.revision(build, 130))
    _ = cy.send(atlas.revision(docs, 12))
    _ = bo.send(atlas.taking_back(1))
    expect Summary(atlas) == Summary.two_days_lost_by("Docs")

    cast.skip_to_march(8)
    _ = ann.send(atlas.revision(legal, 100))
    _ = bo.send(atlas.revision(ship, 1))
    _ = ann.send(atlas.taking_back(4))
    _ = bo.send(atlas.taking_back(5))
    expect Summary(atlas) == Summary.two_days_lost_by("Docs")
  })
}

test "an addition that a mistake hid counts by the links that it was saved with" with test_tabs {
  play(() => {
    atlas = cast.with_promise()
    _ = atlas.bo.send(atlas.revision(build, 130))
    _ = atlas.ann.send(atlas.adding("Proofread", 5, after: [docs], holds_up: [ship]))
    _ = atlas.ann.send(atlas.editing(docs, it => { it.title = "Manual" }))
    _ = atlas.bo.send(atlas.taking_back(1))
    expect atlas.charges() == ["Build 120", "Proofread 0", "Build -118"]
    expect Summary(atlas) == Summary.two_days_lost_by("Proofread")
    kill()
    start([])
    expect Summary(atlas) == Summary.two_days_lost_by("Proofread")
  })
}

test "two mistakes that overlap both leave the summary, whichever is taken back first"
    with test_tabs {
  (order, moves) = each(([1, 2], [0, -130]), ([2, 1], [-10, -120]))
  play(() => {
    atlas = cast.with_promise()
    expect atlas.bo.send(atlas.revision(build, 130)) == 120
    expect atlas.cy.send(atlas.revision(docs, 140)) == 10
    expect order.map(number => atlas.ann.send(atlas.taking_back(number))) == moves
    expect Summary(atlas) == Summary.on_time()
  })
}

test "a mistake takes none of the chart's ten places, and isn't among its earlier moves"
    with test_tabs {
  play(() => {
    atlas = cast.with_promise()
    _ = atlas.ann.send(atlas.revision(ship, 30))
    for days in 11..=22 { _ = atlas.bo.send(atlas.revision(build, days)) }
    _ = atlas.ann.send(atlas.taking_back(1))
    expect Summary(atlas).chart.join(", ")
      == "Promise 0, Earlier moves +2, {"Build +1, ".repeat(10)}Forecast +12"
  })
}

test "a task that's dropped while a mistake stands wins back what it had lost" with test_tabs {
  play(() => {
    atlas = cast.with_promise()
    _ = atlas.cy.send(atlas.revision(docs, 15))
    _ = atlas.bo.send(atlas.revision(build, 130))
    atlas.ann.send(atlas.dropping(docs))
    _ = atlas.bo.send(atlas.taking_back(2))
    expect atlas.lines().map(line => line.moved) == [5, 115, 0, -120]
    expect Summary(atlas) == Summary {
      launch: "Mar 24, 2027",
      lost: "5 days",
      won_back: "5 days",
      chart: ["Promise 0", "Docs +5", "Docs −5", "Forecast 0"],
      totals: ["Docs (dropped): Lost 5, won back 5"],
    }
  })
}

test "a date that a mistake hid counts for its own task" with test_tabs {
  play(() => {
    atlas = cast.with_promise()
    _ = atlas.bo.send(atlas.revision(build, 130))
    _ = atlas.ann.send(atlas.editing(docs, it => { it.not_before = cast.march(15) }))
    _ = atlas.bo.send(atlas.taking_back(1))
    expect atlas.lines().map(line => line.moved) == [120, 0, -118]
    expect Summary(atlas) == Summary.two_days_lost_by("Docs")
  })
}

test "an addition counts even if only the mistake kept it from being refused" with test_tabs {
  play(() => {
    atlas = cast.with_plan()
    legal = atlas.ann.send(atlas.adding("Legal", 10, owner: ann_id))
    atlas.ann.send(atlas.promising())
    check = atlas.adding("Check", 1, after: [build], holds_up: [docs])
    expect atlas.refusal(check).starts_with("That would cost the launch 8 working days")

    _ = atlas.ann.send(atlas.revision(legal, 100))
    _ = atlas.ann.send(check)
    _ = atlas.ann.send(atlas.taking_back(1))
    expect atlas.lines().map(line => line.moved) == [82, 0, -74]
    expect Summary(atlas) == Summary {
      launch: "Apr 5, 2027",
      lost: "8 days",
      won_back: "0 days",
      chart: ["Promise 0", "Check +8", "Forecast +8"],
      totals: ["Check: Lost 8"],
    }
  })
}

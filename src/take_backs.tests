import calls { CallErrorKind, Edit }
import tasks
import test_tabs { css }
import server/scenarios { anonymous, kill, start, wait }
import ./account { joined, signed_in }
import ./cast { Cast, ann_id, bo_id, build, cy_id, design, docs, march, ship }
import ./main { play }
import ./forecast
import ./screens { column, open_task }
import ./team

with scenarios

const not_a_revision = "Only a revision can be taken back."
const not_latest = "Only a task's latest entry can be taken back, and it has a newer one."
const already_taken = "That revision has already been taken back."

test "a take-back restores the length, and gives back the days that were charged" {
  play(() => {
    atlas = cast.with_promise()
    promised = atlas.sam.send(Server.forecast.get(atlas.id))
    expect atlas.bo.send(atlas.revision(build, 130)) == 120 and atlas.launch() == "2027-09-08"
    expect atlas.bo.send(atlas.taking_back(1)) == -120 and atlas.launch() == "2027-03-24"
    expect atlas.sam.send(Server.forecast.get(atlas.id)) == promised
    expect atlas.lines().map(line => (copy line.change, line.moved))
      == [(:revised(10, 130), 120), (:took_back(1, 130, 10), -120)]
    expect atlas.bo.send(atlas.revision(build, 13)) == 3 and atlas.launch() == "2027-03-29"
  })
}

test "only a task's latest revision can be taken back, and only once" {
  play(() => {
    atlas = cast.with_promise()
    expect [14, 8].map(days => atlas.bo.send(atlas.revision(build, days))) == [4, -6]
    expect atlas.refusal(atlas.taking_back(1)) == not_latest
    expect atlas.bo.send(atlas.taking_back(2)) == 6
    expect atlas.task(build).days == 14 and atlas.launch() == "2027-03-30"
    expect [1, 2, 3].map(number => atlas.refusal(atlas.taking_back(number)))
      == [not_latest, already_taken, not_a_revision]
    expect atlas.ann.send(atlas.taking_back(4)) fails e and e.kind is :not_found
  })
}

test "only its author or a manager takes a revision back, and has to say why" {
  play(() => {
    atlas = cast.with_promise()
    expect atlas.cy.send(atlas.revision(docs, 9)) == 0
    for (other, kind) in [
      (copy atlas.bo, CallErrorKind.forbidden),
      (copy atlas.sam, CallErrorKind.forbidden),
      (joined("mal"), CallErrorKind.not_found),
      (signed_in("admin"), CallErrorKind.not_found),
      (anonymous(), CallErrorKind.signed_out),
    ] {
      expect other.send(atlas.taking_back(1)) fails e and e.kind == kind
    }

    expect atlas.refusal(Server.take_backs.take_back(atlas.id, 1)).contains("say why")
    expect atlas.ann.send(atlas.taking_back(1)) == 0 and atlas.task(docs).days == 7
    expect atlas.lines().map(line => "{line.author} for {line.owner} {line.moved}")
      == ["Cy for Cy 0", "Ann for Cy 0"]

    // Owning the task isn't enough.
    _ = atlas.ann.send(atlas.revision(docs, 8))
    expect atlas.cy.send(atlas.taking_back(3)) fails e and e.kind is :forbidden
  })
}

test "once a task is given to someone else, only a manager can take its revision back" {
  play(() => {
    atlas = cast.with_promise()
    _ = atlas.bo.send(atlas.revision(build, 14))
    _ = atlas.ann.send(atlas.editing(build, it => { it.owner = cy_id }))
    for owner in [copy atlas.bo, copy atlas.cy] {
      expect owner.send(atlas.taking_back(1)) fails e and e.kind is :forbidden
    }

    expect atlas.ann.send(atlas.taking_back(1)) == -4 and atlas.task(build).owner == cy_id
  })
}

test "someone who takes over the author's place on the team isn't the author" {
  play(() => {
    atlas = cast.with_promise()
    _ = atlas.bo.send(atlas.revision(build, 14))
    handover = Edit.of(cast.person("Bo", :contributor), cast.person("Di", :contributor))
    _ = atlas.ann.send(Server.team.update(atlas.id, bo_id, handover))
    expect joined("Di").send(atlas.taking_back(1)) fails e and e.kind is :forbidden
  })
}

test "another task's entry doesn't stop a take-back" {
  play(() => {
    atlas = cast.with_promise()
    expect atlas.bo.send(atlas.revision(build, 14)) == 4
    expect atlas.ann.send(atlas.revision(ship, 5)) == 2 and atlas.launch() == "2027-04-01"
    expect atlas.bo.send(atlas.taking_back(1)) == -4 and atlas.launch() == "2027-03-26"
    expect atlas.lines().map(line => line.days_late) == [4, 6, 2]
  })
}

test "a take-back gives back only the days that the launch really moves" {
  play(() => {
    atlas = cast.with_promise()
    expect atlas.bo.send(atlas.revision(build, 130)) == 120
    expect atlas.cy.send(atlas.revision(docs, 12)) == 0
    expect atlas.bo.send(atlas.taking_back(1)) == -118 and atlas.launch() == "2027-03-26"
  })
}

test "a revision can be taken back for 24 hours" {
  (delay, is_in_time) = each((23h + 59m, true), (24h, false), (24h + 1m, false))
  play(() => {
    atlas = cast.with_promise()
    _ = atlas.bo.send(atlas.revision(build, 14))
    wait(delay, jumps: 2)
    if is_in_time {
      expect atlas.bo.send(atlas.taking_back(1)) == -4
    } else {
      expect atlas.bo.send(atlas.taking_back(1)) fails e and e.message.contains("24 hours")
      expect atlas.refusal(atlas.taking_back(1)).contains("24 hours")
      expect atlas.charges() == ["Build 4"]
    }
  })
}

test "a revision by date is taken back even if the task then ends on a day that has passed" {
  play(() => {
    atlas = cast.with_promise()
    cast.skip_to_march(12)
    expect atlas.ann.send(atlas.revision_to(design, march(31))) == 18
    expect atlas.task(design).days == 23 and atlas.launch() == "2027-04-19"
    expect atlas.ann.send(atlas.taking_back(1)) == -18 and atlas.launch() == "2027-03-24"
    expect atlas.dates(design) == (march(1), march(5))
  })
}

test "of two take-backs at once, one is accepted" {
  play(() => {
    atlas = cast.with_promise()
    _ = atlas.bo.send(atlas.revision(build, 14))
    (clients, first) = ([copy atlas.bo, copy atlas.ann], each(0, 1))
    simulate(only: [], () => {
      statuses = tasks.map_index(2, i => {
        Int(clients[(first + i) % 2].post_call(atlas.taking_back(1)).status())
      })

      expect statuses.sorted() == [200, 400]
    })

    kill()
    start([])
    expect atlas.task(build).days == 10 and atlas.charges() == ["Build 4", "Build -4"]
  })
}

test "a take-back that races with a new revision never undoes that one" {
  play(() => {
    atlas = cast.with_promise()
    _ = atlas.bo.send(atlas.revision(build, 130))
    (racing, first) = ([atlas.taking_back(1), atlas.revision(build, 13)], each(0, 1))
    simulate(only: [], () => {
      _ = tasks.map_index(2, i => atlas.ann.post_call(racing[(first + i) % 2]))
    })

    outcome = (Int(atlas.task(build).days), atlas.lines().map(line => line.moved))
    expect outcome == (10, [120, -120]) or outcome == (13, [120, -117])
  })
}

test "no other kind of entry can be taken back, and each closes the revision before it" {
  play(() => {
    atlas = cast.with_promise()
    Cast { ann, bo, .. } = atlas
    _ = bo.send(atlas.revision(build, 14))
    _ = ann.send(atlas.editing(build, it => { it.not_before = march(10) }))
    _ = ann.send(atlas.adding("Audit", 5))
    atlas.relink(ship, [build], "Docs can follow")
    expect [1, 2, 3, 4].map(number => atlas.refusal(atlas.taking_back(number)))
      == [not_latest, not_a_revision, not_a_revision, not_a_revision]

    _ = ann.send(atlas.revision(docs, 9))
    ann.send(atlas.dropping(docs))
    expect [5, 6].map(number => atlas.refusal(atlas.taking_back(number)))
      == [not_latest, not_a_revision]
  })
}

test "a take-back can't move a finished task, its own or a later one, until that's reopened" {
  play(() => {
    atlas = cast.with_promise()
    cast.skip_to_march(24)
    expect atlas.ann.send(atlas.finishing(design, march(8), "Late")) == 1
    expect atlas.refusal(atlas.taking_back(1)).starts_with("“Design” is finished")
    atlas.finish_on_time([docs])
    atlas.ann.send(Server.revisions.reopen(atlas.id, design))
    expect atlas.refusal(atlas.taking_back(1)).starts_with("That would move “Docs”")
    atlas.ann.send(Server.revisions.reopen(atlas.id, docs))
    expect atlas.ann.send(atlas.taking_back(1)) == -1 and atlas.task(design).days == 5
  })
}

// ## What the screens show

// Bo types 130 for 13, and takes it back.
fn with_typo() -> Cast {
  atlas = cast.with_promise()
  _ = atlas.bo.send(atlas.revision(build, 130))
  _ = atlas.bo.send(atlas.taking_back(1))
  atlas
}

test "the ledger, the download and the history keep the revision, marked, and gain a line"
    with test_tabs {
  play(() => {
    atlas = with_typo()
    (marked, added) =
      ("Revised from 10 to 130 days (taken back)", "Took back entry #1, from 130 to 10 days")
    tab = atlas.sam.open_tab("/projects/{atlas.id}/ledger")
    expect tab.texts(css("tbody .reason-cell .two-lines > span")) == [added, marked]
    expect column(tab, 4) == ["−120 days", "+120 days"] and column(tab, 5) == ["0", "+120"]

    tab.click("Download CSV")
    rows = tab.downloads()[0].body.utf8_lossy().replace("\"", "").lines().map(row => Text(row))
    expect rows.size == 3 and rows[1].ends_with(",Build,Bo,{marked},Rain,120,120,2027-09-08")
    expect rows[2].ends_with(",Build,Bo,{added},A typo,-120,0,2027-03-24")

    tab.visit("/projects/{atlas.id}/plan/{build}")
    expect tab.texts(css(".entries b")) == [added, marked]
    expect tab.texts(css(".entries small")) == ["Bo · Mar 1, 2027", "#1 · Bo · Mar 1, 2027"]
    tab.visit("/projects/{atlas.id}")
    expect tab.has_text(css(".entries"), marked) and tab.has_text(css(".entries"), added)
  })
}

test "a revision is marked in a part of the ledger that ends before its take-back" {
  play(() => {
    atlas = with_typo()
    excerpt = atlas.sam.send(Server.ledger.lines(atlas.id, through: 1))
    expect excerpt.lines.map(line => line.is_taken_back) == [true]
  })
}

// What Sam reads on the forecast.
data Summary { launch: Text, lost: Text, won_back: Text, chart: List<Text>, totals: List<Text> }

fn Summary.new(atlas: Cast) -> Summary {
  tab = atlas.sam.open_tab("/projects/{atlas.id}")
  (figures, steps) = (tab.texts(css(".stats dt + dd")), tab.texts(css(".step")))
  (labels, titles) = (tab.texts(css(".waterfall .label")), tab.texts(css(".totals .title")))
  breakdowns = tab.texts(css(".totals small"))
  Summary {
    launch: figures[0],
    lost: figures[2],
    won_back: figures[3],
    chart: List.filled_by(steps.size, i => "{labels[i]} {steps[i]}"),
    totals: List.filled_by(titles.size, i => "{titles[i]}: {breakdowns[i]}"),
  }
}

test "a mistake that's taken back doesn't count in the summary" with test_tabs {
  play(() => {
    atlas = with_typo()
    expect Summary(atlas) == Summary {
      launch: "Mar 24, 2027",
      lost: "0 days",
      won_back: "0 days",
      chart: [],
      totals: [],
    }

    _ = atlas.bo.send(atlas.revision(build, 13))
    expect Summary(atlas) == Summary {
      launch: "Mar 29, 2027",
      lost: "3 days",
      won_back: "0 days",
      chart: ["Promise 0", "Build +3", "Forecast +3"],
      totals: ["Build: Lost 3"],
    }
  })
}

test "nor does a recovery that's taken back, but the slip before it does" with test_tabs {
  play(() => {
    atlas = cast.with_promise()
    for days in [14, 8] { _ = atlas.bo.send(atlas.revision(build, days)) }
    _ = atlas.bo.send(atlas.taking_back(2))
    expect Summary(atlas) == Summary {
      launch: "Mar 30, 2027",
      lost: "4 days",
      won_back: "0 days",
      chart: ["Promise 0", "Build +4", "Forecast +4"],
      totals: ["Build: Lost 4"],
    }
  })
}

test "a move between a revision and its take-back is charted as if neither had happened"
    with test_tabs {
  play(() => {
    atlas = cast.with_promise()
    _ = atlas.bo.send(atlas.revision(build, 14))
    _ = atlas.ann.send(atlas.revision(ship, 5))
    _ = atlas.bo.send(atlas.taking_back(1))
    expect Summary(atlas) == Summary {
      launch: "Mar 26, 2027",
      lost: "2 days",
      won_back: "0 days",
      chart: ["Promise 0", "Ship +2", "Forecast +2"],
      totals: ["Ship: Lost 2"],
    }
  })
}

// Its "Effect on the launch".
fn effect(atlas: Cast, task_id: Int) -> Text {
  open_task(atlas.sam, atlas, task_id).texts(css("dt + dd"))[3]
}

fn Summary.on_time() -> Summary {
  Summary { launch: "Mar 24, 2027", lost: "0 days", won_back: "0 days", chart: [], totals: [] }
}

fn Summary.two_days_lost_by(title: Str) -> Summary {
  Summary {
    launch: "Mar 26, 2027",
    lost: "2 days",
    won_back: "0 days",
    chart: ["Promise 0", "{title} +2", "Forecast +2"],
    totals: ["{title}: Lost 2"],
  }
}

test "a slip or a recovery that a mistake hid counts for its own task" with test_tabs {
  set_time_limit(2m)
  play(() => {
    atlas = cast.with_promise()
    _ = atlas.bo.send(atlas.revision(build, 130))
    _ = atlas.cy.send(atlas.revision(docs, 40))
    _ = atlas.bo.send(atlas.taking_back(1))
    expect Summary(atlas) == Summary {
      launch: "May 5, 2027",
      lost: "30 days",
      won_back: "0 days",
      chart: ["Promise 0", "Docs +30", "Forecast +30"],
      totals: ["Docs: Lost 30"],
    }

    expect effect(atlas, docs) == "+30 days" and effect(atlas, build) == "0 days"

    cast.skip_to_march(8)
    _ = atlas.bo.send(atlas.revision(build, 120))
    _ = atlas.cy.send(atlas.revision(docs, 7))
    _ = atlas.bo.send(atlas.taking_back(4))
    expect atlas.lines().map(line => line.moved) == [120, 0, -90, 80, 0, -110]
    expect Summary(atlas) == Summary {
      launch: "Mar 24, 2027",
      lost: "30 days",
      won_back: "30 days",
      chart: ["Promise 0", "Docs +30", "Docs −30", "Forecast 0"],
      totals: ["Docs: Lost 30, won back 30"],
    }
  })
}

test "a task's screen says why its effect isn't the sum of its history" with test_tabs {
  play(() => {
    atlas = cast.with_promise()
    _ = atlas.bo.send(atlas.revision(build, 130))
    _ = atlas.cy.send(atlas.revision(docs, 40))
    _ = atlas.bo.send(atlas.taking_back(1))
    why = "but this counts as if the revisions that were taken back had never been made."
    for (task_id, note) in [
      (build, "Its history adds up to +30 days, {why}"),
      (docs, "Its history adds up to 0 days, {why}"),
      (ship, "The sum of its history"),
    ] {
      tab = open_task(atlas.sam, atlas, task_id)
      expect tab.texts(css(".stats dd")).last() == note
    }
  })
}

test "a delay that only a mistake made costly counts for nothing" with test_tabs {
  play(() => {
    atlas = cast.with_promise()
    _ = atlas.bo.send(atlas.revision(build, 1))
    _ = atlas.cy.send(atlas.revision(docs, 9))
    _ = atlas.bo.send(atlas.taking_back(1))
    expect atlas.lines().map(line => line.moved) == [-3, 2, 1]
    expect Summary(atlas) == Summary.on_time()
  })
}

test "a revision that a mistake hid counts until it's taken back too" with test_tabs {
  set_time_limit(2m)
  (order, left, moves) = each(
    ([1, 2], "Docs: Lost 60", [120, 0, -60, -60]),
    ([2, 1], "Build: Lost 120", [120, 0, 0, -120]),
  )
  play(() => {
    atlas = cast.with_promise()
    _ = atlas.bo.send(atlas.revision(build, 130))
    _ = atlas.cy.send(atlas.revision(docs, 70))
    authors = [copy atlas.bo, copy atlas.cy]
    _ = authors[order[0] - 1].send(atlas.taking_back(order[0]))
    expect Summary(atlas).totals == [left]
    _ = authors[order[1] - 1].send(atlas.taking_back(order[1]))
    expect atlas.lines().map(line => line.moved) == moves and Summary(atlas) == Summary.on_time()
    expect effect(atlas, build) == "0 days" and effect(atlas, docs) == "0 days"
  })
}

test "later mistakes don't move an old slip onto another task" with test_tabs {
  play(() => {
    atlas = cast.with_plan()
    Cast { ann, bo, cy, .. } = atlas
    legal = ann.send(atlas.adding("Legal", 10, owner: ann_id))
    ann.send(atlas.promising())
    _ = bo.send(atlas.revision(build, 130))
    _ = cy.send(atlas.revision(docs, 12))
    _ = bo.send(atlas.taking_back(1))
    expect Summary(atlas) == Summary.two_days_lost_by("Docs")

    cast.skip_to_march(8)
    _ = ann.send(atlas.revision(legal, 100))
    _ = bo.send(atlas.revision(ship, 1))
    _ = ann.send(atlas.taking_back(4))
    _ = bo.send(atlas.taking_back(5))
    expect Summary(atlas) == Summary.two_days_lost_by("Docs")
  })
}

test "an addition that a mistake hid counts by the links that it was saved with" with test_tabs {
  play(() => {
    atlas = cast.with_promise()
    _ = atlas.bo.send(atlas.revision(build, 130))
    _ = atlas.ann.send(atlas.adding("Proofread", 5, after: [docs], holds_up: [ship]))
    _ = atlas.ann.send(atlas.editing(docs, it => { it.title = "Manual" }))
    _ = atlas.bo.send(atlas.taking_back(1))
    expect atlas.charges() == ["Build 120", "Proofread 0", "Build -118"]
    expect Summary(atlas) == Summary.two_days_lost_by("Proofread")
    kill()
    start([])
    expect Summary(atlas) == Summary.two_days_lost_by("Proofread")
  })
}

test "two mistakes that overlap both leave the summary, whichever is taken back first"
    with test_tabs {
  (order, moves) = each(([1, 2], [0, -130]), ([2, 1], [-10, -120]))
  play(() => {
    atlas = cast.with_promise()
    expect atlas.bo.send(atlas.revision(build, 130)) == 120
    expect atlas.cy.send(atlas.revision(docs, 140)) == 10
    expect order.map(number => atlas.ann.send(atlas.taking_back(number))) == moves
    expect Summary(atlas) == Summary {
      launch: "Mar 24, 2027",
      lost: "0 days",
      won_back: "0 days",
      chart: [],
      totals: [],
    }
  })
}

test "a mistake takes none of the chart's ten places, and isn't among its earlier moves"
    with test_tabs {
  play(() => {
    atlas = cast.with_promise()
    _ = atlas.ann.send(atlas.revision(ship, 30))
    for days in 11..=22 { _ = atlas.bo.send(atlas.revision(build, days)) }
    _ = atlas.ann.send(atlas.taking_back(1))
    expect Summary(atlas).chart.join(", ")
      == "Promise 0, Earlier moves +2, {"Build +1, ".repeat(10)}Forecast +12"
  })
}

import calls { CallErrorKind, Edit }
import tasks
import test_tabs { css }
import server/scenarios { anonymous, kill, start, wait }
import ./account { joined, signed_in }
import ./cast { Cast, bo_id, build, cy_id, design, docs, march, ship }
import ./main { play }
import ./forecast
import ./screens { column }
import ./team
import ./ledger

with scenarios

const not_a_revision = "Only a revision can be taken back."
const not_latest = "Only a task's latest entry can be taken back, and it has a newer one."
const already_taken = "That revision has already been taken back."

test "a take-back restores the length, and gives back the days that were charged" {
  play(() => {
    atlas = cast.with_promise()
    promised = atlas.sam.send(Server.forecast.get(atlas.id))
    expect atlas.bo.send(atlas.revision(build, 130)) == 120 and atlas.launch() == "2027-09-08"
    expect atlas.bo.send(atlas.taking_back(1)) == -120 and atlas.launch() == "2027-03-24"
    expect atlas.sam.send(Server.forecast.get(atlas.id)) == promised
    expect atlas.lines().map(line => (copy line.change, line.moved))
      == [(:revised(10, 130), 120), (:took_back(1, 130, 10), -120)]
    expect atlas.bo.send(atlas.revision(build, 13)) == 3 and atlas.launch() == "2027-03-29"
  })
}

test "only a task's latest revision can be taken back, and only once" {
  play(() => {
    atlas = cast.with_promise()
    expect [14, 8].map(days => atlas.bo.send(atlas.revision(build, days))) == [4, -6]
    expect atlas.refusal(atlas.taking_back(1)) == not_latest
    expect atlas.bo.send(atlas.taking_back(2)) == 6
    expect atlas.task(build).days == 14 and atlas.launch() == "2027-03-30"
    expect [1, 2, 3].map(number => atlas.refusal(atlas.taking_back(number)))
      == [not_latest, already_taken, not_a_revision]
    expect atlas.ann.send(atlas.taking_back(4)) fails e and e.kind is :not_found
  })
}

test "only its author or a manager takes a revision back, and has to say why" {
  play(() => {
    atlas = cast.with_promise()
    expect atlas.cy.send(atlas.revision(docs, 9)) == 0
    for (other, kind) in [
      (copy atlas.bo, CallErrorKind.forbidden),
      (copy atlas.sam, CallErrorKind.forbidden),
      (joined("mal"), CallErrorKind.not_found),
      (signed_in("admin"), CallErrorKind.not_found),
      (anonymous(), CallErrorKind.signed_out),
    ] {
      expect other.send(atlas.taking_back(1)) fails e and e.kind == kind
    }

    expect atlas.refusal(Server.take_backs.take_back(atlas.id, 1)).contains("say why")
    expect atlas.ann.send(atlas.taking_back(1)) == 0 and atlas.task(docs).days == 7
    expect atlas.lines().map(line => "{line.author} for {line.owner} {line.moved}")
      == ["Cy for Cy 0", "Ann for Cy 0"]

    // Owning the task isn't enough.
    _ = atlas.ann.send(atlas.revision(docs, 8))
    expect atlas.cy.send(atlas.taking_back(3)) fails e and e.kind is :forbidden
  })
}

test "once a task is given to someone else, only a manager can take its revision back" {
  play(() => {
    atlas = cast.with_promise()
    _ = atlas.bo.send(atlas.revision(build, 14))
    _ = atlas.ann.send(atlas.editing(build, it => { it.owner = cy_id }))
    for owner in [copy atlas.bo, copy atlas.cy] {
      expect owner.send(atlas.taking_back(1)) fails e and e.kind is :forbidden
    }

    expect atlas.ann.send(atlas.taking_back(1)) == -4 and atlas.task(build).owner == cy_id
  })
}

test "someone who takes over the author's place on the team isn't the author" {
  play(() => {
    atlas = cast.with_promise()
    _ = atlas.bo.send(atlas.revision(build, 14))
    handover = Edit.of(cast.person("Bo", :contributor), cast.person("Di", :contributor))
    _ = atlas.ann.send(Server.team.update(atlas.id, bo_id, handover))
    expect joined("Di").send(atlas.taking_back(1)) fails e and e.kind is :forbidden
  })
}

test "another task's entry doesn't stop a take-back" {
  play(() => {
    atlas = cast.with_promise()
    expect atlas.bo.send(atlas.revision(build, 14)) == 4
    expect atlas.ann.send(atlas.revision(ship, 5)) == 2 and atlas.launch() == "2027-04-01"
    expect atlas.bo.send(atlas.taking_back(1)) == -4 and atlas.launch() == "2027-03-26"
    expect atlas.lines().map(line => line.days_late) == [4, 6, 2]
  })
}

test "a take-back gives back only the days that the launch really moves" {
  play(() => {
    atlas = cast.with_promise()
    expect atlas.bo.send(atlas.revision(build, 130)) == 120
    expect atlas.cy.send(atlas.revision(docs, 12)) == 0
    expect atlas.bo.send(atlas.taking_back(1)) == -118 and atlas.launch() == "2027-03-26"
  })
}

test "a revision can be taken back for 24 hours" {
  (delay, is_in_time) = each((23h + 59m, true), (24h, false), (24h + 1m, false))
  play(() => {
    atlas = cast.with_promise()
    _ = atlas.bo.send(atlas.revision(build, 14))
    wait(delay, jumps: 2)
    if is_in_time {
      expect atlas.bo.send(atlas.taking_back(1)) == -4
    } else {
      expect atlas.bo.send(atlas.taking_back(1)) fails e and e.message.contains("24 hours")
      expect atlas.refusal(atlas.taking_back(1)).contains("24 hours")
      expect atlas.charges() == ["Build 4"]
    }
  })
}

test "a revision by date is taken back even if the task then ends on a day that has passed" {
  play(() => {
    atlas = cast.with_promise()
    cast.skip_to_march(12)
    expect atlas.ann.send(atlas.revision_to(design, march(31))) == 18
    expect atlas.task(design).days == 23 and atlas.launch() == "2027-04-19"
    expect atlas.ann.send(atlas.taking_back(1)) == -18 and atlas.launch() == "2027-03-24"
    expect atlas.dates(design) == (march(1), march(5))
  })
}

test "of two take-backs at once, one is accepted" {
  play(() => {
    atlas = cast.with_promise()
    _ = atlas.bo.send(atlas.revision(build, 14))
    (clients, first) = ([copy atlas.bo, copy atlas.ann], each(0, 1))
    simulate(only: [], () => {
      statuses = tasks.map_index(2, i => {
        Int(clients[(first + i) % 2].post_call(atlas.taking_back(1)).status())
      })

      expect statuses.sorted() == [200, 400]
    })

    kill()
    start([])
    expect atlas.task(build).days == 10 and atlas.charges() == ["Build 4", "Build -4"]
  })
}

test "a take-back that races with a new revision never undoes that one" {
  play(() => {
    atlas = cast.with_promise()
    _ = atlas.bo.send(atlas.revision(build, 130))
    (racing, first) = ([atlas.taking_back(1), atlas.revision(build, 13)], each(0, 1))
    simulate(only: [], () => {
      _ = tasks.map_index(2, i => atlas.ann.post_call(racing[(first + i) % 2]))
    })

    outcome = (Int(atlas.task(build).days), atlas.lines().map(line => line.moved))
    expect outcome == (10, [120, -120]) or outcome == (13, [120, -117])
  })
}

test "no other kind of entry can be taken back, and each closes the revision before it" {
  play(() => {
    atlas = cast.with_promise()
    Cast { ann, bo, .. } = atlas
    _ = bo.send(atlas.revision(build, 14))
    _ = ann.send(atlas.editing(build, it => { it.not_before = march(10) }))
    _ = ann.send(atlas.adding("Audit", 5))
    atlas.relink(ship, [build], "Docs can follow")
    expect [1, 2, 3, 4].map(number => atlas.refusal(atlas.taking_back(number)))
      == [not_latest, not_a_revision, not_a_revision, not_a_revision]

    _ = ann.send(atlas.revision(docs, 9))
    ann.send(atlas.dropping(docs))
    expect [5, 6].map(number => atlas.refusal(atlas.taking_back(number)))
      == [not_latest, not_a_revision]
  })
}

test "a take-back can't move a finished task, its own or a later one, until that's reopened" {
  play(() => {
    atlas = cast.with_promise()
    cast.skip_to_march(24)
    expect atlas.ann.send(atlas.finishing(design, march(8), "Late")) == 1
    expect atlas.refusal(atlas.taking_back(1)).starts_with("“Design” is finished")
    atlas.finish_on_time([docs])
    atlas.ann.send(Server.revisions.reopen(atlas.id, design))
    expect atlas.refusal(atlas.taking_back(1)).starts_with("That would move “Docs”")
    atlas.ann.send(Server.revisions.reopen(atlas.id, docs))
    expect atlas.ann.send(atlas.taking_back(1)) == -1 and atlas.task(design).days == 5
  })
}

// ## How the ledger shows it

test "the ledger, the download and the history keep the revision, marked, and gain a line"
    with test_tabs {
  play(() => {
    atlas = cast.with_typo()
    (marked, added) =
      ("Revised from 10 to 130 days (taken back)", "Took back entry #1, from 130 to 10 days")
    tab = atlas.sam.open_tab("/projects/{atlas.id}/ledger")
    expect tab.texts(css("tbody .reason-cell .two-lines > span")) == [added, marked]
    expect column(tab, 4) == ["−120 days", "+120 days"] and column(tab, 5) == ["0", "+120"]

    tab.click("Download CSV")
    rows = tab.downloads()[0].body.utf8_lossy().replace("\"", "").lines().map(row => Text(row))
    expect rows.size == 3 and rows[1].ends_with(",Build,Bo,{marked},Rain,120,120,2027-09-08")
    expect rows[2].ends_with(",Build,Bo,{added},A typo,-120,0,2027-03-24")

    tab.visit("/projects/{atlas.id}/plan/{build}")
    expect tab.texts(css(".entries b")) == [added, marked]
    expect tab.texts(css(".entries small")) == ["Bo · Mar 1, 2027", "#1 · Bo · Mar 1, 2027"]
    tab.visit("/projects/{atlas.id}")
    expect tab.has_text(css(".entries"), marked) and tab.has_text(css(".entries"), added)
  })
}

test "a revision is marked in a part of the ledger that ends before its take-back" {
  play(() => {
    atlas = cast.with_typo()
    excerpt = atlas.sam.send(Server.ledger.lines(atlas.id, through: 1))
    expect excerpt.lines.map(line => line.is_taken_back) == [true]
  })
}

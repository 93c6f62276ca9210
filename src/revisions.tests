import calls
import tasks
import server/scenarios { anonymous, kill, start }
import ./account { joined, signed_in }
import ./cast { build, cy_id, design, docs, ship }
import ./forecast
import ./main { play }

with scenarios

test "a delay is charged only what it takes beyond its slack" {
  play(() => {
    atlas = cast.with_promise()
    expect atlas.cy.send(atlas.revision(docs, 10)) == 0 and atlas.launch() == "2027-03-24"
    expect atlas.cy.send(atlas.revision(docs, 13)) == 3 and atlas.launch() == "2027-03-29"
    expect atlas.bo.send(atlas.revision(build, 14)) == 1 and atlas.launch() == "2027-03-30"
  })
}

test "a recovery is credited only until another chain takes over" {
  play(() => {
    atlas = cast.with_promise()
    expect atlas.bo.send(atlas.revision(build, 2)) == -3 and atlas.launch() == "2027-03-19"
    expect atlas.bo.send(atlas.revision(build, 1)) == 0
  })
}

test "a delay that hid behind another isn't blamed when that one recovers" {
  play(() => {
    atlas = cast.with_promise()
    for (task_id, days) in [(build, 15), (docs, 15), (build, 10)] {
      _ = atlas.ann.send(atlas.revision(task_id, days))
    }

    expect atlas.lines().map(line => line.moved) == [5, 0, 0] and atlas.launch() == "2027-03-31"
  })
}

test "an owner can revise a draft, which records nothing" {
  play(() => {
    atlas = cast.with_plan()
    expect atlas.bo.send(atlas.revision(build, 11)) == 0
    expect atlas.launch() == "2027-03-25" and atlas.lines().is_empty()
  })
}

test "only a task's owner or the manager can revise it, finish it or reopen it" {
  play(() => {
    atlas = cast.with_promise()
    reopening = Server.revisions.reopen(atlas.id, build)
    for (other, kind) in [
      (copy atlas.cy, calls.CallErrorKind.forbidden),
      (copy atlas.sam, calls.CallErrorKind.forbidden),
      (joined("mal"), calls.CallErrorKind.not_found),
      (signed_in("admin"), calls.CallErrorKind.not_found),
      (anonymous(), calls.CallErrorKind.signed_out),
    ] {
      expect other.send(atlas.revision(build, 11)) fails e and e.kind == kind
      expect other.send(atlas.revision_to(build, cast.march(26))) fails e and e.kind == kind
      expect other.send(atlas.finishing(build, cast.march(1))) fails e and e.kind == kind
      expect other.send(reopening) fails e and e.kind == kind
    }

    expect atlas.bo.send(atlas.revision(build, 11)) == 1
    expect atlas.ann.send(atlas.revision(build, 12)) == 1
    expect atlas.lines().map(line => "{line.author} for {line.owner}")
      == ["Bo for Bo", "Ann for Bo"]
    cast.skip_to_march(23)
    atlas.finish_on_time([design])
    expect atlas.bo.send(atlas.finishing(build, cast.march(23))) == 0
    expect atlas.task(build).is_finished
    atlas.bo.send(reopening)
    expect not atlas.task(build).is_finished
  })
}

test "the right to revise a task goes with it to its new owner" {
  play(() => {
    atlas = cast.with_promise()
    _ = atlas.ann.send(atlas.editing(build, reason: none, it => { it.owner = cy_id }))
    expect atlas.bo.send(atlas.revision(build, 11)) fails e and e.kind is :forbidden
    expect atlas.cy.send(atlas.revision(build, 11)) == 1
  })
}

// Alone, Bo's report would cost 4 days and Cy's 6. Together they cost 6, and not 10.
test "two owners who report at once share the slip, in either order" {
  play(() => {
    atlas = cast.with_promise()
    reports = [
      (copy atlas.bo, atlas.revision(build, 14)),
      (copy atlas.cy, atlas.revision(docs, 16)),
    ]
    first = each(0, 1)
    simulate(only: [], () => {
      _ = tasks.map_index(2, i => {
        (owner, report) = reports[(first + i) % 2]
        owner.post_call(report)
      })
    })

    charged = atlas.lines().map(line => "{line.title} {line.moved}")
    expect charged == ["Build 4", "Docs 2"] or charged == ["Docs 6", "Build 0"]
    expect atlas.launch() == "2027-04-01"
  })
}

test "a task that's revised and dropped at once gets just one of those, beside another report" {
  set_time_limit(2m)
  play(() => {
    atlas = cast.with_promise()
    dropping = atlas.dropping(docs)
    (growing, shrinking) = (atlas.revision(docs, 16), atlas.revision(build, 2))
    first = each(0, 1, 2)
    statuses = simulate(only: [], () => tasks.map_index(3, i => match (first + i) % 3 {
      0 => atlas.ann.post_call(dropping).status()
      1 => atlas.cy.post_call(growing).status()
      else => atlas.bo.post_call(shrinking).status()
    }))

    by_caller = [0, 1, 2].map(caller => statuses[(caller + 3 - first) % 3])
    charged = atlas.lines().map(line => "{line.title} {line.moved}")
    if by_caller[0] == 400 {
      expect by_caller == [400, 200, 200] and atlas.launch() == "2027-04-01"
      expect charged == ["Build -3", "Docs 9"] or charged == ["Docs 6", "Build 0"]
    } else {
      expect by_caller == [200, 404, 200] and atlas.launch() == "2027-03-12"
      expect charged == ["Build -3", "Docs -5"] or charged == ["Docs 0", "Build -8"]
    }
  })
}

test "of two revisions of one task from the same length, the second is refused" {
  play(() => {
    atlas = cast.with_promise()
    (bos, anns) = (atlas.revision(build, 14), atlas.revision(build, 11))
    _ = atlas.bo.send(bos)
    expect atlas.ann.send(anns) fails e and e.code == "changed_elsewhere"
    expect atlas.lines().size == 1
  })
}

test "a revision is recorded once, even if the server crashes or its disk fails" {
  play(() => {
    atlas = cast.with_promise()
    (bo, report) = (atlas.bo.with_header("idempotency-key", "report"), atlas.revision(build, 12))
    _ = simulate(() => bo.post_call(report))
    expect bo.send(report) == 2
    kill()
    start([])
    expect atlas.lines().map(line => line.moved) == [2] and atlas.launch() == "2027-03-26"
  })
}

type TaskId = Int where design <= it <= ship
type ShortDays = Int where 1 <= it <= 15

test "the ledger agrees with a formula for this plan, whatever is revised" (
  revised: [(TaskId, ShortDays); 6],
) {
  set_time_limit(2m)
  play(() => {
    atlas = cast.with_promise()
    var days = [5, 10, 7, 3], days_late = 0
    for (task_id, new_days) in revised {
      if days[task_id - design] == new_days { continue }
      days[task_id - design] = new_days
      days_late += atlas.ann.send(atlas.revision(task_id, new_days))
      expect days_late == days[0] + max(days[1], days[2]) + days[3] - 18
    }

    expect atlas.lines().sum(line => line.moved) == days_late
    expect atlas.sam.send(Server.forecast.get(atlas.id)).days_late == days_late
  })
}

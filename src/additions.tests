// Adding a task that holds others up.
import tasks
import test_tabs { css }
import server/scenarios { wait }
import ./cast { build, design, docs, ship }
import ./main { play }
import ./screens { column, fill_in_task, pick }

with scenarios

test "work that's put into the middle of a chain is charged to itself" with test_tabs {
  play(() => {
    atlas = cast.with_promise()
    tab = atlas.ann.open_tab("/projects/{atlas.id}/plan")
    fill_in_task(tab, "Audit", 3)
    tab.type("Owned by", "Cy")
    pick(tab, "Starts after", "Build")
    pick(tab, "Holds up", "Ship")
    expect tab.is_visible("This would cost the launch 3 working days, moving it to Mar 29, 2027.")
    tab.type("Why", "Legal asked")
    tab.click("Add to the plan")

    expect atlas.lines().map(it => "{it.title} ({it.owner}) {it.moved}: {it.change.describe()}")
      == ["Audit (Cy) 3: Added to the plan, at 3 days, not before Mar 1, 2027, holding up Ship"]
    audit = atlas.lines()[0].task_id
    expect atlas.launch() == "2027-03-29" and atlas.task(ship).prerequisites == [build, docs, audit]
    tab.click("Forecast")
    expect tab.texts(css(".totals .title")) == ["Audit"]

    tab.visit("/projects/{atlas.id}/plan/{audit}")
    tab.click("Drop")
    tab.type(css("dialog textarea"), "Legal relented")
    tab.click("Drop it")
    expect atlas.charges() == ["Audit 3", "Audit -3"]
    expect atlas.launch() == "2027-03-24"
  })
}

test "new work is charged only what it takes beyond the slack" {
  (days, moved, launch) = each((2, 0, "2027-03-24"), (5, 2, "2027-03-26"))
  play(() => {
    atlas = cast.with_promise()
    _ = atlas.ann.send(atlas.adding("Proofread", days, after: [docs], holds_up: [ship]))
    expect atlas.charges() == ["Proofread {moved}"] and atlas.launch() == launch
  })
}

test "one entry names all the tasks held up, wherever it's shown" with test_tabs {
  play(() => {
    atlas = cast.with_promise()
    sign_off = atlas.ann.send(atlas.adding("Sign-off", 2, after: [design], holds_up: [build, docs]))
    expect atlas.charges() == ["Sign-off 2"] and atlas.launch() == "2027-03-26"

    told = "Added to the plan, at 2 days, holding up Build, Docs"
    tab = atlas.sam.open_tab("/projects/{atlas.id}")
    expect tab.has_text(css(".entries"), told)
    expect tab.attribute(css(".waterfall li:nth-child(2)"), "data-tip") == "{told}. We missed it"
    tab.visit("/projects/{atlas.id}/plan/{sign_off}")
    expect tab.is_visible(told)
    tab.click("Ledger")
    expect tab.is_visible(told)
    tab.click("Download CSV")
    expect tab.downloads()[0].body.utf8_lossy().contains(",\"{told}\",")
  })
}

test "an addition can reorder old work in a draft, but not at the promise's cost" {
  is_promised = each(false, true)
  play(() => {
    atlas = if is_promised { cast.with_promise() } else { cast.with_plan() }
    call = atlas.adding("Check", 1, after: [build], holds_up: [docs])
    if is_promised {
      expect atlas.refusal(call)
        == "That would cost the launch 8 working days, which is more than this task takes, since it reorders old work. Change the prerequisites of the tasks that it holds up first."
    } else {
      _ = atlas.ann.send(call)
      expect atlas.launch() == "2027-04-05" and atlas.lines().is_empty()
    }
  })
}

test "an addition is refused for costing even one day more than its length" {
  play(() => {
    atlas = cast.with_plan()
    _ = atlas.cy.send(atlas.revision(docs, 1))
    atlas.ann.send(atlas.promising())
    expect atlas.refusal(atlas.adding("Check", 2, after: [build], holds_up: [docs]))
      .contains("3 working days")
  })
}

test "a new task can't make a circle, or hold up a task that isn't there" {
  is_promised = each(false, true)
  play(() => {
    atlas = if is_promised { cast.with_promise() } else { cast.with_plan() }
    for (after, held_up) in [(ship, design), (build, build)] {
      expect atlas.refusal(atlas.adding("Loop", 1, after: [after], holds_up: [held_up]))
        == "It would wait for a task that it holds up, so neither could start."
    }

    its_own_id = ship + 1
    for held_up in [its_own_id, 99] {
      expect atlas.refusal(atlas.adding("Lost", 1, holds_up: [ship, held_up]))
        == "A task can only hold up other tasks that are still in the plan."
    }
  })
}

test "a held-up task that's dropped while the form is open can be taken off it" with test_tabs {
  play(() => {
    atlas = cast.with_promise()
    tab = atlas.ann.open_tab("/projects/{atlas.id}/plan")
    fill_in_task(tab, "Audit", 3)
    pick(tab, "Starts after", "Design")
    pick(tab, "Holds up", "Docs")
    pick(tab, "Holds up", "Build")
    tab.type("Why", "Legal asked")
    atlas.ann.send(atlas.dropping(docs))
    wait(2s)
    expect tab.count(css(".impact p")) == 0
    tab.click("Add to the plan")
    expect tab.is_visible("A task can only hold up other tasks that are still in the plan.")
    expect atlas.charges() == ["Docs 0"]

    tab.click("Remove: A dropped task")
    tab.click("Add to the plan")
    expect column(tab, 1) == ["Design", "Audit", "Build", "Ship"]
    expect atlas.lines()[1].change == :added_with_date(3, ["Build"], cast.march(1))
      and atlas.lines()[1].moved == 3
  })
}

// Either is fine alone, but together they'd make Build and Docs wait for each other.
test "of two additions at once that would make a circle, just one is saved" {
  set_time_limit(2m)
  play(() => {
    atlas = cast.with_plan()
    rivals = [
      atlas.adding("One", 1, after: [build], holds_up: [docs]),
      atlas.adding("Two", 1, after: [docs], holds_up: [build]),
    ]
    statuses =
      simulate(only: [], () => tasks.map_index(2, i => atlas.ann.post_call(rivals[i]).status()))
    expect statuses.sorted() == [200, 400] and atlas.launch() == "2027-04-05"
  })
}

test "an addition that races with a revision is charged only what it adds" {
  set_time_limit(2m)
  play(() => {
    atlas = cast.with_promise()
    racers = [
      (copy atlas.ann, atlas.adding("Audit", 3, after: [build], holds_up: [ship])),
      (copy atlas.cy, atlas.revision(docs, 12)),
    ]
    first = each(0, 1)
    simulate(only: [], () => {
      _ = tasks.map_index(2, i => {
        (client, call) = racers[(first + i) % 2]
        client.post_call(call)
      })
    })

    expect atlas.charges() == ["Audit 3", "Docs 0"] or atlas.charges() == ["Docs 2", "Audit 1"]
    expect atlas.launch() == "2027-03-29"
  })
}

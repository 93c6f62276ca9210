// Adding a task that holds others up.
import test_tabs { BrowserTab, css }
import server/scenarios
import ./cast { build, docs, ship }
import ./main { play }
import ./plan_screen { fill_in_task, pick_prerequisite }

with scenarios

fn hold_up(tab: BrowserTab, title: Str) {
  tab.type("Holds up", title)
  tab.click(css("[role=option]", text: title))
}

test "work that's put into the middle of a chain is charged to itself" with test_tabs {
  play(() => {
    atlas = cast.with_promise()
    tab = atlas.ann.open_tab("/projects/{atlas.id}/plan")
    fill_in_task(tab, "Audit", 3)
    tab.type("Owned by", "Cy")
    pick_prerequisite(tab, "Build")
    hold_up(tab, "Ship")
    expect tab.is_visible("This would cost the launch 3 working days, moving it to Mar 29, 2027.")
    tab.type("Why", "Legal asked")
    tab.click("Add to the plan")

    expect atlas.lines().map(it => "{it.title} ({it.owner}) {it.moved}: {it.change.describe()}")
      == ["Audit (Cy) 3: Added to the plan, at 3 days, holding up Ship"]
    audit = atlas.lines()[0].task_id
    expect atlas.launch() == "2027-03-29" and atlas.task(ship).prerequisites == [build, docs, audit]
    tab.click("Forecast")
    expect tab.texts(css(".totals .title")) == ["Audit"]

    tab.visit("/projects/{atlas.id}/plan/{audit}")
    tab.click("Drop")
    tab.type(css("dialog textarea"), "Legal relented")
    tab.click("Drop it")
    expect atlas.lines().map(it => "{it.title} {it.moved}") == ["Audit 3", "Audit -3"]
    expect atlas.launch() == "2027-03-24"
  })
}

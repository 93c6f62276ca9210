// "Starts after" and "Holds up", which have to save just what they show.
import test_tabs { BrowserTab, css }
import server/scenarios
import ./cast { build, design, docs, ship }
import ./main { play }
import ./plan_screen { fill_in_task, pick_prerequisite }
import ./forecast

with scenarios

const not_picked = "Pick a task from the list, or clear what's typed here."

// The labels of the pickers that have that message beside them.
fn objecting(tab: BrowserTab) -> List<Text> {
  tab.texts(css(".task-picker:has(.field-error) > label"))
}

test "a task isn't added while a name is typed but not picked, and the form keeps it all"
    with test_tabs {
  is_promised = each(true, false)
  play(() => {
    atlas = if is_promised { cast.with_promise() } else { cast.with_plan() }
    tab = atlas.ann.open_tab("/projects/{atlas.id}/plan")
    fill_in_task(tab, "Audit", 3)
    tab.type("Owned by", "Cy")
    tab.type("Starts after", "Build")
    tab.press("tab")
    tab.type("Holds up", "Ship")
    tab.press("tab")
    if is_promised { tab.type("Why", "Legal asked") }
    tab.click("Add to the plan")
    expect atlas.sam.send(Server.forecast.get(atlas.id)).tasks.size == 4
    expect objecting(tab) == ["Starts after", "Holds up"]
    expect tab.texts(css(".field-error")) == [not_picked, not_picked]
    expect ["Task name", "Starts after", "Holds up"].map(label => tab.value(label))
      == ["Audit", "Build", "Ship"]

    pick_prerequisite(tab, "Build")
    expect objecting(tab) == ["Holds up"]
    tab.type("Holds up", "Ship")
    tab.click(css("[role=option]", text: "Ship"))
    tab.click("Add to the plan")
    expect atlas.launch() == "2027-03-29" and atlas.task(ship).prerequisites.size == 3
    if is_promised { expect atlas.charges() == ["Audit 3"] }
  })
}

test "nor is an edit saved, until the name is cleared or picked" with test_tabs {
  is_picked = each(false, true)
  play(() => {
    atlas = cast.with_promise()
    tab = atlas.ann.open_tab("/projects/{atlas.id}/plan/{docs}")
    tab.click("Edit")
    tab.type("Task name", "Manual")
    tab.type("Starts after", "Build")
    tab.press("tab")
    tab.click("Save")
    expect atlas.task(docs).title == "Docs" and objecting(tab) == ["Starts after"]

    if is_picked {
      pick_prerequisite(tab, "Build")
      tab.type(css("dialog textarea"), "It needs screenshots")
      tab.click("Save")
      expect atlas.task(docs).prerequisites == [design, build]
      expect atlas.charges() == ["Manual 7"] and atlas.launch() == "2027-04-02"
    } else {
      tab.type("Starts after", "")
      tab.click("Save")
      expect atlas.task(docs).title == "Manual" and atlas.lines().is_empty()
    }
  })
}

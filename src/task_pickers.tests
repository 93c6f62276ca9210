// "Starts after" and "Holds up", which have to save just what they show.
import test_tabs { BrowserTab, css }
import server/scenarios
import ./cast { ann_id, build, design, docs, ship }
import ./main { play }
import ./forecast
import ./screens { fill_in_task, open_task, pick }

with scenarios

const not_picked = "Pick a task from the list, or clear what's typed here."

// The labels of the pickers that have that message beside them.
fn objecting(tab: BrowserTab) -> List<Text> {
  tab.texts(css(".task-picker:has(.field-error) > label"))
}

test "a task isn't added while a name is typed but not picked, and the form keeps it all"
    with test_tabs {
  is_promised = each(true, false)
  play(() => {
    atlas = if is_promised { cast.with_promise() } else { cast.with_plan() }
    tab = atlas.ann.open_tab("/projects/{atlas.id}/plan")
    fill_in_task(tab, "Audit", 3)
    tab.type("Owned by", "Cy")
    tab.type("Starts after", "Build")
    tab.press("tab")
    tab.type("Holds up", "Ship")
    tab.press("tab")
    if is_promised { tab.type("Why", "Legal asked") }
    tab.click("Add to the plan")
    expect atlas.sam.send(Server.forecast.get(atlas.id)).tasks.size == 4
    expect objecting(tab) == ["Starts after", "Holds up"]
    expect tab.texts(css(".field-error")) == [not_picked, not_picked]
    expect ["Task name", "Starts after", "Holds up"].map(label => tab.value(label))
      == ["Audit", "Build", "Ship"]

    pick(tab, "Starts after", "Build")
    expect objecting(tab) == ["Holds up"]
    pick(tab, "Holds up", "Ship")
    tab.click("Add to the plan")
    expect atlas.launch() == "2027-03-29" and atlas.task(ship).prerequisites.size == 3
    if is_promised { expect atlas.charges() == ["Audit 3"] }
  })
}

test "nor is an edit saved, until the name is cleared or picked" with test_tabs {
  is_picked = each(false, true)
  play(() => {
    atlas = cast.with_promise()
    tab = open_task(atlas.ann, atlas, docs)
    tab.click("Edit")
    tab.type("Task name", "Manual")
    tab.type("Starts after", "Build")
    tab.press("tab")
    tab.click("Save")
    expect atlas.task(docs).title == "Docs" and objecting(tab) == ["Starts after"]

    if is_picked {
      pick(tab, "Starts after", "Build")
      tab.type(css("dialog textarea"), "It needs screenshots")
      tab.click("Save")
      expect atlas.task(docs).prerequisites == [design, build]
      expect atlas.charges() == ["Manual 7"] and atlas.launch() == "2027-04-02"
    } else {
      tab.type("Starts after", "")
      tab.click("Save")
      expect atlas.task(docs).title == "Manual" and atlas.lines().is_empty()
    }
  })
}

test "spaces alone stop nothing, and link nothing" with test_tabs {
  play(() => {
    atlas = cast.with_promise()
    tab = atlas.ann.open_tab("/projects/{atlas.id}/plan")
    fill_in_task(tab, "Audit", 3)
    tab.type("Starts after", "  ")
    tab.press("tab")
    tab.type("Holds up", "  ")
    tab.press("tab")
    tab.type("Why", "Legal asked")
    tab.click("Add to the plan")
    expect atlas.charges() == ["Audit 0"]
    expect cast.proposal(atlas.sam, atlas.id).value.tasks.map(task => copy task.prerequisites)
      == [[], [design], [design], [build, docs], []]
  })
}

table Picker   | label: Str     | id: Str {
  starts_after | "Starts after" | "prerequisites"
  holds_up     | "Holds up"     | "holds-up"
}

type Gesture = type_in(Text) | pick(Text) | backspace | leave

fn perform(tab: BrowserTab, picker: Picker, gesture: Gesture) {
  match gesture {
    :type_in(text) => tab.type(picker.label, text)
    :pick(title) => pick(tab, picker.label, title, typed: title.first_bytes(2))
    :backspace => tab.press_in(picker.label, "backspace")
    :leave => tab.press_in(picker.label, "tab")
  }
}

// All that a picker shows, whether as a chip or as typed text.
fn reading(tab: BrowserTab, picker: Picker) -> List<Text> {
  chips = tab.texts(css(".task-picker:has(#{picker.id}) .chip"))
    .map(chip => Text(chip.replace("×", "").trim()))
  (chips + [tab.value(picker.label)]).filter(text => not text.is_empty()).sorted()
}

test "whatever is done in a picker, a form saves just the names that it shows, or says why not"
    with test_tabs {
  set_time_limit(3m)
  (is_adding, picker) =
    each((true, Picker.starts_after), (true, Picker.holds_up), (false, Picker.starts_after))
  first = each(Gesture.type_in("Design"), Gesture.pick("Design"))
  second = each(
    Gesture.type_in(""),
    Gesture.type_in("Lunch"),
    Gesture.pick("Build"),
    Gesture.backspace,
    Gesture.leave,
  )
  play(() => {
    atlas = cast.with_team()
    for title in ["Design", "Build", "Docs"] {
      _ = atlas.ann.send(atlas.adding(title, 1, owner: ann_id))
    }

    tab = atlas.ann.open_tab("/projects/{atlas.id}/plan")
    if is_adding {
      fill_in_task(tab, "Audit", 3)
    } else {
      tab.click("Docs")
      tab.click("Edit")
      tab.type("Task name", "Audit")
    }

    perform(tab, picker, first)
    perform(tab, picker, second)
    shown = reading(tab, picker)
    tab.press_in("Task name", "enter")

    tasks = cast.proposal(atlas.sam, atlas.id).value.tasks
    if tasks.first_where(task => task.title == "Audit") is some(audit) {
      linked = tasks.filter(task => if picker is :holds_up {
        task.waits_for(audit)
      } else {
        audit.waits_for(task)
      })

      expect linked.map(task => Text(task.title)).sorted() == shown
    } else {
      expect objecting(tab) == [picker.label] and reading(tab, picker) == shown
      expect tab.value(picker.label) != ""
    }
  })
}

// What the page takes for today, around midnight and across time zones.
import test_tabs { BrowserTab, css, open_blank_tab }
import server/scenarios { TestClient, becomes_true, move_clock, wait }
import ./cast { design, march }
import ./main { play }
import ./screens { open_task }

with scenarios

test "a tab that was opened before midnight offers the new day as a task's last" with test_tabs {
  set_time_limit(2m)
  play(() => {
    atlas = cast.with_promise()
    cast.skip_to_march(4)
    wait(14h + 58m, jumps: 2)
    tab = open_task(atlas.ann, atlas, design)
    wait(5m)
    tab.click("Mark finished")
    expect tab.value("Its last day") == "2027-03-05"
    tab.click("Finish it")
    expect atlas.task(design).is_finished and atlas.lines().is_empty()
  })
}

// Each is this many hours ahead of UTC in early March.
table Zone    | id: Str               | hours: Int {
  auckland    | "Pacific/Auckland"    | 13
  london      | "Europe/London"       | 0
  los_angeles | "America/Los_Angeles" | -8
}

fn open_in(zone: Zone, client: TestClient, address: Str) -> BrowserTab {
  open_blank_tab(zone.name).set_time_zone(zone.id)
  client.open_tab(address, browser: zone.name)
}

// A scene starts at 09:00 UTC on March 1.
fn wait_until(zone: Zone, day: Int, time: Duration) {
  wait(24h * (day - 1) + time - 9h - 1h * zone.hours, jumps: 2)
}

table DatedForm | button: Str     | field: Str {
  new_project   | "New project"   | "Work starts on"
  new_task      | "Add task"      | "Not before"
  finish        | "Mark finished" | "Its last day"
}

test "each form offers its reader's date as it opens, even after the computer has slept"
    with test_tabs {
  set_time_limit(2m)
  (dated, zone) = (each(DatedForm.all), each(Zone.all))
  (slept, offered) = each((1m, "2027-03-04"), (5m, "2027-03-05"), (40h, "2027-03-06"))
  play(() => {
    atlas = cast.with_promise()
    wait_until(zone, 4, 23h + 58m)
    tab = open_in(zone, atlas.ann, match dated {
      :new_project => "/"
      :new_task => "/projects/{atlas.id}/plan"
      :finish => "/projects/{atlas.id}/plan/{design}"
    })

    tab.click(dated.button)
    tab.click("Cancel")
    move_clock(slept)  // No timer runs meanwhile.
    tab.click(dated.button)
    expect tab.value(dated.field) == offered
  })
}

test "a form that's opened after a sleep also warns by that day" with test_tabs {
  play(() => {
    atlas = cast.with_promise()
    tab = atlas.ann.open_tab("/projects/{atlas.id}/plan")
    move_clock(24h)
    tab.click("Add task")
    tab.type("Not before", "2027-03-01")
    expect tab.texts(css("dialog .warning")).any(text => text.contains("Mar 1, which has passed"))
  })
}

test "a form that stays open past midnight warns by the new day" with test_tabs {
  set_time_limit(2m)
  play(() => {
    atlas = cast.with_promise()
    wait_until(:london, 1, 23h + 58m)
    tab = atlas.ann.open_tab("/projects/{atlas.id}/plan")
    tab.click("Add task")
    expect tab.count(css("dialog .warning")) == 0
    wait(11m)
    expect tab.has_text(css("dialog .warning"), "Mar 1, which has passed")
  })
}

test "a task that's finished in Auckland is just finished for readers who are a day behind"
    with test_tabs {
  set_time_limit(2m)
  zone = each(Zone.london, Zone.los_angeles)
  play(() => {
    atlas = cast.with_promise()
    wait_until(:london, 4, 14h)
    anns = open_in(:auckland, atlas.ann, "/projects/{atlas.id}/plan/{design}")
    anns.click("Mark finished")
    expect anns.value("Its last day") == "2027-03-05"
    anns.click("Finish it")

    sams = open_in(zone, atlas.sam, "/projects/{atlas.id}/plan/{design}")
    expect sams.count(css(".alert")) == 0
    sams.click("Build")
    expect sams.texts(css("[aria-label='Starts after'] .badge")) == ["Finished"]
  })
}

// March 5 begins in the first time zone at 10:00 UTC on March 4.
test "no finish that's accepted is questioned, even in a tab that has slept since before that day"
    with test_tabs {
  set_time_limit(2m)
  (zone, slept) = (each(Zone.all), each(3m, 4h, 20h))
  play(() => {
    atlas = cast.with_promise()
    wait_until(:london, 4, 9h + 58m)
    tab = open_in(zone, atlas.sam, "/projects/{atlas.id}/plan/{design}")
    move_clock(slept)
    atlas.finish_on_time([design])
    _ = atlas.ann.send(atlas.editing(design, it => { it.title = "Sketch" }))
    expect becomes_true(1m, () => tab.texts(css("h1")) == ["Sketch"])
    expect tab.count(css(".alert")) == 0
  })
}

test "a finish is questioned for every reader until its last day has begun somewhere"
    with test_tabs {
  set_time_limit(2m)
  zone = each(Zone.all)
  play(() => {
    atlas = cast.with_plan()
    _ = atlas.ann.send(atlas.finishing(design, march(1)))
    _ = atlas.ann.send(atlas.editing(design, it => { it.days = 5 }))
    wait_until(:london, 4, 9h + 58m)
    tab = open_in(zone, atlas.sam, "/projects/{atlas.id}/plan/{design}")
    expect tab.has_text(css(".alert"), "This finished ahead of its dates.")
    wait(4m)
    expect tab.count(css(".alert")) == 0
  })
}

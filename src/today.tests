// What the page takes for today, around midnight and across time zones.
import test_tabs { css }
import server/scenarios { wait }
import ./cast { design }
import ./main { play }

with scenarios

test "a tab that was opened before midnight offers the new day as a task's last" with test_tabs {
  set_time_limit(2m)
  play(() => {
    atlas = cast.with_promise()
    cast.skip_to_march(4)
    wait(14h + 58m, jumps: 2)
    tab = atlas.ann.open_tab("/projects/{atlas.id}/plan/{design}")
    wait(5m)
    tab.click("Mark finished")
    expect tab.value("Its last day") == "2027-03-05"
    tab.click("Finish it")
    expect atlas.task(design).is_finished and atlas.lines().is_empty()
  })
}

// Promising a draft and deleting it can't be undone, so each has to be of the draft that was shown.
import calls { Edit }
import test_tabs
import time { Date }
import server/scenarios { wait }
import ../share/calendar { Calendar }
import ./cast { Cast, bo_id }
import ./home
import ./main { play }
import ./planning { TaskDetails }
import ./projects { Settings }

with scenarios

fn set_settings(atlas: Cast, settings: Settings) {
  saved = atlas.ann.send(Server.projects.heading(atlas.id)).settings
  _ = atlas.ann.send(Server.projects.update(atlas.id, Edit.of(saved, settings)))
}

test "a calendar that has changed isn't promised unseen, even if its launch is the same" {
  play(() => {
    atlas = cast.with_plan()
    seen = cast.proposal(atlas.ann, atlas.id)
    calendar = Calendar { start: Date { year: 2027, month: 3, day: 7 }, workweek: :every_day }
    set_settings(atlas, Settings { name: "Atlas", calendar })
    expect atlas.launch() == "2027-03-24"
    expect atlas.ann.send(Server.projects.promise(atlas.id, seen)) fails e
      and e.code == "changed_elsewhere"
  })
}

test "a draft that was shown empty isn't deleted with the tasks that it has gained" with test_tabs {
  play(() => {
    atlas = cast.with_team()
    tab = atlas.ann.open_tab("/projects/{atlas.id}/plan")
    tab.click("Settings")
    tab.click("Delete draft")
    _ = atlas.ann.send(Server.planning.add(atlas.id, TaskDetails {
      title: "Dig",
      owner: bo_id,
      days: 3,
    }))

    wait(2s)
    tab.click("Delete")
    expect atlas.bo.send(Server.home.cards()).size == 1
  })
}

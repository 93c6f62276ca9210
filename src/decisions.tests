// Promising a draft and deleting it can't be undone, so each has to be of the draft that was shown.
import calls { Edit }
import test_tabs
import time { Date }
import server/scenarios { wait }
import ../share/calendar { Calendar }
import ./cast { Cast, bo_id, design, docs }
import ./home
import ./main { play }
import ./planning { TaskDetails }
import ./projects { Settings }
import ./team

with scenarios

fn set_settings(atlas: Cast, settings: Settings) {
  saved = atlas.ann.send(Server.projects.heading(atlas.id)).settings
  _ = atlas.ann.send(Server.projects.update(atlas.id, Edit.of(saved, settings)))
}

test "a calendar that has changed isn't promised unseen, even if its launch is the same" {
  play(() => {
    atlas = cast.with_plan()
    promising = atlas.promising()
    calendar = Calendar { start: Date { year: 2027, month: 3, day: 7 }, workweek: :every_day }
    set_settings(atlas, Settings { name: "Atlas", calendar })
    expect atlas.launch() == "2027-03-24"
    expect atlas.ann.send(promising) fails e and e.code == "changed_elsewhere"
  })
}

test "a draft that was shown empty isn't deleted with the tasks that it has gained" with test_tabs {
  play(() => {
    atlas = cast.with_team()
    tab = atlas.ann.open_tab("/projects/{atlas.id}/plan")
    tab.click("Settings")
    tab.click("Delete draft")
    _ = atlas.ann.send(atlas.adding("Dig", 3, owner: bo_id))
    wait(2s)
    tab.click("Delete")
    expect atlas.bo.send(Server.home.cards()).size == 1
  })
}

type Decision = promise | delete

type Meanwhile =
  | nothing
  | calendar
  | new_task
  | length
  | links
  | owner
  | finished
  | dropped
  | renamed
  | team

fn is_harmless(meanwhile: Meanwhile, decision: Decision) -> Bool {
  meanwhile is :nothing or (decision is :promise and meanwhile is :renamed | :team)
}

// None of these moves the launch.
fn change_draft(atlas: Cast, meanwhile: Meanwhile) {
  Cast { id, ann, cy, .. } = atlas
  saved = TaskDetails(atlas.task(docs))
  match meanwhile {
    :nothing => {}
    :calendar => {
      calendar = Calendar { start: Date { year: 2027, month: 2, day: 28 }, workweek: :weekdays }
      set_settings(atlas, Settings { name: "Atlas", calendar })
    }
    :new_task => _ = ann.send(Server.planning.add(id, TaskDetails { ..saved, title: "Party" }))
    :length => _ = cy.send(atlas.revision(docs, 8))
    :links => atlas.relink(docs, [], reason: none)
    :owner => _ = ann.send(atlas.editing(docs, reason: none, it => { it.owner = bo_id }))
    :finished => atlas.finish_on_time([design])
    :dropped => ann.send(atlas.dropping(docs, reason: none))
    :renamed => set_settings(atlas, cast.settings("Zeus"))
    :team => _ = ann.send(Server.team.add(id, cast.person("Di", :sponsor)))
  }
}

test "a decision goes through just if nothing that it would fix or destroy has changed"
    with test_tabs {
  set_time_limit(2m)
  (decision, meanwhile) = (each(Decision.all), each(Meanwhile.all))
  play(() => {
    atlas = cast.with_plan()
    if meanwhile is :finished { cast.skip_to_march(5) }
    tab = atlas.ann.open_tab("/projects/{atlas.id}/plan")
    if decision is :delete { tab.click("Settings") }
    tab.click(if decision is :delete { "Delete draft" } else { "Fix as the promise" })
    change_draft(atlas, meanwhile)
    wait(2s)
    tab.click(if decision is :delete { "Delete" } else { "Promise it" })

    is_still_draft = atlas.sam.send(Server.home.cards()).any(card => card.promised is none)
    expect is_still_draft != is_harmless(meanwhile, decision)
  })
}

test "the server refuses those itself, for a screen that hasn't heard of the change" {
  set_time_limit(2m)
  (decision, meanwhile) = (each(Decision.all), each(Meanwhile.all))
  play(() => {
    atlas = cast.with_plan()
    if meanwhile is :finished { cast.skip_to_march(5) }
    call = match decision {
      :promise => atlas.promising()
      :delete => Server.projects.delete(atlas.id, cast.contents(atlas.ann, atlas.id))
    }

    change_draft(atlas, meanwhile)
    if is_harmless(meanwhile, decision) {
      atlas.ann.send(call)
    } else {
      expect atlas.ann.send(call) fails e and e.code == "changed_elsewhere"
    }
  })
}

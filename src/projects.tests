import test_tabs { css, open_tab }
import server/scenarios { wait }
import ./account { joined, sign_in_by_form }
import ./cast { Cast }
import ./forecast
import ./home
import ./main { play }

with scenarios

test "whoever starts a project manages it, and nobody else has it listed" with test_tabs {
  play(() => {
    (_, tab) = (joined("Ann"), open_tab("/"))
    sign_in_by_form(tab, "Ann", "a-password")
    expect tab.has_text(css(".empty"), "You aren't on any projects yet.")
    tab.click("New project")
    expect tab.value("Work starts on") == "2027-03-01"
    tab.type("Project name", "Atlas")
    tab.click("Create project")
    tab.visit("/")
    expect tab.texts(css(".card h2, .card p, .card small"))
      == ["Atlas", "No tasks yet", "Draft", "Manager"]
    expect joined("Bo").send(Server.home.cards()).is_empty()
  })
}

test "only a manager can change the settings, fix the promise or delete a draft" {
  play(() => {
    atlas = cast.with_plan()
    Cast { id, ann, bo, sam, .. } = atlas
    renamed = Edit.of(cast.settings("Atlas"), cast.settings("Zeus"))
    for other in [bo, sam] {
      expect other.send(Server.projects.update(id, renamed)) fails e and e.kind is :forbidden
      expect other.send(atlas.promising()) fails e and e.kind is :forbidden
      expect other.send(Server.projects.delete(id, cast.contents(ann, id))) fails e
        and e.kind is :forbidden
    }

    ann.send(Server.projects.delete(id, cast.contents(ann, id)))
    expect ann.send(Server.home.cards()).is_empty()
  })
}

test "a promise is made once, and then only the project's name can change" {
  play(() => {
    atlas = cast.with_promise()
    Cast { id, ann, .. } = atlas
    expect ann.send(Server.forecast.get(id)).promised == Date.of(2027, 3, 24)
    expect ann.send(atlas.promising()) fails e
      and e.message == "The promise has already been fixed."
    expect ann.send(Server.projects.delete(id, cast.contents(ann, id))) fails e
      and e.message.contains("can't be deleted")

    var longer_weeks = cast.settings("Atlas")
    longer_weeks.calendar.workweek = :every_day
    expect ann.send(
      Server.projects.update(id, Edit.of(cast.settings("Atlas"), longer_weeks))
    ) fails e and e.message.contains("part of the promise")
    _ = ann.send(Server.projects.update(id, Edit.of(cast.settings("Atlas"), cast.settings("Zeus"))))
    expect ann.send(Server.home.cards())[0].name == "Zeus"
  })
}

test "an empty plan can't be promised" {
  play(() => {
    atlas = cast.with_team()
    expect atlas.ann.send(atlas.promising()) fails e
      and e.message == "Add a task before you fix the promise."
  })
}

test "a plan that has changed isn't promised unseen, even if its date is the same" {
  play(() => {
    atlas = cast.with_plan()
    promising = atlas.promising()
    atlas.relink(cast.docs, [], reason: none)
    expect atlas.ann.send(promising) fails e and e.code == "changed_elsewhere"
  })
}

test "a launch can be promised until its day is over everywhere" {
  (hours, is_too_late) = each((2, false), (4, true))
  play(() => {
    atlas = cast.with_plan()
    Cast { id, ann, .. } = atlas

    // This ends on February 28, and a scene starts at 09:00 UTC on March 1.
    calendar = Calendar { start: Date { year: 2027, month: 2, day: 11 }, workweek: :every_day }
    _ = ann.send(Server.projects.update(id, Edit.of(cast.settings("Atlas"), Settings {
      name: "Atlas",
      calendar,
    })))

    wait(1h * hours)
    reply = ann.post_call(atlas.promising())
    expect reply.contains("That launch date has already passed.") == is_too_late
    expect ann.send(Server.projects.heading(id)).is_promised != is_too_late
  })
}

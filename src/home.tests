import test_tabs { css }
import server/scenarios
import ./account { joined }
import ./cast { build }
import ./main { play }
import ./projects
import ./revisions
import ./team

with scenarios

test "an owner sees how each project stands, and their own unfinished tasks" with test_tabs {
  play(() => {
    atlas = cast.with_history()
    _ = atlas.bo.send(Server.projects.create(cast.settings("Zeus")))
    tab = atlas.bo.open_tab("/")
    expect tab.texts(css(".card h2")) == ["Zeus", "Atlas"]
    expect tab.texts(css(".card .launch")) == ["No tasks yet", "Apr 2, 2027"]
    expect tab.texts(css(".card .badge")) == ["Draft", "7 working days late"]
    expect tab.texts(css(".card small")) == ["Manager", "Promised Mar 24, 2027", "Contributor"]
    expect tab.texts(css(".own-tasks a")) == ["Build", "Ship"]
    expect tab.texts(css(".own-tasks small")) == ["13 days · Mar 8 – Mar 24", "1 day · Apr 2"]

    atlas.bo.send(Server.revisions.set_finished(atlas.id, build, true))
    tab.reload()
    expect tab.texts(css(".own-tasks a")) == ["Ship"]
  })
}

test "archiving a project puts it away for one person, who can restore it" with test_tabs {
  play(() => {
    atlas = cast.with_plan()
    tab = atlas.bo.open_tab("/")
    tab.click("Archive Atlas")
    expect tab.count(css("main > .projects li, .own-tasks")) == 0
    expect not atlas.ann.send(Server.home.cards())[0].is_archived
    tab.click("Archived (1)")
    tab.click("Restore Atlas")
    expect tab.is_visible("Your tasks in Atlas")
  })
}

test "a draft can be deleted after someone has archived it" {
  play(() => {
    atlas = cast.with_team()
    atlas.bo.send(Server.home.set_archived(atlas.id, true))
    atlas.ann.send(Server.projects.delete(atlas.id, cast.contents(atlas.ann, atlas.id)))
    expect atlas.bo.send(Server.home.cards()).is_empty()
  })
}

test "a stranger's projects aren't all worked out for someone who has archived them" {
  set_time_limit(2m)
  play(() => {
    (atlas, mal) = (cast.with_plan(), joined("Mal"))
    for n in 0..60 {
      id = mal.send(Server.projects.create(cast.settings("Spam {n}")))
      _ = mal.send(Server.team.add(id, cast.person("Bo", :contributor)))
      atlas.bo.send(Server.home.set_archived(id, true))
    }

    shown = atlas.bo.send(Server.home.cards())
    expect shown.size <= 24 and shown.any(card => card.name == "Atlas")
  })
}

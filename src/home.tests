import test_tabs { css }
import server/scenarios
import ./account { joined }
import ./cast { build, design }
import ./main { play }
import ./projects
import ./team

with scenarios

test "an owner sees how each project stands, and their own unfinished tasks" with test_tabs {
  play(() => {
    atlas = cast.with_history()
    _ = atlas.bo.send(Server.projects.create(cast.settings("Zeus")))
    tab = atlas.bo.open_tab("/")
    expect tab.texts(css(".card h2")) == ["Zeus", "Atlas"]
    expect tab.texts(css(".card .launch")) == ["No tasks yet", "Apr 2, 2027"]
    expect tab.texts(css(".card .badge")) == ["Draft", "7 working days late"]
    expect tab.texts(css(".card small")) == ["Manager", "Promised Mar 24, 2027", "Contributor"]
    expect tab.texts(css(".own-tasks a")) == ["Build", "Ship"]
    expect tab.texts(css(".own-tasks small")) == ["13 days · Mar 8 – Mar 24", "1 day · Apr 2"]

    cast.skip_to_march(24)
    atlas.finish_on_time([design, build])
    tab.reload()
    expect tab.texts(css(".own-tasks a")) == ["Ship"]
  })
}

test "archiving a project puts it away for one person, who can restore it" with test_tabs {
  play(() => {
    atlas = cast.with_plan()
    tab = atlas.bo.open_tab("/")
    tab.click("Archive Atlas")
    expect tab.count(css("main > .projects li, .own-tasks")) == 0
    expect not atlas.ann.send(Server.home.cards())[0].is_archived
    tab.click("Archived (1)")
    tab.click("Restore Atlas")
    expect tab.is_visible("Your tasks in Atlas")
  })
}

test "a draft can be deleted after someone has archived it" {
  play(() => {
    atlas = cast.with_team()
    atlas.bo.send(Server.home.set_archived(atlas.id, true))
    atlas.ann.send(Server.projects.delete(atlas.id, cast.contents(atlas.ann, atlas.id)))
    expect atlas.bo.send(Server.home.cards()).is_empty()
  })
}

test "a stranger's projects aren't all worked out for someone who has archived them" {
  set_time_limit(2m)
  play(() => {
    (atlas, mal) = (cast.with_plan(), joined("Mal"))
    for n in 0..60 {
      id = mal.send(Server.projects.create(cast.settings("Spam {n}")))
      _ = mal.send(Server.team.add(id, cast.person("Bo", :contributor)))
      atlas.bo.send(Server.home.set_archived(id, true))
    }

    shown = atlas.bo.send(Server.home.cards())
    expect shown.size <= 24 and shown.any(card => card.name == "Atlas")
  })
}

type ProjectCount = Int where 0 <= it <= 50

test "each project is on just one page of up to 24, with the archived ones last" (
  count: ProjectCount,
  is_archived: [Bool; 50],
) with test_tabs {
  set_time_limit(5m)
  check_pages(is_archived[..count])
}

test "a full page has no empty one after it" with test_tabs {
  set_time_limit(2m)
  check_pages(List.filled_by(each(24, 25, 48), n => n % 3 == 0))
}

fn check_pages(is_archived: [Bool]) {
  play(() => {
    ann = joined("Ann")
    var current = List<Text>(), archived = List<Text>()
    for n, is_put_away in is_archived {
      id = ann.send(Server.projects.create(cast.settings("Project {n}")))
      if is_put_away {
        ann.send(Server.home.set_archived(id, true))
        archived.insert(0, "Project {n}")
      } else {
        current.insert(0, "Project {n}")
      }
    }

    (tab, expected) = (ann.open_tab("/"), current + archived)
    for i, names in expected.chunks(24) {
      if i > 0 { tab.click("Next page") }
      if tab.count(css("details:not([open])")) > 0 { tab.click(css("summary")) }
      expect tab.texts(css(".card h2")) == names and tab.is_visible("Previous page") == (i > 0)
    }

    expect not tab.is_visible("Next page")
  })
}

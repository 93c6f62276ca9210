import tasks
import test_tabs { css }
import server/scenarios { becomes_true }
import ./account { joined, signed_in }
import ./cast { Cast, ann_id, bo_id, person, sam_id }
import ./home
import ./main { play }
import ./people { id_of, invited }

with scenarios

test "someone who is added before they have an account finds the project when they join"
    with test_tabs {
  play(() => {
    Cast { id, ann, .. } = cast.with_team()
    tab = ann.open_tab("/projects/{id}/team")
    tab.type("Name", "Di")
    tab.type("Email", "DI@Example.com")
    tab.type("Role", "sponsor")
    tab.click("Add to the team")
    expect tab.texts(css(".team b")) == ["Ann (you)", "Bo", "Cy", "Sam", "Di"]
    expect tab.is_visible("5 people") and tab.is_visible("Sponsor · di@example.com")
    expect joined("di").send(Server.home.cards())[0].role is :sponsor
  })
}

test "someone whom the site's admin invites finds their place too" {
  play(() => {
    Cast { id, ann, .. } = cast.with_team()
    _ = ann.send(Server.team.add(id, person("Di", :sponsor)))
    expect invited("di").0.send(Server.home.cards()).size == 1
  })
}

test "no two people share a name or an address, and an address has to be one" {
  play(() => {
    Cast { id, ann, .. } = cast.with_team()
    for (name, email, refusal) in [
      ("bo", "other@example.com", "Someone on the team already has that name."),
      ("Other", " BO@example.com", "That address is already on the team."),
      ("Other", "other", "Enter an email address."),
    ] {
      expect ann.send(Server.team.add(id, Details { name, email })) fails e and e.message == refusal
    }
  })
}

test "a second space doesn't make a new name" {
  play(() => {
    Cast { id, ann, .. } = cast.with_team()
    _ = ann.send(Server.team.add(id, Details { name: "Di Lee", email: "di@example.com" }))
    double = Details { name: "Di  Lee", email: "lee@example.com" }
    expect ann.send(Server.team.add(id, double)) fails e
      and e.message == "Someone on the team already has that name."
  })
}

test "a team has a limit" {
  play(() => {
    Cast { id, ann, .. } = cast.with_team()
    for n in 4..max_team_size { _ = ann.send(Server.team.add(id, person("p{n}", :sponsor))) }
    expect ann.send(Server.team.add(id, person("Di", :sponsor))) fails e
      and e.message == "A team can have up to 100 people."
  })
}

test "only a manager is offered changes to the team, or can make them" with test_tabs {
  play(() => {
    Cast { id, bo, sam, .. } = cast.with_team()
    promotion = Edit.of(person("Bo", :contributor), person("Bo", :manager))
    sams_row = Seen.of(Member { id: sam_id, details: person("Sam", :sponsor) })
    for other in [bo, sam] {
      expect other.open_tab("/projects/{id}/team").count(css("main button")) == 0
      expect other.send(Server.team.add(id, person("Di", :manager))) fails e
        and e.kind is :forbidden
      expect other.send(Server.team.update(id, bo_id, promotion)) fails e and e.kind is :forbidden
      expect other.send(Server.team.remove(id, sams_row)) fails e and e.kind is :forbidden
    }
  })
}

test "someone who is removed loses the project, even on a screen that's open" with test_tabs {
  play(() => {
    Cast { id, ann, sam, .. } = cast.with_team()
    (anns, sams) = (ann.open_tab("/projects/{id}/team"), sam.open_tab("/projects/{id}/team"))
    anns.click("Remove Sam")
    anns.click(css("dialog .danger"))
    expect becomes_true(
      15s,
      () => sams.is_visible("That project doesn't exist, or you aren't on its team."),
    )
    expect not sams.screen().contains("Atlas") and sam.send(Server.home.cards()).is_empty()
  })
}

test "a manager can rename herself, but not step down, move or leave" with test_tabs {
  play(() => {
    Cast { id, ann, .. } = cast.with_team()
    own = person("Ann", :manager)
    for becomes in [person("Ann", :sponsor), person("Amy", :manager)] {
      expect ann.send(Server.team.update(id, ann_id, Edit.of(own, becomes))) fails e
        and e.kind is :forbidden
    }

    expect ann.send(Server.team.remove(id, Seen.of(Member { id: ann_id, details: own }))) fails e
      and e.kind is :forbidden

    tab = ann.open_tab("/projects/{id}/team")
    tab.click("Edit Ann")
    tab.type("Name", "Ann Lee")
    tab.click("Save")
    expect tab.is_visible("Ann Lee (you)")
  })
}

test "a project's only manager is warned of that, until she makes a second" with test_tabs {
  play(() => {
    Cast { id, ann, bo, sam, .. } = cast.with_team()
    tabs = [ann, bo, sam].map(client => client.open_tab("/projects/{id}/team"))
    expect tabs[0].has_text(css(".warning"), "nobody could take over if you left")
    expect tabs[0].has_text(css(".warning"), "making a second manager")
    expect tabs.map(tab => tab.count(css(".warning"))) == [1, 0, 0]

    tabs[0].click("Edit Bo")
    tabs[0].type(css("dialog select"), "Manager")
    tabs[0].click("Save")
    expect becomes_true(15s, () => tabs[1].is_visible("Add someone"))
    expect tabs.map(tab => tab.count(css(".warning"))) == [0, 0, 0]

    tabs[1].click("Remove Ann")
    tabs[1].click(css("dialog .danger"))
    expect tabs[1].count(css(".warning")) == 1
  })
}

test "a manager whose account is disabled still counts, and still owns his tasks" with test_tabs {
  play(() => {
    (atlas, admin) = (cast.with_promise(), signed_in("admin"))
    promotion = Edit.of(person("Bo", :contributor), person("Bo", :manager))
    _ = atlas.ann.send(Server.team.update(atlas.id, bo_id, promotion))
    admin.send(Server.people.set_disabled(id_of(admin, "Bo"), true))
    expect atlas.bo.send(Server.team.list(atlas.id)) fails e and e.kind is :signed_out

    tab = atlas.ann.open_tab("/projects/{atlas.id}/team")
    expect tab.is_visible("4 people") and tab.count(css(".warning")) == 0
    _ = atlas.ann.send(atlas.revision(cast.build, 12))
    expect atlas.lines().map(line => "{line.author} for {line.owner} {line.moved}")
      == ["Ann for Bo 2"]
  })
}

test "when two managers demote each other at once, one is left" {
  play(() => {
    Cast { id, ann, bo, sam, .. } = cast.with_team()
    _ = ann.send(
      Server.team.update(id, bo_id, Edit.of(person("Bo", :contributor), person("Bo", :manager)))
    )
    rivals = [(ann, bo_id, "Bo"), (bo, ann_id, "Ann")]
    simulate(only: [], () => {
      _ = tasks.map_index(2, i => {
        (client, other_id, name) = rivals[i]
        client.post_call(
          Server.team.update(id, other_id, Edit.of(person(name, :manager), person(name, :sponsor)))
        )
      })
    })

    expect sam.send(Server.team.list(id)).count(member => member.details.role is :manager) == 1
  })
}

test "someone whose saved name would now be refused can be edited, and keep that name" {
  saved = cast.with_lookalikes()
  for Member { id, details } in saved.team.map(it => Member(it)) {
    expect checked(saved, id, Details { ..details, role: :contributor }).role is :contributor
    expect checked(saved, id, Details { ..details, name: "BO" }) fails _
  }
}

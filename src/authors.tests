// Who a screen says wrote an entry.
import calls { Edit }
import test_tabs { css }
import server/scenarios
import ./cast { Cast, ann_id, bo_id, build }
import ./main { play }
import ./team { Details }

with scenarios

fn saved_details(atlas: Cast, person_id: Int) -> Details {
  members = atlas.sam.send(Server.team.list(atlas.id))
  members.first_where(it => it.id == person_id)?.details else panic("they aren't on the team")
}

fn rename(atlas: Cast, person_id: Int, name: Str) {
  saved = saved_details(atlas, person_id)
  change = Edit.of(saved, Details { ..saved, name })
  _ = atlas.ann.send(Server.team.update(atlas.id, person_id, change))
}

// Build's entries have these authors on each screen that names one. The oldest comes first.
fn expect_authors(atlas: Cast, authors: [Text]) {
  tab = atlas.sam.open_tab("/projects/{atlas.id}")
  dated = authors.reversed().map(author => "{author} · Mar 1, 2027")
  expect tab.texts(css(".entries small")) == dated[..min(5, dated.size)]
  tab.visit("/projects/{atlas.id}/plan/{build}")
  expect tab.texts(css(".entries small")) == dated
  tab.click("Ledger")
  expect tab.texts(css("tbody [data-tip] small")) == authors.reversed().map(it => "by {it}")
  tab.close()
}

test "an entry that's written under a borrowed name shows its author's address" with test_tabs {
  play(() => {
    atlas = cast.with_promise()
    rename(atlas, bo_id, "Bob")
    rename(atlas, ann_id, "Bo")
    _ = atlas.ann.send(atlas.revision(build, 12))
    rename(atlas, ann_id, "Ann")
    rename(atlas, bo_id, "Bo")
    _ = atlas.bo.send(atlas.revision(build, 13))
    expect_authors(atlas, ["Bo (ann@example.com)", "Bo"])
  })
}

// What the forecast says of overdue work.
import test_tabs { css }
import server/scenarios
import ./cast { Cast, bo_id, build, design, docs, ship }
import ./main { play }

with scenarios

// The headline that Sam reads, and the notice under it. His card for the project has to agree.
fn read_forecast(atlas: Cast) -> (Text, Text) {
  tab = atlas.sam.open_tab("/projects/{atlas.id}")
  (headline, told) = (tab.texts(css("h1")).join(""), tab.texts(css("p.warning")).join(""))
  tab.visit("/")
  expect tab.texts(css(".card .badge"))
    == [if headline == "Not promised yet" { "Draft" } else { headline }]
  (headline, told)
}

fn notice(overdue: Str, launch: Str) -> Text {
  "{overdue}. If no unfinished task ends before today, the launch would be on {launch}."
}

test "a missed launch is at risk, though nothing is recorded and the figures stay" with test_tabs {
  play(() => {
    atlas = cast.with_promise()
    cast.skip_to_march(26)
    expect read_forecast(atlas)
      == (
        "At risk",
        notice(
          "4 tasks are overdue: Design, Docs, Build, and Ship",
          "Apr 14, 2027, which is 15 working days late",
        ),
      )
    expect atlas.launch() == "2027-03-24" and atlas.lines().is_empty()
    expect atlas.sam.open_tab("/projects/{atlas.id}").texts(css(".stats dd"))[0] == "Mar 24, 2027"
  })
}

test "finished work isn't pushed back, and a weekend's today is the Monday after" with test_tabs {
  (day, launch) = each(
    (26, "Mar 26, 2027, which is 2 working days late"),
    (27, "Mar 29, 2027, which is 3 working days late"),
  )
  play(() => {
    atlas = cast.with_promise()
    cast.skip_to_march(day)
    atlas.finish_on_time([design, build, docs])
    expect read_forecast(atlas) == ("At risk", notice("1 task is overdue: Ship", launch))
    atlas.finish_on_time([ship])
    expect read_forecast(atlas) == ("On time", "")
  })
}

test "overdue work that's within its slack leaves the headline alone" with test_tabs {
  play(() => {
    atlas = cast.with_promise()
    cast.skip_to_march(17)
    atlas.finish_on_time([design])
    expect read_forecast(atlas)
      == ("On time", notice("1 task is overdue: Docs", "Mar 24, 2027, which is on time"))
  })
}

test "a headline that's early can be at risk, and one that's late keeps its figure" with test_tabs {
  (days, headline) = each((2, "At risk"), (4, "1 working day late"))
  play(() => {
    atlas = cast.with_promise()
    _ = atlas.bo.send(atlas.revision(ship, days))
    cast.skip_to_march(12)
    expect read_forecast(atlas).0 == headline
  })
}

test "the notice names five tasks at most, and has no distance in a draft" with test_tabs {
  (count, named) = each((5, "A, B, C, D, and E"), (7, "A, B, C, D, E, and 2 more"))
  play(() => {
    atlas = cast.with_team()
    for title in ["A", "B", "C", "D", "E", "F", "G"][..count] {
      _ = atlas.ann.send(atlas.adding(title, 1, owner: bo_id))
    }

    cast.skip_to_march(3)
    expect read_forecast(atlas)
      == ("Not promised yet", notice("{count} tasks are overdue: {named}", "Mar 3, 2027"))
  })
}

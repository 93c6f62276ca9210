import test_tabs { BrowserTab, css }
import server/scenarios
import ./cast { build, docs }
import ./main { play }

with scenarios

pub fn column(tab: BrowserTab, number: Int) -> List<Text> {
  tab.texts(css("tbody tr > :nth-child({number})"))
}

test "the plan shows each task's owner, length, dates and slack" with test_tabs {
  play(() => {
    atlas = cast.with_promise()
    _ = atlas.bo.send(atlas.revision(build, 12))
    tab = atlas.sam.open_tab("/projects/{atlas.id}/plan")
    expect column(tab, 1) == ["Design", "Build", "Docs", "Ship"]
    expect column(tab, 2) == ["Ann", "Bo", "Cy", "Bo"]
    expect column(tab, 3) == ["5", "10 → 12", "7", "3"]
    expect column(tab, 4)
      == ["Mar 1 – Mar 5", "Mar 8 – Mar 23", "Mar 8 – Mar 16", "Mar 24 – Mar 26"]
    expect column(tab, 5)
      == ["Controls launch", "Controls launch", "5 days of slack", "Controls launch"]
  })
}

test "the timeline draws each task to scale, over where it was promised" with test_tabs {
  play(() => {
    atlas = cast.with_promise()
    _ = atlas.cy.send(atlas.revision(docs, 12))
    tab = atlas.sam.open_tab("/projects/{atlas.id}/plan")

    // There are now 20 days, so each is 5%.
    expect tab.texts(css(".axis span")) == ["Mar 1", "Mar 8", "Mar 15", "Mar 22"]
    expect tab.attribute(css("tr:nth-child(4) .bar"), "style") == "left: 85%; width: 15%;"
    expect tab.attribute(css("tr:nth-child(4) .as-promised"), "style") == "left: 75%; width: 15%;"
    expect tab.attribute(css("tr:nth-child(4) .deadline"), "style") == "left: 90%;"
    expect tab.attribute(css("tr:nth-child(4) .today"), "style") == "left: 0%;"
    expect tab.count(css("tr .controlling")) == 3
      and tab.count(css("tr:nth-child(2) .controlling")) == 0
  })
}

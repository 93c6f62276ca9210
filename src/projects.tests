import test_tabs { css, open_tab }
import server/scenarios
import ./account { join_by_form, joined }
import ./main { play }

with scenarios

test "whoever starts a project manages it, and nobody else has it listed" with test_tabs {
  play(() => {
    tab = open_tab("/")
    join_by_form(tab, "Ann")
    expect tab.has_text(css(".empty"), "You aren't on any projects yet.")
    tab.click("New project")
    expect tab.value("Work starts on") == "2027-03-01"
    tab.type("Project name", "Atlas")
    tab.click("Create project")
    tab.visit("/")
    expect tab.texts(css(".projects hgroup > *")) == ["Atlas", "Manager"]
    expect joined("Bo").send(Server.projects.list()).is_empty()
  })
}

// The example in README.md, step by step, in one browser. Change the two together.
import test_tabs { BrowserTab, css, open_tab }
import server/scenarios { checkpoint }
import ./account { mailed_code, sign_in_by_form }
import ./main { play }
import ./screens { column, pick }

fn sign_out(tab: BrowserTab) {
  tab.click("Account")
  tab.click("Sign out")
}

fn switch_to(tab: BrowserTab, name: Str) {
  sign_out(tab)
  sign_in_by_form(tab, name, "a-password")
}

fn open_link(tab: BrowserTab, title: Str) { tab.click(css("a", text: title)) }

fn revise(tab: BrowserTab, title: Str, days: Int, reason: Str, preview: Str) {
  open_link(tab, title)
  tab.type("New length", "{days}")
  expect tab.is_visible(preview)
  tab.type("Why", reason)
  tab.click("Save revision")
}

test "the README's example runs as it's shown" with scenarios, test_tabs {
  set_time_limit(2m)
  play(() => {
    (tab, since) = (open_tab("/"), checkpoint())
    sign_in_by_form(tab, "admin", "a-password")
    tab.click("People")
    people = [("Ann", "ann"), ("Bo", "bo"), ("Sam", "sam")]
    for (name, mailbox) in people {
      tab.type("Their name", name)
      tab.type("Their email", "{mailbox}@example.com")
      tab.click("Invite")
    }

    sign_out(tab)
    for (_, mailbox) in people {
      tab.visit("/reset#{mailed_code(mailbox, since)}")
      tab.type("Password", "a-password")
      tab.click("Set password")
      tab.click("Sign in with it")
    }

    sign_in_by_form(tab, "ann", "a-password")
    tab.click("New project")
    tab.type("Project name", "Atlas")
    tab.type("Work starts on", "2032-03-01")
    tab.click("Create project")
    tab.click("Team")
    for (name, role) in [("Bo", "Contributor"), ("Sam", "Sponsor")] {
      tab.type("Name", name)
      tab.type("Email", "{name.lower_ascii()}@example.com")
      tab.type("Role", role)
      tab.click("Add to the team")
    }

    tab.click("Plan")
    planned: List<(Str, Str, Int, List<Str>)> = [
      ("Design", "Ann", 5, []),
      ("Build", "Bo", 10, ["Design"]),
      ("Docs", "Ann", 7, ["Design"]),
      ("Ship", "Bo", 3, ["Build", "Docs"]),
    ]
    for (title, owner, days, after) in planned {
      tab.click("Add task")
      tab.type("Task name", title)
      tab.type("Owned by", owner)
      tab.type("Length in working days", "{days}")
      for earlier in after { pick(tab, "Starts after", earlier) }
      tab.click("Add to the plan")
    }

    expect tab.is_visible("This plan is a draft. It would launch on Mar 24, 2032.")
    tab.click("Fix as the promise")
    tab.click("Promise it")
    unmoved = "The launch would stay on Mar 24, 2032, so no days would be charged."
    revise(tab, "Docs", 9, "More screens", unmoved)

    switch_to(tab, "bo")
    costly = "This would cost the launch 4 working days, moving it to Mar 30, 2032."
    revise(tab, "Build", 14, "Parts came late", costly)

    switch_to(tab, "sam")
    open_link(tab, "Atlas")
    expect tab.texts(css("h1")) == ["4 working days late"]
    expect tab.texts(css(".stats dt + dd")) == ["Mar 30, 2032", "Mar 24, 2032", "4 days", "0 days"]
    expect tab.texts(css(".totals .title, .totals small")) == ["Build", "Lost 4"]
    expect tab.texts(css(".chain a")) == ["Design", "Build", "Ship"]
    tab.click("Ledger")
    expect tab.texts(css("tbody .task-cell b")) == ["Build", "Docs"]
    expect column(tab, 4) == ["+4 days", "No move"]
  })
}

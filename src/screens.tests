// What the scenes do on a page, whichever screen they're about.
import test_tabs { BrowserTab, css }
import server/scenarios { TestClient }
import ./cast { Cast }

pub fn open_task(client: TestClient, atlas: Cast, task_id: Int) -> BrowserTab {
  client.open_tab("/projects/{atlas.id}/plan/{task_id}")
}

// The cells of a table's column, counting from 1.
pub fn column(tab: BrowserTab, number: Int) -> List<Text> {
  tab.texts(css("tbody tr > :nth-child({number})"))
}

// Opens the form for a new task, from the plan's screen, and gives it to Bo.
pub fn fill_in_task(tab: BrowserTab, title: Str, days: Int) {
  tab.click("Add task")
  tab.type("Task name", title)
  tab.type("Owned by", "Bo")
  tab.type("Length in working days", "{days}")
}

// Picks a task in "Starts after" or "Holds up", after typing its title, or just `typed`.
pub fn pick(tab: BrowserTab, picker: Str, title: Str, typed: Str? = none) {
  tab.type(picker, typed else title)
  tab.click(css("[role=option]", text: title))
}

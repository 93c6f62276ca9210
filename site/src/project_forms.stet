// The dialogs that start a project and change its settings.
import editing { Draft }
import router
import widgets/dialog
import ../../share/calendar { StartDate, Workweek }
import ../../src/projects { Heading, Settings }
import ./layout { Field, FormDialog }
import ./today

pub view NewProjectDialog(on.close) {
  var opened_on = today.read_clock()
  var draft = Draft<Settings>.blank().preset((edit new) => {
    if StartDate.of(@opened_on) is some(start) { new.calendar.start.set(start) }
    new.calendar.workweek.set(:weekdays)
  })

  <FormDialog label="Start a project" on.close={on.close()}>
    <form
      edits={edit @draft}
      key={1}
      on.submit={
        id = await Server.projects.create(form)
        router.push("/projects/{id}/plan")
      }
    >
      <h2>"Start a project"</h2>
      <SettingsFields settings={edit @draft} is_promised={false}/>
      <footer>
        <button type="button" on.click={on.close()}>"Cancel"</button>
        <button class="primary">"Create project"</button>
      </footer>
    </form>
  </FormDialog>
}

pub view SettingsDialog(id: Str, heading: Heading, on.delete, on.close) {
  var draft = Draft.of(heading.settings)

  <FormDialog label="Project settings" on.close={on.close()}>
    <form
      edits={edit @draft}
      key={id}
      on.submit={
        await Server.projects.update(id, form)
        on.close()
      }
    >
      <h2>"Project settings"</h2>
      <SettingsFields settings={edit @draft} is_promised={heading.is_promised}/>
      <footer>
        if not heading.is_promised {
          <DeleteButton name={heading.settings.name} on.delete={await on.delete()}/>
        }
        <button type="button" on.click={on.close()}>"Cancel"</button>
        <button class="primary">"Save"</button>
      </footer>
    </form>
  </FormDialog>
}

view DeleteButton(name: Str, on.delete) {
  <button
    type="button"
    class="ghost danger"
    on.click={
      detail = "Its tasks and its team go with it."
      if await dialog.confirm("Delete {name}?", detail, accept: "Delete", is_destructive: true) {
        await on.delete()
      }
    }
  >
    "Delete draft"
  </button>
}

view SettingsFields(edit settings: Draft<Settings>, is_promised: Bool) {
  <Field label="Project name" value={edit @settings.name} required/>
  <Field
    label="Work starts on"
    type="date"
    value={edit @settings.calendar.start}
    required
    disabled={is_promised}
  />
  <label>
    "Days that count"
    <select value={edit @settings.calendar.workweek} disabled={is_promised}>
      for workweek in Workweek.all { <option value={workweek.name}>{workweek.label}</option> }
    </select>
  </label>
  if is_promised {
    <p class="muted">"The start and the days that count are part of the promise."</p>
  }
}

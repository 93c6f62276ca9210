// The form that starts a project.
import editing { Draft }
import router
import widgets/dialog
import ../../share/calendar { StartDate, Workweek }
import ../../src/projects { Settings }
import ./layout { Field }
import ./today

pub view NewProjectDialog(on.close) {
  var draft = Draft<Settings>.blank().preset((edit new) => {
    if StartDate.of(today.date) is some(start) { new.calendar.start.set(start) }
    new.calendar.workweek.set(:weekdays)
  })

  <dialog.Dialog aria-label="Start a project" on.close={on.close()}>
    <form
      edits={edit @draft}
      key={1}
      on.submit={
        id = await Server.projects.create(form)
        router.push("/projects/{id}/plan")
      }
    >
      <h2>"Start a project"</h2>
      <SettingsFields settings={edit @draft}/>
      <footer>
        <button type="button" on.click={on.close()}>"Cancel"</button>
        <button class="primary">"Create project"</button>
      </footer>
    </form>
  </dialog.Dialog>
}

pub view SettingsFields(edit settings: Draft<Settings>) {
  <Field label="Project name" value={edit @settings.name} required/>
  <Field label="Work starts on" type="date" value={edit @settings.calendar.start} required/>
  <label>
    "Days that count"
    <select value={edit @settings.calendar.workweek}>
      for workweek in Workweek.all { <option value={workweek.name}>{workweek.label}</option> }
    </select>
  </label>
}

// Who is on a project's team, and the forms with which a manager changes that.
import avatar { Avatar }
import calls
import editing { Draft }
import widgets/dialog
import ../../share/teammate { TeamRole }
import ../../src/projects
import ../../src/team { Details, Member }
import ./layout { AddressField, Field, FormDialog }
import ./project_frame { ProjectFrame, ScreenHeader }

view TeamScreen(id: Text) at "/projects/{id}/team" in ProjectFrame {
  live heading = await Server.projects.heading(id)
  live members = await Server.team.list(id)
  live manager_count = @members.count(member => member.details.role is :manager)

  <ScreenHeader project={@heading.settings.name} title="Team"/>
  if @heading.may_manage and @manager_count == 1 {
    <p class="alert warning">
      "You're this project's only manager, so nobody could take over if you left. Consider making a second manager."
    </p>
  }
  <div class="columns">
    <section class="wide">
      <h2>{@members.size.with_noun("person", "people")}</h2>
      <ul class="list team">
        for member in @members {
          <MemberRow
            project_id={id}
            member={member}
            is_me={member.id == @heading.my_id}
            may_manage={@heading.may_manage}
          />
        }
      </ul>
    </section>
    if @heading.may_manage {
      <section><h2>"Add someone"</h2><NewMemberForm project_id={id}/></section>
    }
  </div>
}

view MemberRow(project_id: Str, member: Member, is_me: Bool, may_manage: Bool) {
  live name = member.details.name
  live decision = calls.deciding_on(member)
  var is_editing = false

  <li>
    <Avatar name={@name}/>
    <div>
      <b>
        {@name} if is_me { " (you)" }
      </b>
      <small>"{member.details.role.label} · {member.details.email}"</small>
    </div>
    if may_manage and not is_me {
      <button
        class="ghost small"
        aria-label="Remove {@name}"
        on.click={
          detail = "They'll no longer see this project. Their entries stay in the ledger."
          if await dialog.confirm(
            "Remove {@name}?",
            detail,
            accept: "Remove",
            is_destructive: true,
          ) {
            await Server.team.remove(project_id, @decision.seen)
          }
        }
      >
        "Remove"
      </button>
    }
    if may_manage {
      <button class="ghost small" aria-label="Edit {@name}" on.click={@is_editing = true}>
        "Edit"
      </button>
    }
    if @is_editing {
      <MemberEditor project_id={project_id} member={member} on.close={@is_editing = false}/>
    }
  </li>
}

view NewMemberForm(project_id: Str) {
  var draft = Draft<Details>.blank()

  <form
    edits={edit @draft}
    key={project_id}
    on.submit={
      _ = await Server.team.add(project_id, form)
      form.reset()
    }
  >
    <MemberFields details={edit @draft}/>
    <button class="primary">"Add to the team"</button>
    <p class="muted">
      "If they have no account yet, the site's staff must invite them at that address. Adding them here sends no email, so share this page's link."
    </p>
  </form>
}

view MemberEditor(project_id: Str, member: Member, on.close) {
  var draft = Draft.of(member.details)

  <FormDialog label="Edit a teammate" on.close={on.close()}>
    <form
      edits={edit @draft}
      key={member.id}
      on.submit={
        await Server.team.update(project_id, member.id, form)
        on.close()
      }
    >
      <h2>"Edit {member.details.name}"</h2>
      <MemberFields details={edit @draft}/>
      <footer>
        <button type="button" on.click={on.close()}>"Cancel"</button>
        <button class="primary">"Save"</button>
      </footer>
    </form>
  </FormDialog>
}

view MemberFields(edit details: Draft<Details>) {
  <Field label="Name" value={edit @details.name} required autocomplete="off"/>
  <AddressField label="Email" value={edit @details.email}/>
  <label>
    "Role"
    <select aria-label="Role" value={edit @details.role}>
      for role in TeamRole.all { <option value={role.name}>{role.label}</option> }
    </select>
    <small>{@details.role.value()?.summary else ""}</small>
  </label>
}

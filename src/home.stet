// A person's own list of projects, with their tasks in each.
import time { Date }
import server/backend { User }
import ../share/calendar { Calendar }
import ../share/teammate { TeamRole }
import ./access
import ./forecast { Forecast, ScheduledTask }
import ./state { State }

pub data ProjectCard {
  key id: Text,
  name: Text,
  role: TeamRole,
  calendar: Calendar,
  launch: Date?,
  promised: Date?,
  days_late: Int,
  open_tasks: List<ScheduledTask>,  // Their own that aren't finished.
  is_archived: Bool,
}

// The newest comes first.
export query cards(user: User, db: State) -> List<ProjectCard> {
  access.project_ids(db, user).reversed().map(id => {
    viewer = access.as_teammate(db, user, id)
    Forecast { calendar, launch, promised, days_late, tasks, .. } = Forecast(viewer)
    ProjectCard {
      id,
      name: viewer.project.name,
      role: viewer.me.role,
      calendar,
      launch,
      promised,
      days_late,
      open_tasks: tasks.filter(row => row.task.owner == viewer.me.id and not row.task.is_finished),
      is_archived: db.archived.has((id, user.id)),
    }
  })
}

// Archiving tidies this person's list, and nobody else's.
export mutation set_archived(user: User, edit db: State, id: Text, is_archived: Bool) {
  _ = access.as_teammate(db, user, id)
  if is_archived { db.archived.put((id, user.id), true) } else { db.archived.remove((id, user.id)) }
}

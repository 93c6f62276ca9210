// A person's own list of projects, with their tasks in each.
import time { Date }
import server/backend { User }
import ../share/calendar { Calendar }
import ../share/overdue
import ../share/teammate { TeamRole }
import ./access
import ./forecast { Forecast, ScheduledTask }
import ./state { State }

pub data ProjectCard {
  key id: Text,
  name: Text,
  role: TeamRole,
  calendar: Calendar,
  launch: Date?,
  promised: Date?,
  days_late: Int,
  at_risk_after: Date?,  // The server doesn't know the reader's date, so the page compares it.
  open_tasks: List<ScheduledTask>,  // Their own that aren't finished.
  is_archived: Bool,
}

// Anyone can put this person on any number of teams, and each card takes a whole forecast.
const page_size = 24

pub type PageNumber = Int where it >= 1

export query page_count(user: User, db: State) -> Int {
  access.project_ids(db, user).size.ceil_div(page_size)
}

// The newest comes first, but those that are archived follow all the others.
export query cards(user: User, db: State, page: PageNumber = 1) -> List<ProjectCard> {
  ids = access.project_ids(db, user).reversed().sorted_by(id => db.archived.has((id, user.id)))
  pages = ids.chunks(page_size)
  on_page = pages.get(page - 1) else return []
  on_page.map(id => {
    viewer = access.as_teammate(db, user, id)
    Forecast { calendar, launch, promised, days_late, tasks, .. } = Forecast(viewer)
    ProjectCard {
      id,
      name: viewer.project.name,
      role: viewer.me.role,
      calendar,
      launch,
      promised,
      days_late,
      at_risk_after: if promised is some(date) and days_late <= 0 {
        overdue.at_risk_after(viewer.project.tasks, calendar, date)
      } else {
        none
      },
      open_tasks: tasks.filter(row => row.task.owner == viewer.me.id and not row.task.is_finished),
      is_archived: db.archived.has((id, user.id)),
    }
  })
}

// Archiving tidies this person's list, and nobody else's.
export mutation set_archived(user: User, edit db: State, id: Text, is_archived: Bool) {
  _ = access.as_teammate(db, user, id)
  if is_archived { db.archived.put((id, user.id), true) } else { db.archived.remove((id, user.id)) }
}

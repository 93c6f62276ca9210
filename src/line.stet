// An entry as it's sent to the page.
import time { Date }
import ../share/change { Change }
import ./access { Viewer }
import ./entry { Charge, Entry }
import ./project { Project }
import ./state { State }

// `days_late` and `launch` are where the launch stood after it.
pub data Line {
  key number: Int,
  at: Moment,
  author: Text,
  author_email: Text,
  is_author_on_team: Bool,  // Whether a present teammate has both that name and that address.
  task_id: Int,
  title: Text,
  owner: Text,
  change: Change,
  reason: Text,
  moved: Int,
  days_late: Int,
  launch: Date,
  is_taken_back: Bool = false,
}

// It has the entry's saved author, and only vouches for a name that's at that address on the team.
pub spec fn Line.has_true_author(self, db: State, viewer: Viewer) -> Bool {
  @author == viewer.entry(db, @number).author.name
    and @author_email == viewer.entry(db, @number).author.address
    and @is_author_on_team == any person in viewer.project.team {
      person.name == @author and person.address == @author_email
    }
}

pub spec fn Line.shows(self, charge: Charge, saved: Project) -> Bool {
  charge == Charge {
    ..charge,
    number: @number,
    task_id: @task_id,
    moved: @moved,
    days_late: @days_late,
    is_taken_back: @is_taken_back,
  }
    and saved.promise is some(made)
    and @launch == saved.calendar.date_of(saved.calendar.day_of(made.launch) + @days_late)
}

pub fn read_all(db: State, viewer: Viewer, charges: [Charge]) -> List<Line> {
  claim result.size == charges.size
    and every i, line in result { line.shows(charges[i], viewer.project) }
  claim every line in result { line.has_true_author(db, viewer) }

  charges.map(charge => Line(db, viewer, charge))
}

pub fn Line.new(db: State, viewer: Viewer, charge: Charge) -> Line {
  claim result.shows(charge, viewer.project) and result.has_true_author(db, viewer)

  Charge { number, task_id, moved, days_late, is_taken_back, .. } = charge
  Entry { at, author, title, owner, change, reason, .. } = viewer.entry(db, number)
  calendar = viewer.project.calendar
  promised = viewer.project.promise?.launch else panic("only a promised project has entries")
  Line {
    number,
    at,
    author: author.name,
    author_email: author.address,
    is_author_on_team: viewer.project.team.any(
      person => person.name == author.name and person.address == author.address
    ),
    task_id,
    title,
    owner,
    change,
    reason,
    moved,
    days_late,
    launch: calendar.date_of(calendar.day_of(promised) + days_late),
    is_taken_back,
  }
}

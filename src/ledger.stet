// Reading the ledger.
import time { Date }
import server/backend { User }
import ../share/change { Change }
import ./access { Viewer }
import ./counting
import ./entry { Charge, Entry }
import ./forecast { Forecast }
import ./project { Project }
import ./state { State }

// An entry as it's shown, with where the launch stood after it.
pub data Line {
  key number: Int,
  at: Moment,
  author: Text,
  author_email: Text,
  is_author_on_team: Bool,  // Whether a present teammate has both that name and that address.
  task_id: Int,
  title: Text,
  owner: Text,
  change: Change,
  reason: Text,
  moved: Int,
  days_late: Int,
  launch: Date,
  is_taken_back: Bool = false,
}

// It has the entry's saved author, and only vouches for a name that's at that address on the team.
pub spec fn Line.has_true_author(self, db: State, viewer: Viewer) -> Bool {
  @author == viewer.entry(db, @number).author.name
    and @author_email == viewer.entry(db, @number).author.address
    and @is_author_on_team == any person in viewer.project.team {
      person.name == @author and person.address == @author_email
    }
}

// A ledger has no limit, so a reply ends once it has this much. That's thousands of ordinary lines.
const reply_bytes = 2_000_000

// About how much of a reply it takes.
fn Line.bytes(self) -> Int {
  numbers_and_labels = 200
  numbers_and_labels
    + @author.size
    + @author_email.size
    + @title.size
    + @owner.size
    + @change.describe().size
    + @reason.size
}

// There was still room for its oldest line.
spec fn fits_a_reply(shown: [Line]) -> Bool {
  shown.is_empty() or shown.sum(line => line.bytes()) - shown[0].bytes() < reply_bytes
}

pub type EntryNumber = Int where it >= 1

// The oldest line comes first. `moved` is the sum of these lines and any earlier ones.
pub data Excerpt {
  lines: List<Line>,
  has_earlier: Bool,
  moved: Int,
  effect: Int?,  // For one task's history, the days that the forecast's summary counts for it.

  // For one task's history, if the reader may take back its latest entry. The page compares this
  // with its clock, since a query that took the time would be run again every few seconds.
  take_back_until: Moment?,
}

// Gives the latest lines that fit, of one task or else of all. They can be asked to end at an
// earlier entry.
export query lines(
  user: User,
  db: State,
  id: Text,
  task_id: Int? = none,
  through: EntryNumber? = none,
) -> Excerpt {
  claim if succeeds { fits_a_reply(result.lines) }
  claim if succeeds and task_id is none { result.has_running_balance() }

  claim if succeeds and access.as_teammate(db, user, id) returns reader {
    every line in result.lines { line.has_true_author(db, reader) }
  }

  // So a ledger that fits is sent whole.
  claim if succeeds and result.has_earlier { result.lines.sum(line => line.bytes()) >= reply_bytes }

  // The whole ledger ends where the forecast stands.
  claim if succeeds
      and db.is_valid()
      and task_id is none
      and through is none
      and forecast.get(user, db, id) returns shown {
    ends_at(result.lines, shown)
  }

  viewer = access.as_teammate(db, user, id)
  var wanted = viewer.charges(db)
  effect = task_id.map(own => {
    counted = counting.without_take_backs(db, viewer, wanted)
    counted.sum(charge => if charge.task_id == own { charge.moved } else { 0 })
  })

  if through is some(number) { wanted.truncate(min(number, wanted.size)) }
  if task_id is not none { wanted.retain(charge => charge.task_id == task_id) }
  found = latest_that_fit(db, viewer, wanted)
  Excerpt {
    has_earlier: found.size < wanted.size,
    lines: found,
    moved: wanted.sum(charge => charge.moved),
    effect,
    take_back_until: if task_id is not none and through is none and wanted.last() is some(latest) {
      take_back_offer(viewer, viewer.entry(db, latest.number))
    } else {
      none
    },
  }
}

fn take_back_offer(viewer: Viewer, latest: Entry) -> Moment? {
  task = try viewer.project.tasks.first_where(it => it.id == latest.task_id)
  if latest.change is not :revised(_, _) or task.is_finished { return none }
  if not (viewer.may_take_back(latest) and viewer.may_revise(task)) { return none }
  latest.take_back_deadline()
}

spec fn Excerpt.has_running_balance(self) -> Bool {
  every i, line in @lines {
    if i > 0 {
      line.days_late == @lines[i - 1].days_late + line.moved
    } else {
      @has_earlier or line.days_late == line.moved
    }
  }
}

pub spec fn ends_at(history: [Line], shown: Forecast) -> Bool {
  last = history.last() else return shown.days_late == 0
  last.days_late == shown.days_late and (shown.launch is none or shown.launch == last.launch)
}

fn latest_that_fit(db: State, viewer: Viewer, charges: [Charge]) -> List<Line> {
  claim fits_a_reply(result) and every line in result { line.has_true_author(db, viewer) }
  claim result.size <= charges.size and every i, line in result {
    line.shows(charges[charges.size - result.size + i], viewer.project)
  }

  // None is left out while there's room.
  claim result.size == charges.size or result.sum(line => line.bytes()) >= reply_bytes

  var found = List<Line>(), bytes = 0
  while found.size < charges.size and bytes < reply_bytes {
    invariant found.size <= charges.size and bytes == found.sum(it => it.bytes())
    invariant found.is_empty() or bytes - found[found.size - 1].bytes() < reply_bytes
    invariant every it in found { it.has_true_author(db, viewer) }
    invariant every i, it in found { it.shows(charges[charges.size - 1 - i], viewer.project) }

    line = Line(db, viewer, charges[charges.size - 1 - found.size])
    bytes += line.bytes()
    found.push(line)
  }

  found.reverse()
  found
}

spec fn Line.shows(self, charge: Charge, saved: Project) -> Bool {
  charge == Charge {
    ..charge,
    number: @number,
    task_id: @task_id,
    moved: @moved,
    days_late: @days_late,
    is_taken_back: @is_taken_back,
  }
    and saved.promise is some(made)
    and @launch == saved.calendar.date_of(saved.calendar.day_of(made.launch) + @days_late)
}

pub fn read_lines(db: State, viewer: Viewer, charges: [Charge]) -> List<Line> {
  claim result.size == charges.size
    and every i, line in result { line.shows(charges[i], viewer.project) }
  claim every line in result { line.has_true_author(db, viewer) }

  charges.map(charge => Line(db, viewer, charge))
}

fn Line.new(db: State, viewer: Viewer, charge: Charge) -> Line {
  claim result.shows(charge, viewer.project) and result.has_true_author(db, viewer)

  Charge { number, task_id, moved, days_late, is_taken_back, .. } = charge
  Entry { at, author, title, owner, change, reason, .. } = viewer.entry(db, number)
  calendar = viewer.project.calendar
  promised = viewer.project.promise?.launch else panic("only a promised project has entries")
  Line {
    number,
    at,
    author: author.name,
    author_email: author.address,
    is_author_on_team: viewer.project.team.any(
      person => person.name == author.name and person.address == author.address
    ),
    task_id,
    title,
    owner,
    change,
    reason,
    moved,
    days_late,
    launch: calendar.date_of(calendar.day_of(promised) + days_late),
    is_taken_back,
  }
}

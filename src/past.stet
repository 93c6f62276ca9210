// A plan as it's walked back through the ledger. One read may measure it thousands of times, so it
// keeps what it can between entries, where `schedule.length` would search the plan for each link.
import ../share/calendar { Calendar }
import ../share/plan { Task }
import ../share/schedule
import ./entry { Entry }
import ./project { Project }
import ./rewinding

pub type Past {
  tasks: List<Task>,
  calendar: Calendar,
  links: List<List<Int>>? = none,  // The positions of each task's prerequisites.
  known_length: Int? = none,
}

pub fn Past.new(saved: Project) -> Past { Past { tasks: saved.tasks, calendar: saved.calendar } }

pub fn Past.rewind(edit self, written: Entry) {
  rewinding.rewind(edit @tasks, written)
  @known_length = none
  if written.change is not :revised(_, _) | :took_back(_, _, _) | :redated(_, _) { @links = none }
}

// How many days it takes to reach the launch.
pub fn Past.length(edit self) -> Int {
  if @known_length is some(length) { return length }
  if @links is none { @links = links_of(@tasks) }
  if @links is none {
    @tasks = plan.put_in_order(@tasks) else panic("the plan once had these prerequisites")
    @links = links_of(@tasks)
  }

  links = @links else panic("it's in order now")
  var ends = List<Int>()
  for i, task in @tasks {
    var start = schedule.first_day(task, @calendar)
    for j in links[i] { start = max(start, ends[j]) }
    ends.push(start + task.days)
  }

  length = ends.max() else 0
  @known_length = length
  length
}

// Returns none if a task comes before one of its prerequisites.
fn links_of(tasks: [Task]) -> List<List<Int>>? {
  var links = List<List<Int>>(), positions = Map<Int, Int>()
  for i, task in tasks {
    earlier = task.prerequisites.filter_map(id => positions.get(id))
    if earlier.size < task.prerequisites.size { return none }
    links.push(earlier)
    positions[task.id] = i
  }

  links
}

// A project, as it's saved.
import calls
import time { Date }
import ../share/calendar { Calendar }
import ../share/plan { Task, max_tasks }
import ../share/schedule
import ../share/teammate { Name, Teammate }

// The plan as it was when it was fixed, and the date that it led to.
pub data Promise { made_at: Moment, launch: Date, tasks: List<Task> }

pub data Project {
  name: Name,
  calendar: Calendar,
  team: List<Teammate>,
  tasks: List<Task> = [],
  promise: Promise? = none,
  days_late: Int = 0,  // The balance of its ledger.
  last_id: Int = 0,
} where tasks.size <= max_tasks and (promise is not none or days_late == 0)

// No id is given out twice, so a screen that's out of date can't act on the wrong row.
pub fn Project.new_id(edit self) -> Int {
  @last_id += 1
  @last_id
}

pub fn Project.teammate_at(self, address: Str) -> Teammate? {
  // The rules and the queries both rely on this, so only these claims would notice a slip in it.
  claim if result is some(found) { @team.has(found) and found.address == address }
  claim if result is none {
    every other in @team { other.address != address }
  }

  @team.first_where(person => person.address == address)
}

pub fn Project.can_own_tasks(self, person_id: Int) -> Bool {
  claim result == any person in @team { person.id == person_id and person.role is not :sponsor }

  @team.any(person => person.id == person_id and person.role is not :sponsor)
}

pub fn Project.has_manager(self) -> Bool { @team.any(person => person.role is :manager) }
pub fn Project.has_owners(self) -> Bool { @tasks.all(task => @can_own_tasks(task.owner)) }

pub fn Project.has_issued_ids(self) -> Bool {
  @tasks.all(task => task.id <= @last_id) and @team.all(person => person.id <= @last_id)
}

// A task's owner is an id, so anyone else who had that id could revise it too.
pub fn Project.has_distinct_people(self) -> Bool {
  every i in 0..@team.size {
    every j in 0..i {
      @team[j].id != @team[i].id and @team[j].address != @team[i].address
    }
  }
}

// What's true of every saved project (valid.stet).
pub spec fn Project.is_sound(self) -> Bool {
  opaque

  @has_manager()
    and @has_owners()
    and @has_issued_ids()
    and @has_distinct_people()
    and plan.is_ordered(@tasks)
}

pub fn Project.owner_of(self, task: Task) -> Teammate {
  claim @team.has(result) and result.id == task.owner

  @team.first_where(person => person.id == task.owner)
    else panic("every task has an owner on the team")
}

pub fn Project.position_of(self, task_id: Int) -> Size {
  @tasks.find_where(task => task.id == task_id)
    else fail calls.not_found("That task is no longer in the plan.")
}

// A change to a finished task is refused even if it wouldn't move it.
pub fn Project.check_not_finished(self, task: Task) {
  claim succeeds == (@promise is none or not task.is_finished)

  if @promise is not none and task.is_finished {
    fail calls.invalid("“{task.title}” is finished, so it would have to be reopened first.")
  }
}

// How many of its days it takes to reach the launch.
pub fn Project.length(self) -> Int { schedule.length(@tasks, @calendar) }

pub fn Project.launch(self) -> Date { @calendar.end_date(@length()) }

// How many of the project's days the launch is after its promised date, or negative if before.
pub fn Project.distance_from_promise(self) -> Int {
  promised = @promise else return 0
  launch_day = @length() - 1
  launch_day - @calendar.day_of(promised.launch)
}

pub fn Project.is_balanced(self) -> Bool { @days_late == @distance_from_promise() }

// The same, for a requirement, which can't assume that a call returns.
pub spec fn Project.is_in_balance(self) -> Bool {
  if @is_balanced() returns answer { answer }
}

// That distance is the one between the two dates that people are shown.
pub proof fn distance_is_between_dates(saved: Project) {
  claim if saved.promise is some(made) and saved.launch() returns date {
    saved.distance_from_promise()
      == saved.calendar.day_of(date) - saved.calendar.day_of(made.launch)
  }
}

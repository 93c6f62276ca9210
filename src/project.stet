// A project, as it's saved.
import ../share/calendar { Calendar }
import ../share/teammate { Name, Teammate }

pub data Project { name: Name, calendar: Calendar, team: List<Teammate> }

pub fn Project.teammate_at(self, address: Str) -> Teammate? {
  // The rules and the queries both rely on this, so only these claims would notice a slip in it.
  claim if result is some(found) { @team.has(found) and found.address == address }
  claim if result is none {
    every other in @team { other.address != address }
  }

  @team.first_where(person => person.address == address)
}

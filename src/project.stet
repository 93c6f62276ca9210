// A project, as it's saved.
import ../share/calendar { Calendar }
import ../share/teammate { Name, Teammate }

pub data Project { name: Name, calendar: Calendar, team: List<Teammate>, last_id: Int = 0 }

// No id is given out twice, so a screen that's out of date can't act on the wrong row.
pub fn Project.new_id(edit self) -> Int {
  @last_id += 1
  @last_id
}

pub fn Project.teammate_at(self, address: Str) -> Teammate? {
  // The rules and the queries both rely on this, so only these claims would notice a slip in it.
  claim if result is some(found) { @team.has(found) and found.address == address }
  claim if result is none {
    every other in @team { other.address != address }
  }

  @team.first_where(person => person.address == address)
}

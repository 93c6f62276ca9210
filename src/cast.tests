// The people and the project that the scenes share.
import time { Date }
import server/scenarios { TestClient }
import ../share/calendar { Calendar }
import ../share/teammate { TeamRole }
import ./account { joined }
import ./projects { Settings }
import ./team { Details }

// Ann manages the project, Bo and Cy contribute to it, and Sam sponsors it.
pub data Cast { id: Text, ann: TestClient, bo: TestClient, cy: TestClient, sam: TestClient }

// Their ids on the team.
pub const ann_id = 0
pub const bo_id = 1
pub const cy_id = 2
pub const sam_id = 3

// Work starts on the Monday that each scene does.
pub fn settings(name: Str) -> Settings {
  Settings {
    name,
    calendar: Calendar { start: Date { year: 2027, month: 3, day: 1 }, workweek: :weekdays },
  }
}

pub fn person(name: Str, role: TeamRole) -> Details {
  Details { name, email: "{name.lower_ascii()}@example.com", role }
}

pub fn with_team() -> Cast {
  ann = joined("Ann")
  id = ann.send(Server.projects.create(settings("Atlas")))
  expect ann.send(Server.team.add(id, person("Bo", :contributor))) == bo_id
  expect ann.send(Server.team.add(id, person("Cy", :contributor))) == cy_id
  expect ann.send(Server.team.add(id, person("Sam", :sponsor))) == sam_id
  Cast { id, ann, bo: joined("Bo"), cy: joined("Cy"), sam: joined("Sam") }
}

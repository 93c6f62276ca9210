// A proof that a stranger who asks about a project is told just what they would be if it didn't
// exist. Nothing calls this. Their list of projects, and their writes, are left to access.tests.
import server/backend { User }
import ./excerpt { EntryNumber }
import ./forecast
import ./ledger
import ./overview
import ./project { Project }
import ./projects
import ./state { State }
import ./team

type Outcome<T, E> = replied(T) | refused(E)

fn outcome<T, E>(ask: fn() -> T fails E) -> Outcome<T, E> {
  :replied(ask() catch failure { return :refused(failure) })
}

spec fn is_stranger(db: State, user: User, id: Text) -> Bool {
  every saved: Project {
    if db.holds(id, saved) {
      every person in saved.team { db.addresses.get(user.id) != person.address }
    }
  }
}

pub fn hides_project(
  db: State,
  user: User,
  id: Text,
  task_id: Int?,
  through: EntryNumber?,
) -> ProofOnly<Bool> fails nothing {
  claim result

  empty = State {}
  told = (
    outcome(() => projects.heading(user, db, id)),
    outcome(() => team.list(user, db, id)),
    outcome(() => forecast.get(user, db, id)),
    outcome(() => overview.get(user, db, id)),
    outcome(() => ledger.lines(user, db, id, task_id, through)),
  )
  told_of_nothing = (
    outcome(() => projects.heading(user, empty, id)),
    outcome(() => team.list(user, empty, id)),
    outcome(() => forecast.get(user, empty, id)),
    outcome(() => overview.get(user, empty, id)),
    outcome(() => ledger.lines(user, empty, id, task_id, through)),
  )

  proof_only(not is_stranger(db, user, id) or identical(told, told_of_nothing))
}

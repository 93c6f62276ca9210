// What the server saves. Rows are held in memory, and each change is synced to a log on disk before
// the reply is sent.
part conditions
part proofs/state
part rules
part valid

import server/members
import server/private_rows { Private }
import server/saved_state
import server/store
import ../share/change { Addition }
import ../share/plan { Task }
import ../share/schedule
import ../share/teammate { Name }
import ./causes
import ./entry { Entry }
import ./project { Project, Promise }
import ./rewinding
import ./roles { Role }

pub data ProjectIndexes { address: store.Index<Text> }

pub ProjectIndexes is store.Indexes<Text, Private<Project>> {
  fn add_keys(edit self, _id: Text, stored: Private<Project>) {
    for person in stored.read_for_index(@address).team { @address.add(person.address) }
  }
}

pub type State {
  // Each account's name and confirmed email address, by its id.
  pub names: store.Table<Text, Name> = store.Table(),
  pub addresses: store.Table<Text, Text> = store.Table(),

  // By id, which is also the row's owner.
  pub projects: store.Table<Text, Private<Project>, store.InMemory, ProjectIndexes> = store.Table(),

  // By project, which owns the row, and then by number, from 1.
  pub ledger: store.Table<(Text, Int), Private<Entry>> = store.Table(),

  // The projects that people have put away, by project and account.
  pub archived: store.Table<(Text, Text), Bool> = store.Table(),
}

pub State is store.Tables

pub fn State.add_account(edit self, id: Str, name: Name, email: Str) {
  @names.put(id, name)
  @addresses.put(id, teammate.plain_address(email))
}

// Saves a new version of a project. Each caller has to prove the requirements, and the rules'
// proofs build on them.
pub fn State.put_project(edit self, id: Str, was: Project, take now: Project) {
  proved require @holds(id, was)
  proved require keeps_promise(was, now)
  proved require was.promise is none
    or schedule.keeps_finished_dates(was.tasks, now.tasks, was.calendar)
  proved require if was.is_sound() { now.is_sound() }
  proved require if was.is_balanced() returns true and now.is_balanced() returns still { still }
  claim @holds(id, now) and @projects.differs_only_at(old @projects, id)

  @projects.put(id, Private(id, now))
}

pub fn State.add_entry(edit self, id: Text, number: Int, take written: Entry) {
  claim (old @ledger).row((id, number)) is none
    and @ledger.differs_only_at(old @ledger, (id, number))
  claim @ledger.row((id, number)) is some(row)
    and row.owner == id
    and identical(contents(row), some(written))
    and days_moved(row) == written.moved
  claim every other: Text {
    @total_moved(other)
      == (old self).total_moved(other) + (if other == id { written.moved } else { 0 })
  }

  @ledger.insert((id, number), Private(id, written))
}

pub type LedgerRow = ((Text, Int), Private<Entry>)

// The keys of one project's entries. The oldest comes first.
pub fn State.ledger_keys(self, id: Text) -> List<(Text, Int)> {
  claim result.sum(key => @moved_by(key)) == @total_moved(id)
  claim every key in result { key.0 == id }

  keys = @ledger.all().under(id).keys()
  proof own_keys_make_the_total(self, @ledger.entries(), keys, id)
  keys
}

pub fn State.moved_by(self, key: (Text, Int)) -> Int {
  if @ledger.get(key) is some(row) { days_moved(row) } else { 0 }
}

pub spec fn State.holds(self, id: Str, saved: Project) -> Bool {
  @projects.row(id) is some(row)
    and row.owner == id
    and identical(contents(row), some(saved))
    and balance(row) == saved.days_late
}

// For claims, since only a Viewer may open an entry in a query or a mutation.
pub spec fn State.saved_entry(self, id: Text, number: Int) -> Entry? { @entry(id, number) }

pub const database = saved_state.Database<State>.new()

// Users sign in with an email address that they've shown is theirs. Their session is in a cookie.
pub const store_options: saved_state.Options = saved_state.Options {
  members: members.Options {
    token_transport: :cookie,
    names: :confirmed_emails,
    top_role: Role.admin.rank(),  // So that an admin who leaves can be removed by another.
  },
}

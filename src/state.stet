// What the server saves, and the rules that it follows. Rows are held in memory, and each change is
// synced to a log on disk before the reply is sent.
part rules

import server/members
import server/private_rows { Private }
import server/saved_state
import server/store
import ../share/plan
import ../share/teammate { Name }
import ./project { Project }
import ./roles { Role }

pub data ProjectIndexes { address: store.Index<Text> }

pub ProjectIndexes is store.Indexes<Text, Private<Project>> {
  fn add_keys(edit self, _id: Text, stored: Private<Project>) {
    for person in stored.read_for_index(@address).team { @address.add(person.address) }
  }
}

pub type State {
  // Each account's name and confirmed email address, by its id.
  pub names: store.Table<Text, Name> = store.Table(),
  pub addresses: store.Table<Text, Text> = store.Table(),

  // By id, which is also the row's owner.
  pub projects: store.Table<Text, Private<Project>, store.InMemory, ProjectIndexes> = store.Table(),
}

pub State is store.Tables

pub fn State.add_account(edit self, id: Str, name: Name, email: Str) {
  @names.put(id, name)
  @addresses.put(id, teammate.plain_address(email))
}

pub fn State.put_project(edit self, id: Str, take changed: Project) {
  @projects.put(id, Private(id, changed))
}

pub const database = saved_state.Database<State>.new()

// Users sign in with an email address that they've shown is theirs. Their session is in a cookie.
pub const store_options: saved_state.Options = saved_state.Options {
  members: members.Options {
    token_transport: :cookie,
    names: :confirmed_emails,
    top_role: Role.admin.rank(),  // So that an admin who leaves can be removed by another.
  },
}

pub State is saved_state.Stored {
  keeps_members = true
  keeps_jobs = true
  staff_role = Role.staff.rank()  // The lowest rank for an export that takes `Staff`.

  // This runs after every change, whichever mutation made it. If a rule is broken, nothing is
  // saved.
  fn rules(before: State, after: State, edit tx: saved_state.Tx) {
    State { names, addresses, projects } = after
    caller = before.addresses.get(tx.user_id)

    only_own_account = names.all_changes(before.names, (id, _, _) => id == tx.user_id)
      and addresses.all_changes(before.addresses, (id, _, _) => id == tx.user_id)
    tx.guard_rule(
      "only staff can set someone else's name or address",
      only_own_account or tx.role >= Role.staff.rank(),
    )

    is_permitted = projects.all_changes(before.projects, (_, was, now) => {
      caller is some(address) and may_change(address, opened(was), opened(now))
    })

    kept_permitted = tx.keeps_rule("only a manager changes a project", is_permitted)
    proved require kept_permitted

    promise_stands = projects.all_changes(
      before.projects,
      (_, was, now) => keeps_promise(opened(was), opened(now)),
    )
    kept_promise = tx.keeps_rule("a promise is never changed or deleted", promise_stands)
    proved require kept_promise
  }

  // These are also tested on all the rows that a new release starts with.
  fn invariants(before: State, after: State, edit checks: saved_state.Checks) {
    has_manager = after.projects.all_changes(before.projects, (_, _, now) => {
      opened(now)?.team.any(person => person.role is :manager) else true
    })

    checks.guard_rule("every project has a manager", has_manager)

    has_owners = after.projects.all_changes(before.projects, (_, _, now) => {
      saved = opened(now) else return true
      saved.tasks.all(task => saved.can_own_tasks(task.owner))
    })

    checks.guard_rule("every task has an owner on the team", has_owners)

    is_in_order = after.projects.all_changes(before.projects, (_, _, now) => {
      saved = opened(now) else return true
      plan.is_in_order(saved.tasks)
    })

    checks.guard_rule("every task comes after its prerequisites", is_in_order)
  }
}

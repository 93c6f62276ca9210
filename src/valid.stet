// What the proofs assume of the saved rows. A new server has it, a start tests it, and rules.stet
// proves that every change keeps it.
part of state

pub spec fn State.is_sound(self) -> Bool {
  every id: Text {
    if @projects.row(id) is some(row) { contents(row) is some(saved) and saved.is_sound() }
  }
}

// Each project's days late are the sum of the entries under its id.
pub spec fn State.adds_up(self) -> Bool {
  every id: Text {
    @total_moved(id) == if @projects.row(id) is some(row) { balance(row) } else { 0 }
  }
}

// They're also its launch's distance from its promise.
pub spec fn State.is_balanced(self) -> Bool {
  every id: Text {
    if @projects.row(id) is some(row) and contents(row) is some(saved) { saved.is_in_balance() }
  }
}

pub spec fn State.total_moved(self, id: Str) -> Int {
  @ledger.entries().sum(row => if row.0.0 == id { days_moved(row.1) } else { 0 })
}

// What a query's claims rest on.
pub spec fn State.is_valid(self) -> Bool { @is_sound() and @adds_up() and @is_balanced() }

pub proof fn new_state_is_valid() { claim State {}.is_valid() }

fn State.has_sound_projects(self) -> Bool {
  claim if result { @is_sound() and @is_balanced() }

  for row in @projects.all().values() {
    saved = contents(row) else return false
    if not (saved.has_manager()
        and saved.is_balanced()
        and saved.has_owners()
        and saved.has_issued_ids()
        and saved.has_distinct_people()
        and plan.is_in_order(saved.tasks)) {
      return false
    }
  }

  true
}

fn State.has_right_totals(self) -> Bool {
  claim if result { @adds_up() }

  if not @ledger.all().keys().all(key => @projects.has(key.0)) { return false }
  prove every id: Text {
    if @projects.row(id) is none { @total_moved(id) == 0 }
  }

  for (id, row) in @projects.all().to_list() {
    if @ledger_keys(id).sum(key => @moved_by(key)) != balance(row) { return false }
  }

  true
}

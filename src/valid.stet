// What the proofs assume of the saved rows. A new server has it, a start tests it, and rules.stet
// proves that every change keeps it.
part of state

pub spec fn State.is_valid(self) -> Bool {
  every id: Text {
    if @projects.row(id) is some(row) { contents(row) is some(saved) and saved.is_sound() }
  }
}

pub proof fn new_state_is_valid() { claim State {}.is_valid() }

fn State.has_valid_rows(self) -> Bool {
  claim if result { @is_valid() }

  for row in @projects.all().values() {
    saved = contents(row) else return false
    if not (saved.has_manager()
        and saved.has_owners()
        and saved.has_issued_ids()
        and plan.is_in_order(saved.tasks)) {
      return false
    }
  }

  true
}

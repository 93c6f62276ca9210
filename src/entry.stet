// An entry in the ledger, as it's saved.
import ../share/change { Change }
import ../share/teammate { Name, Teammate }

pub type Reason = Text
  where not it.is_blank() and it.char_count() <= 500, "Say why, in up to 500 characters."

// An entry keeps its own copy of each name, so it reads the same after a task is dropped or someone
// leaves.
pub data Entry {
  at: Moment,
  author: Teammate,
  task_id: Int,
  title: Name,
  owner: Name,
  change: Change,
  reason: Reason,
  moved: Int,  // How many days this put the launch back. It's negative for a recovery.
}

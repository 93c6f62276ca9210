// An entry in the ledger, as it's saved.
import ../share/change { Change }
import ../share/plan { Task }
import ../share/teammate { Name, Teammate }

pub type Reason = Text
  where not it.is_blank() and it.char_count() <= 500, "Say why, in up to 500 characters."

// An entry keeps its own copy of each name, so it reads the same after a task is dropped or someone
// leaves.
pub data Entry {
  at: Moment,
  author: Teammate,
  task_id: Int,
  title: Name,
  owner: Name,
  change: Change,
  reason: Reason,
  moved: Int,  // How many days this put the launch back. It's negative for a recovery.
  replaced: Replaced? = none,  // For new prerequisites or a drop, unless an older release saved it.
}

// What it takes to rewind a change that `Change` doesn't say enough about. Titles wouldn't do,
// since they can be edited.
pub data Replaced { relinks: List<Relink>, dropped: Task? }

// How one task's prerequisites changed.
pub data Relink { task_id: Int, gained: List<Int>, lost: List<Int> }

pub fn Entry.can_be_rewound(self) -> Bool {
  @replaced is not none or @change is not :relinked(_, _) | :dropped(_)
}

// A revision can be taken back until just before this.
pub fn Entry.take_back_deadline(self) -> Moment { @at + 24h }

// An entry's figures, with the balance after it. A long ledger's words wouldn't fit in a request's
// memory, so whatever goes through all of it uses these.
pub data Charge {
  number: Int,
  task_id: Int,
  moved: Int,
  days_late: Int,
  takes_back: Int?,
  can_be_rewound: Bool,
  is_taken_back: Bool = false,  // An entry is never changed, so this comes from the later ones.
}

pub spec fn has_true_balances(charges: [Charge]) -> Bool {
  every i, charge in charges { charge.days_late == charges[..i + 1].sum(it => it.moved) }
}

// The changes to a task that the ledger records.
import ./plan { Days }
import ./wording

pub type Change =
  | revised(from: Days, to: Days)
  | added(days: Days)
  | dropped(days: Days)
  | relinked(added: List<Text>, removed: List<Text>)  // The prerequisites' titles.
  | inserted(days: Days, held_up: List<Text>)  // Added, with the titles of those that wait for it.

pub fn Change.describe(self) -> Text {
  match self {
    :revised(from, to) => "Revised from {from} to {wording.days(to)}"
    :added(days) => "Added to the plan, at {wording.days(days)}"
    :inserted(days, held_up) =>
      "Added to the plan, at {wording.days(days)}, holding up {held_up.join(", ")}"
    :dropped(days) => "Dropped from the plan, at {wording.days(days)}"
    :relinked(added, []) => "Now waits for {added.join(", ")}"
    :relinked([], removed) => "No longer waits for {removed.join(", ")}"
    :relinked(added, removed) => "Waits for {added.join(", ")} instead of {removed.join(", ")}"
  }
}

expect Change.revised(2, 1).describe() == "Revised from 2 to 1 day"
expect Change.added(4).describe() == "Added to the plan, at 4 days"
expect Change.inserted(1, ["A", "B"]).describe() == "Added to the plan, at 1 day, holding up A, B"
expect Change.dropped(4).describe() == "Dropped from the plan, at 4 days"
expect Change.relinked(["A", "B"], []).describe() == "Now waits for A, B"
expect Change.relinked([], ["C"]).describe() == "No longer waits for C"
expect Change.relinked(["A"], ["C"]).describe() == "Waits for A instead of C"

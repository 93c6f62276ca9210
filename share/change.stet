// The changes to a task that the ledger records.
import time { Date }
import ./calendar { StartDate }
import ./plan { Days }
import ./wording

pub type Change =
  | revised(from: Days, to: Days)
  | added(days: Days)  // An `Addition`.
  | dropped(days: Days)
  | relinked(added: List<Text>, removed: List<Text>)  // The prerequisites' titles.
  | inserted(days: Days, held_up: List<Text>)  // An `Addition`.
  | added_with_date(days: Days, held_up: List<Text>, not_before: StartDate)  // An `Addition`.
  | redated(from: StartDate?, to: StartDate?)  // Its "not before" date.
  // The revision that's in the entry of this number.
  | took_back(number: Int, from: Days, to: Days)

// A new task, with the titles of those that wait for it.
//
// It's saved and sent as one of three cases, because it gained `held_up` and then `not_before` in
// later releases, and an entry is never rewritten. They're all the same action, so leave them to
// `as_change` and `addition`.
pub data Addition { days: Days, held_up: [Text] = [], not_before: StartDate? = none }

// It's the earliest case that can hold it.
pub fn Addition.as_change(self) -> Change {
  claim result.addition() == self

  if @not_before is some(date) { return :added_with_date(@days, @held_up, date) }
  if @held_up.is_empty() { :added(@days) } else { :inserted(@days, @held_up) }
}

pub fn Change.addition(self) -> Addition? {
  match self {
    :added(days) => Addition { days }
    :inserted(days, held_up) => Addition { days, held_up }
    :added_with_date(days, held_up, not_before) => Addition { days, held_up, not_before }
    :revised(_, _) | :dropped(_) | :relinked(_, _) | :redated(_, _) | :took_back(_, _, _) => none
  }
}

// The number of the entry that it takes back, if any.
pub fn Change.takes_back(self) -> Int? {
  if self is :took_back(number, _, _) { number } else { none }
}

pub fn Change.describe(self) -> Text {
  match self {
    :revised(from, to) => "Revised from {from} to {wording.days(to)}"
    :dropped(days) => "Dropped from the plan, at {wording.days(days)}"
    :relinked(added, []) => "Now waits for {added.join(", ")}"
    :relinked([], removed) => "No longer waits for {removed.join(", ")}"
    :relinked(added, removed) => "Waits for {added.join(", ")} instead of {removed.join(", ")}"
    :redated(from, to) => "“Not before” changed from {date_or_none(from)} to {date_or_none(to)}"
    :took_back(number, from, to) => "Took back entry #{number}, from {from} to {wording.days(to)}"
    else => @addition()?.describe() else panic("every other change is an addition")
  }
}

fn Addition.describe(self) -> Text {
  var told: Text = "Added to the plan, at {wording.days(@days)}"
  if @not_before is some(date) { told.add(", not before {wording.date(date)}") }
  if not @held_up.is_empty() { told.add(", holding up {@held_up.join(", ")}") }
  told
}

fn date_or_none(date: Date?) -> Text { date.map(wording.date) else "no date" }

expect Addition { days: 4 }.as_change() == :added(4)
expect Addition { days: 4, held_up: ["A"] }.as_change() == :inserted(4, ["A"])

expect Change.revised(2, 1).describe() == "Revised from 2 to 1 day"
expect Change.took_back(3, 130, 10).describe() == "Took back entry #3, from 130 to 10 days"
expect Change.added(4).describe() == "Added to the plan, at 4 days"
expect Change.inserted(1, ["A", "B"]).describe() == "Added to the plan, at 1 day, holding up A, B"
expect Change.dropped(4).describe() == "Dropped from the plan, at 4 days"
expect Change.relinked(["A", "B"], []).describe() == "Now waits for A, B"
expect Change.relinked([], ["C"]).describe() == "No longer waits for C"
expect Change.relinked(["A"], ["C"]).describe() == "Waits for A instead of C"

// `describe` has an `else`, so the compiler wouldn't notice a new kind that it lacks.
test "every kind of change can be described" (change: Change) {
  expect not change.describe().is_empty()
}

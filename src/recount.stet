// Leaving mistakes out of the summary. Each change that was made while one stood is measured again,
// in the plan as it would have been without them. That plan comes from rewinding the saved one
// through every entry but the mistakes and their take-backs.
import ./entry { Entry }
import ./mistake { Mistake }
import ./past { Past }
import ./project { Project }

// `days` has each entry's recorded days, and `entry_at` reads the entry at a position.
pub fn leave_out(
  edit days: List<Int>,
  mistakes: [Mistake],
  saved: Project,
  entry_at: fn(Int) -> Entry,
) {
  proved require mistake.fit(mistakes, days.size)
  claim days.size == (old days).size and days.sum() == (old days).sum()
  claim every it in mistakes { days[it.revision] == 0 }
  claim every at in 0..days.size { days[at] == (old days)[at] or is_covered(at, mistakes) }

  earliest = mistakes.map(it => it.revision).min() else return
  (treatments, recorded_sum) = (treatments_of(mistakes, days.size), days.sum())
  var past = Past(saved)
  for at in reverse earliest..days.size {
    match treatments[at] {
      :as_recorded => past.rewind(entry_at(at))
      :left_out => days[at] = 0
      :measured_again => {
        length_after = past.length()
        past.rewind(entry_at(at))
        days[at] = length_after - past.length()
      }
    }
  }

  // This adds nothing, since both counts lead from the same old plan to the saved one. But that's
  // only tested, and this way the sum is proved whatever was measured.
  days[mistakes[mistakes.size - 1].take_back] += recorded_sum - days.sum()
}

type Treatment =
  | as_recorded     // No mistake stood when it was made.
  | left_out        // It's a mistake or a take-back.
  | measured_again  // It was made while a mistake stood.

// There's one for each entry, in a ledger of this size.
fn treatments_of(mistakes: [Mistake], size: Size) -> List<Treatment> {
  proved require mistake.fit(mistakes, size)
  claim result.size == size and every it in mistakes { result[it.revision] is :left_out }
  claim every at in 0..size { result[at] is :as_recorded or is_covered(at, mistakes) }

  var treatments = List.filled(size, Treatment.as_recorded)
  var marked_from = size  // So that mistakes that overlap don't go over the same entries.
  for Mistake { revision, take_back } in reverse mistakes {
    for at in revision..min(take_back, marked_from) { treatments[at] = :measured_again }
    marked_from = min(marked_from, revision)
  }

  for Mistake { revision, take_back } in mistakes {
    treatments[revision] = :left_out
    treatments[take_back] = :left_out
  }

  treatments
}

// It's a mistake, its take-back, or an entry between the two.
pub spec fn is_covered(at: Int, mistakes: [Mistake]) -> Bool {
  any it in mistakes { it.revision <= at <= it.take_back }
}

// How the forecast's summary counts the ledger's entries: as if no revision that was taken back had
// ever been made. Days are only ever moved from one entry to another, so the sum stays the same.
import ./access { Viewer }
import ./entry { Charge, Entry }
import ./past { Past }
import ./project { Project }
import ./state { State }

// The entries with the days that count, and balances to match. `charges` is the whole ledger's.
pub fn without_take_backs(db: State, viewer: Viewer, charges: [Charge]) -> List<Charge> {
  claim result.size == charges.size and every i, charge in result {
    charge == Charge { ..charges[i], moved: charge.moved, days_late: charge.days_late }
  }

  claim result.sum(charge => charge.moved) == charges.sum(charge => charge.moved)
  claim entry.has_true_balances(result)
  claim leaves_out_mistakes(charges, result.map(charge => charge.moved))

  days = counted_days(charges, viewer.project, number => viewer.entry(db, number))
  var counted = List<Charge>(), days_late = 0
  for at, moved in days {
    invariant counted.size == at
      and days_late == counted.sum(it => it.moved)
      and days_late == days[..at].sum()

    days_late += moved
    counted.push(Charge { ..charges[at], moved, days_late })
  }

  counted
}

// A revision that was taken back counts for nothing. Any other change counts for just its own days,
// unless it was made while such a mistake stood.
spec fn leaves_out_mistakes(charges: [Charge], days: [Int]) -> Bool {
  days.size == charges.size and every i, charge in charges {
    if charge.takes_back is none {
      if has_take_back(charges, i + 1) {
        days[i] == 0
      } else {
        days[i] == charge.moved or is_under_mistake(charges, i)
      }
    }
  }
}

spec fn has_take_back(charges: [Charge], number: Int) -> Bool {
  any charge in charges { charge.takes_back == number }
}

// It's a revision that was taken back, or comes between one and its take-back.
spec fn is_under_mistake(charges: [Charge], at: Int) -> Bool {
  any later in at + 1..charges.size {
    charges[later].takes_back is some(number) and number <= at + 1
  }
}

// A mistake that's too old to recount has its days folded into its take-back's, which they usually
// cancel. Some may be left if other tasks changed in between.
fn counted_days(charges: [Charge], saved: Project, entry_of: fn(Int) -> Entry) -> List<Int> {
  claim result.sum() == charges.sum(charge => charge.moved)
  claim leaves_out_mistakes(charges, result)

  var days = recounted_days(charges, saved, entry_of)
  spec recounted = days
  for at, charge in charges {
    invariant days.size == charges.size and days.sum() == charges.sum(it => it.moved)
    invariant every i, it in charges {
      if it.takes_back is none {
        days[i] == if has_take_back(charges[..at], i + 1) { 0 } else { recounted[i] }
      }
    }

    number = charge.takes_back else continue
    if number > at or charges[number - 1].takes_back is not none {
      panic("only an earlier revision is taken back")
    }

    fold(edit days, number - 1, into: at)
  }

  cancel_leftovers(edit days, charges)
  days
}

// Walks back from the saved plan, rewinding every entry but the mistakes and their take-backs, and
// measures again each change that a mistake stood over. It can't go past an entry that doesn't say
// how to rewind it, so it treats a mistake from before that as any other change.
fn recounted_days(charges: [Charge], saved: Project, entry_of: fn(Int) -> Entry) -> List<Int> {
  claim result.size == charges.size and result.sum() == charges.sum(charge => charge.moved)
  claim every i, charge in charges {
    charge.takes_back is not none or result[i] == charge.moved or is_under_mistake(charges, i)
  }

  var days = charges.map(charge => charge.moved)
  known_after = charges.last_where(charge => not charge.can_be_rewound)?.number else 0

  // This take-back collects the mistakes' days and those that they hid, which come to nothing.
  last = charges.find_last_where(
    charge => charge.takes_back is some(number) and number > known_after
  ) else return days
  first = charges.find_where(charge => charge.is_taken_back and charge.number > known_after)
    else panic("a take-back's revision is marked")

  var past = Past(saved)
  var mistaken_from = charges.size + 1  // The earliest revision of the take-backs so far.
  for at in reverse first..charges.size {
    invariant days.size == charges.size and days.sum() == charges.sum(it => it.moved)
    invariant mistaken_from > charges.size
      or any later in at..charges.size { charges[later].takes_back == mistaken_from }
    invariant every i, it in charges {
      it.takes_back is not none or days[i] == it.moved or is_under_mistake(charges, i)
    }

    charge = charges[at]
    if charge.takes_back is some(number) and number > known_after {
      mistaken_from = min(mistaken_from, number)
      if at != last { fold(edit days, at, into: last) }
    } else if at + 1 < mistaken_from {
      past.rewind(entry_of(charge.number))
    } else if charge.is_taken_back {
      fold(edit days, at, into: last)
    } else {
      length = past.length()
      past.rewind(entry_of(charge.number))
      hidden = length - past.length() - charge.moved
      days[at] += hidden
      days[last] -= hidden
    }
  }

  days
}

// Two older mistakes that overlapped leave opposite amounts in their take-backs.
fn cancel_leftovers(edit days: List<Int>, charges: [Charge]) {
  require days.size == charges.size
  claim days.size == charges.size and days.sum() == (old days).sum()
  claim every i, it in charges { it.takes_back is not none or days[i] == (old days)[i] }

  var uncanceled = List<Int>()  // The positions of the take-backs that still have days.
  var standing = 0
  for at, charge in charges {
    invariant days.size == charges.size and days.sum() == (old days).sum()
    invariant every i, it in charges { it.takes_back is not none or days[i] == (old days)[i] }
    invariant every i in uncanceled { 0 <= i < at and charges[i].takes_back is not none }

    if standing == 0 { uncanceled.clear() }
    if charge.is_taken_back { standing += 1 }
    if charge.takes_back is none { continue }
    standing -= 1
    while uncanceled.last() is some(earlier) and are_opposed(days[earlier], days[at]) {
      invariant days.size == charges.size and days.sum() == (old days).sum()
      invariant every i, it in charges { it.takes_back is not none or days[i] == (old days)[i] }
      invariant every i in uncanceled { 0 <= i < at and charges[i].takes_back is not none }

      if days[earlier].abs() > days[at].abs() {
        fold(edit days, at, into: earlier)
      } else {
        fold(edit days, earlier, into: at)
        _ = uncanceled.pop()
      }
    }

    if days[at] != 0 { uncanceled.push(at) }
  }
}

fn fold(edit days: List<Int>, at: Int, into: Int) {
  days[into] += days[at]
  days[at] = 0
}

fn are_opposed(a: Int, b: Int) -> Bool { a < 0 < b or b < 0 < a }

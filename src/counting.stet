// How the forecast's summary counts the ledger's entries, so that it leaves out what was taken back
// and still adds up to the launch's distance from its promise.
import ./entry { Charge }

// The entries with the days that count, and balances to match.
pub fn without_take_backs(charges: [Charge]) -> List<Charge> {
  claim result.size == charges.size and every i, charge in result {
    charge == Charge { ..charges[i], moved: charge.moved, days_late: charge.days_late }
  }

  claim result.sum(charge => charge.moved) == charges.sum(charge => charge.moved)
  claim entry.has_true_balances(result)
  claim leaves_out_mistakes(charges, result.map(charge => charge.moved))

  days = counted_days(charges)
  var counted = List<Charge>(), days_late = 0
  for at, moved in days {
    invariant counted.size == at
      and days_late == counted.sum(it => it.moved)
      and days_late == days[..at].sum()

    days_late += moved
    counted.push(Charge { ..charges[at], moved, days_late })
  }

  counted
}

// A revision that was taken back counts for nothing, and any other change for just its own days. No
// take-back counts as lost while another counts as won back, so they have no more days than the sum
// needs.
spec fn leaves_out_mistakes(charges: [Charge], days: [Int]) -> Bool {
  days.size == charges.size
    and agree_in_sign(charges, days, days.size)
    and every i, charge in charges {
      if charge.takes_back is none {
        days[i] == if is_undone(charges, i + 1) { 0 } else { charge.moved }
      }
    }
}

spec fn is_undone(charges: [Charge], number: Int) -> Bool {
  any charge in charges { charge.takes_back == number }
}

// A revision's days are folded into its take-back's, which they usually cancel. Some may be left if
// other tasks changed in between.
fn counted_days(charges: [Charge]) -> List<Int> {
  claim result.sum() == charges.sum(charge => charge.moved)
  claim leaves_out_mistakes(charges, result)

  var days = charges.map(charge => charge.moved)
  for at, charge in charges {
    invariant days.size == charges.size and days.sum() == charges.sum(it => it.moved)
    invariant every i, it in charges {
      if it.takes_back is none {
        days[i] == if is_undone(charges[..at], i + 1) { 0 } else { it.moved }
      }
    }

    number = charge.takes_back else continue
    if number > at or charges[number - 1].takes_back is not none {
      panic("only an earlier revision is taken back")
    }

    fold(edit days, number - 1, into: at)
  }

  cancel_leftovers(edit days, charges)
  days
}

// Two mistakes that overlapped leave opposite amounts in their take-backs.
fn cancel_leftovers(edit days: List<Int>, charges: [Charge]) {
  require days.size == charges.size
  claim days.size == charges.size and days.sum() == (old days).sum()
  claim every i, it in charges { it.takes_back is not none or days[i] == (old days)[i] }
  claim agree_in_sign(charges, days, charges.size)

  var uncanceled = List<Int>()  // The positions of the take-backs that still have days.
  for at, charge in charges {
    invariant days.size == charges.size and days.sum() == (old days).sum()
    invariant every i, it in charges { it.takes_back is not none or days[i] == (old days)[i] }
    invariant lists_leftovers(uncanceled, charges, days, at) and agree_in_sign(charges, days, at)

    if charge.takes_back is none { continue }
    while uncanceled.last() is some(earlier) and are_opposed(days[earlier], days[at]) {
      invariant days.size == charges.size and days.sum() == (old days).sum()
      invariant every i, it in charges { it.takes_back is not none or days[i] == (old days)[i] }
      invariant lists_leftovers(uncanceled, charges, days, at) and agree_in_sign(charges, days, at)

      if days[earlier].abs() > days[at].abs() {
        fold(edit days, at, into: earlier)
      } else {
        fold(edit days, earlier, into: at)
        _ = uncanceled.pop()
      }
    }

    if days[at] != 0 { uncanceled.push(at) }
  }
}

// Of the take-backs before `end`, none counts as lost while another counts as won back.
spec fn agree_in_sign(charges: [Charge], days: [Int], end: Int) -> Bool {
  (every i in 0..end { charges[i].takes_back is none or days[i] >= 0 })
    or every i in 0..end { charges[i].takes_back is none or days[i] <= 0 }
}

spec fn lists_leftovers(positions: [Int], charges: [Charge], days: [Int], end: Int) -> Bool {
  (every i in positions {
    0 <= i < end and charges[i].takes_back is not none and days[i] != 0
  })
    and (every i in 0..end {
      charges[i].takes_back is none or days[i] == 0 or positions.has(i)
    })
    and every n in 0..positions.size {
      every m in 0..n { positions[m] < positions[n] }
    }
}

fn fold(edit days: List<Int>, at: Int, into: Int) {
  days[into] += days[at]
  days[at] = 0
}

fn are_opposed(a: Int, b: Int) -> Bool { a < 0 < b or b < 0 < a }

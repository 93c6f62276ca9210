// How the forecast's summary counts the ledger's entries, so that it leaves out what was taken back
// and still adds up to the launch's distance from its promise.
import ./entry { Charge }

// The entries with the days that count, and balances to match.
pub fn without_take_backs(charges: [Charge]) -> List<Charge> {
  var counted = List<Charge>(), days_late = 0
  for at, moved in counted_days(charges) {
    days_late += moved
    counted.push(Charge { ..charges[at], moved, days_late })
  }

  counted
}

// A revision's days are folded into its take-back's, which they usually cancel. Some may be left if
// other tasks changed in between. Two mistakes that overlapped leave opposite amounts, so those are
// folded together too.
fn counted_days(charges: [Charge]) -> List<Int> {
  var days = charges.map(charge => charge.moved)
  var uncanceled = List<Int>()  // The positions of the take-backs that still have days.
  for at, charge in charges {
    number = charge.takes_back else continue
    fold(edit days, number - 1, into: at)
    while uncanceled.last() is some(earlier) and are_opposed(days[earlier], days[at]) {
      if days[earlier].abs() > days[at].abs() {
        fold(edit days, at, into: earlier)
      } else {
        fold(edit days, earlier, into: at)
        _ = uncanceled.pop()
      }
    }

    if days[at] != 0 { uncanceled.push(at) }
  }

  days
}

fn fold(edit days: List<Int>, at: Int, into: Int) {
  days[into] += days[at]
  days[at] = 0
}

fn are_opposed(a: Int, b: Int) -> Bool { a < 0 < b or b < 0 < a }

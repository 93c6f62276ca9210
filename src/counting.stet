// How the forecast's summary counts the ledger's entries: as if no revision that was taken back had
// ever been made. That changes which entries have the days, but never their sum.
import ./access { Viewer }
import ./entry { Charge, Entry }
import ./leftovers
import ./mistake
import ./project { Project }
import ./recount
import ./state { State }

// The entries with the days that count, and balances to match. `charges` is the whole ledger's.
pub fn without_take_backs(db: State, viewer: Viewer, charges: [Charge]) -> List<Charge> {
  claim result.size == charges.size and every i, charge in result {
    charge == Charge { ..charges[i], moved: charge.moved, days_late: charge.days_late }
  }

  claim result.sum(charge => charge.moved) == charges.sum(charge => charge.moved)
  claim entry.has_true_balances(result)
  claim leaves_out_mistakes(charges, result.map(charge => charge.moved))

  days = counted_days(charges, viewer.project, number => viewer.entry(db, number))
  var counted = List<Charge>(), days_late = 0
  for at, moved in days {
    invariant counted.size == at
      and days_late == counted.sum(it => it.moved)
      and days_late == days[..at].sum()

    days_late += moved
    counted.push(Charge { ..charges[at], moved, days_late })
  }

  counted
}

// A revision that was taken back counts for nothing. Any other change counts for just its own days,
// unless it was made while such a mistake stood.
spec fn leaves_out_mistakes(charges: [Charge], days: [Int]) -> Bool {
  days.size == charges.size and every i, charge in charges {
    if charge.takes_back is none {
      if has_take_back(charges, i + 1) {
        days[i] == 0
      } else {
        days[i] == charge.moved or is_under_mistake(charges, i)
      }
    }
  }
}

spec fn has_take_back(charges: [Charge], number: Int) -> Bool {
  any charge in charges { charge.takes_back == number }
}

// It's a revision that was taken back, or comes between one and its take-back.
spec fn is_under_mistake(charges: [Charge], at: Int) -> Bool {
  any later in at + 1..charges.size {
    charges[later].takes_back is some(number) and number <= at + 1
  }
}

// Mistakes are recounted, as far back as the plan can be rewound. That's all the way, unless an
// older release saved part of the ledger.
fn counted_days(charges: [Charge], saved: Project, entry_of: fn(Int) -> Entry) -> List<Int> {
  claim result.sum() == charges.sum(charge => charge.moved)
  claim leaves_out_mistakes(charges, result)

  mistakes = mistake.all_in(charges)
  rewindable_from = charges.find_last_where(it => not it.can_be_rewound).map(at => at + 1) else 0
  within_reach = mistakes.filter(it => it.revision >= rewindable_from)
  too_old = mistakes.filter(it => it.revision < rewindable_from)

  var days = charges.map(charge => charge.moved)
  recount.leave_out(edit days, within_reach, saved, at => entry_of(charges[at].number))
  leftovers.leave_out(edit days, too_old)
  days
}

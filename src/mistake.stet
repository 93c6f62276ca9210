// A revision that was taken back. It stood from its own entry until its take-back's.
import ./entry { Charge }

// Both are positions in the whole ledger, which count from 0 where an entry's number counts from 1.
pub data Mistake { revision: Int, take_back: Int }

// They're in the order that they were taken back.
pub fn all_in(charges: [Charge]) -> List<Mistake> {
  claim every it in result { it.is_in(charges) }
  claim every at, charge in charges {
    if charge.takes_back is some(number) {
      any it in result { it.revision == number - 1 and it.take_back == at }
    }
  }

  var found = List<Mistake>()
  for at, charge in charges {
    number = charge.takes_back else continue
    revision = number - 1
    if revision >= at or charges[revision].takes_back is not none {
      panic("only an earlier revision is taken back")
    }

    found.push(Mistake { revision, take_back: at })
  }

  found
}

pub spec fn Mistake.is_in(self, charges: [Charge]) -> Bool {
  0 <= @revision < @take_back < charges.size
    and charges[@revision].takes_back is none
    and charges[@take_back].takes_back == @revision + 1
}

// They fit a ledger of this size, and none takes back a take-back.
pub spec fn fit(mistakes: [Mistake], size: Int) -> Bool {
  every it in mistakes {
    0 <= it.revision < it.take_back < size
      and every other in mistakes { other.take_back != it.revision }
  }
}

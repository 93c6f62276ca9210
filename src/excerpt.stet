// Cutting the ledger into parts that each fit a reply.
import ./access { Viewer }
import ./entry { Charge }
import ./line { Line }
import ./state { State }

pub type EntryNumber = Int where it >= 1

// The oldest line comes first. `moved` is the sum of these lines and any earlier ones.
pub data Excerpt {
  lines: List<Line>,
  has_earlier: Bool,
  moved: Int,
  effect: Int?,  // For one task's history, the days that the forecast's summary counts for it.

  // For one task's history, if the reader may take back its latest entry. The page compares this
  // with its clock, since a query that took the time would be run again every few seconds.
  take_back_until: Moment?,
}

// A ledger has no limit, so a reply ends once it has this much. That's thousands of ordinary lines.
pub const reply_bytes = 2_000_000

// About how much of a reply a line takes.
pub fn bytes_of(line: Line) -> Int {
  numbers_and_labels = 200
  numbers_and_labels
    + line.author.size
    + line.author_email.size
    + line.title.size
    + line.owner.size
    + line.change.describe().size
    + line.reason.size
}

// There was still room for its oldest line.
pub spec fn fits_a_reply(shown: [Line]) -> Bool {
  shown.is_empty() or shown.sum(bytes_of) - bytes_of(shown[0]) < reply_bytes
}

// The charges up to the entry of this number, or else all of them.
pub fn up_to(charges: [Charge], through: EntryNumber?) -> [Charge] {
  number = through else return charges
  charges[..min(number, charges.size)]
}

// Has lines for as many of these as fit, counting back from the latest.
pub fn Excerpt.new(db: State, viewer: Viewer, charges: [Charge]) -> Excerpt {
  found = latest_that_fit(db, viewer, charges)
  Excerpt {
    has_earlier: found.size < charges.size,
    lines: found,
    moved: charges.sum(charge => charge.moved),
    effect: none,
    take_back_until: none,
  }
}

fn latest_that_fit(db: State, viewer: Viewer, charges: [Charge]) -> List<Line> {
  claim fits_a_reply(result) and every line in result { line.has_true_author(db, viewer) }
  claim result.size <= charges.size and every i, line in result {
    line.shows(charges[charges.size - result.size + i], viewer.project)
  }

  // None is left out while there's room.
  claim result.size == charges.size or result.sum(bytes_of) >= reply_bytes

  var found = List<Line>(), bytes = 0
  while found.size < charges.size and bytes < reply_bytes {
    invariant found.size <= charges.size and bytes == found.sum(bytes_of)
    invariant found.is_empty() or bytes - bytes_of(found[found.size - 1]) < reply_bytes
    invariant every it in found { it.has_true_author(db, viewer) }
    invariant every i, it in found { it.shows(charges[charges.size - 1 - i], viewer.project) }

    line = Line(db, viewer, charges[charges.size - 1 - found.size])
    bytes += bytes_of(line)
    found.push(line)
  }

  found.reverse()
  found
}

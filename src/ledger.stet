// The query that reads the ledger.
import server/backend { User }
import ./access
import ./excerpt { EntryNumber, Excerpt, bytes_of, fits_a_reply, reply_bytes }
import ./forecast { Forecast }
import ./line { Line }
import ./state { State }
import ./task_history

// Gives the latest lines that fit, of one task or else of all. They can be asked to end at an
// earlier entry.
export query lines(
  user: User,
  db: State,
  id: Text,
  task_id: Int? = none,
  through: EntryNumber? = none,
) -> Excerpt {
  claim if succeeds { fits_a_reply(result.lines) }
  claim if succeeds and task_id is none { has_running_balance(result) }

  claim if succeeds and access.as_teammate(db, user, id) returns reader {
    every line in result.lines { line.has_true_author(db, reader) }
  }

  // So a ledger that fits is sent whole.
  claim if succeeds and result.has_earlier { result.lines.sum(bytes_of) >= reply_bytes }

  // The whole ledger ends where the forecast stands.
  claim if succeeds
      and db.is_valid()
      and task_id is none
      and through is none
      and forecast.get(user, db, id) returns shown {
    ends_at(result.lines, shown)
  }

  viewer = access.as_teammate(db, user, id)
  match task_id {
    none => Excerpt(db, viewer, excerpt.up_to(viewer.charges(db), through))
    some(own) => task_history.get(db, viewer, own, through)
  }
}

spec fn has_running_balance(shown: Excerpt) -> Bool {
  every i, line in shown.lines {
    if i > 0 {
      line.days_late == shown.lines[i - 1].days_late + line.moved
    } else {
      shown.has_earlier or line.days_late == line.moved
    }
  }
}

pub spec fn ends_at(history: [Line], shown: Forecast) -> Bool {
  last = history.last() else return shown.days_late == 0
  last.days_late == shown.days_late and (shown.launch is none or shown.launch == last.launch)
}

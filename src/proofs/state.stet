// The lemma that ties a walk of one project's entries to a sum over the whole table.
part of state

spec fn is_numbered(rows: [LedgerRow], id: Text) -> Bool {
  every i in 0..rows.size {
    every j in 0..i {
      if rows[i].0.0 == id and rows[j].0.0 == id { rows[j].0.1 < rows[i].0.1 }
    }
  }
}

proof fn own_keys_make_the_total(db: State, whole: [LedgerRow], own: [(Text, Int)], id: Text) {
  require is_numbered(whole, id) and every row in whole { db.moved_by(row.0) == days_moved(row.1) }
  require every i in 0..own.size {
    every j in 0..i { own[j].1 < own[i].1 }
  }

  require every key in own {
    key.0 == id and any row in whole { row.0 == key }
  }

  require every row in whole {
    if row.0.0 == id { own.has(row.0) }
  }

  claim own.sum(key => db.moved_by(key))
    == whole.sum(row => if row.0.0 == id { days_moved(row.1) } else { 0 })

  if whole.last() is some(last) {
    if last.0.0 == id {
      own_keys_make_the_total(db, whole[..whole.size - 1], own[..own.size - 1], id)
    } else {
      own_keys_make_the_total(db, whole[..whole.size - 1], own, id)
    }
  }
}

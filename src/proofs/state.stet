// The lemma that ties a walk of one project's entries to a sum over the whole table.
part of state

spec fn is_numbered(rows: [LedgerRow], id: Text) -> Bool {
  every i in 0..rows.size {
    every j in 0..i {
      if rows[i].0.0 == id and rows[j].0.0 == id { rows[j].0.1 < rows[i].0.1 }
    }
  }
}

proof fn own_rows_make_the_total(whole: [LedgerRow], own: [LedgerRow], id: Text) {
  require is_numbered(whole, id) and is_numbered(own, id)
  require every row in own {
    row.0.0 == id and any other in whole { identical(other, row) }
  }

  require every row in whole {
    if row.0.0 == id {
      any other in own { identical(other, row) }
    }
  }

  claim own.sum(row => days_moved(row.1))
    == whole.sum(row => if row.0.0 == id { days_moved(row.1) } else { 0 })

  if whole.last() is some(last) {
    if last.0.0 == id {
      own_rows_make_the_total(whole[..whole.size - 1], own[..own.size - 1], id)
    } else {
      own_rows_make_the_total(whole[..whole.size - 1], own, id)
    }
  }
}

// Each pair is a revision's days and then its take-back's. Returns what counts of each pair.
fn left_of(pairs: [(Int, Int)]) -> List<Int> {
  var charges = List<Charge>()
  for task_id, (charged, moved) in pairs {
    number = charges.size + 1
    revision = Charge { number, task_id, moved: charged, days_late: 0, takes_back: none }
    charges.extend([revision, Charge { ..revision, number: number + 1, moved, takes_back: number }])
  }

  counted = counted_days(charges).chunks(2).map(pair => (pair[0], pair[1]))
  expect counted.all(pair => pair.0 == 0)
  counted.map(pair => pair.1)
}

test "what's left of one take-back cancels the opposite from earlier ones, the latest first" {
  expect left_of([]).is_empty()
  expect left_of([(120, -120), (-6, 6), (0, 0)]) == [0, 0, 0]
  expect left_of([(120, -118), (4, 0)]) == [2, 4]
  expect left_of([(120, 0), (10, -128)]) == [2, 0]
  expect left_of([(-5, 0), (0, 8)]) == [0, 3]
  expect left_of([(2, 0), (3, 0), (9, -9), (0, -4)]) == [1, 0, 0, 0]
  expect left_of([(9, 0), (0, -9), (2, 0)]) == [0, 0, 2]
}

// This is only for older data. Earlier releases saved a relink or a drop without what it replaced,
// so the plan can't be rewound past one, and a mistake from before it can't be recounted. Such a
// mistake's days are set against its take-back's instead. They usually cancel, but some are left
// over if other tasks changed in between, and those count at the take-back.
import ./mistake { Mistake }

pub fn leave_out(edit days: List<Int>, mistakes: [Mistake]) {
  proved require mistake.fit(mistakes, days.size)
  claim days.size == (old days).size and days.sum() == (old days).sum()
  claim every it in mistakes { days[it.revision] == 0 }
  claim every at in 0..days.size {
    days[at] == (old days)[at] or any it in mistakes { at == it.revision or at == it.take_back }
  }

  for it in mistakes { move_days(edit days, it.revision, to: it.take_back) }
  cancel_opposites(edit days, mistakes)
}

// Two mistakes that overlapped leave opposite amounts in their take-backs.
fn cancel_opposites(edit days: List<Int>, mistakes: [Mistake]) {
  proved require mistake.fit(mistakes, days.size)
  claim days.size == (old days).size and days.sum() == (old days).sum()
  claim every at in 0..days.size { days[at] == (old days)[at] or is_take_back(at, mistakes) }

  revisions = mistakes.map(it => it.revision).sorted()
  var uncanceled = List<Int>()  // The positions of the take-backs that still have days.
  for i, Mistake { take_back, .. } in mistakes {
    invariant days.size == (old days).size and days.sum() == (old days).sum()
    invariant every at in 0..days.size { days[at] == (old days)[at] or is_take_back(at, mistakes) }
    invariant every at in uncanceled { is_take_back(at, mistakes) }

    while uncanceled.last() is some(earlier) and are_opposed(days[earlier], days[take_back]) {
      invariant days.size == (old days).size and days.sum() == (old days).sum()
      invariant every at in 0..days.size {
        days[at] == (old days)[at] or is_take_back(at, mistakes)
      }

      invariant every at in uncanceled { is_take_back(at, mistakes) }

      if days[earlier].abs() > days[take_back].abs() {
        move_days(edit days, take_back, to: earlier)
      } else {
        move_days(edit days, earlier, to: take_back)
        _ = uncanceled.pop()
      }
    }

    if days[take_back] != 0 { uncanceled.push(take_back) }

    // Once no mistake stands, the later ones can't overlap these.
    (made, taken_back) = (revisions.partition_point(it => it < take_back), i + 1)
    if made == taken_back { uncanceled.clear() }
  }
}

spec fn is_take_back(at: Int, mistakes: [Mistake]) -> Bool {
  any it in mistakes { it.take_back == at }
}

fn move_days(edit days: List<Int>, from: Int, to: Int) {
  days[to] += days[from]
  days[from] = 0
}

fn are_opposed(a: Int, b: Int) -> Bool { a < 0 < b or b < 0 < a }

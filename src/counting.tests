// Ledgers with an entry that can't be rewound, which only an older release could save.
import ../share/change { Change }
import ../share/plan { Task }
import ../share/teammate { Teammate }
import ./cast { build, design, docs, ship }

const legal = 8

fn atlas() -> Project {
  Project {
    name: "Atlas",
    calendar: cast.settings("Atlas").calendar,
    team: [Teammate { id: 0, name: "Ann", address: "ann@example.com", role: :manager }],
    tasks: [
      Task { id: design, title: "Design", owner: 0, days: 5 },
      Task { id: build, title: "Build", owner: 0, days: 10, prerequisites: [design] },
      Task { id: docs, title: "Docs", owner: 0, days: 7, prerequisites: [design] },
      Task { id: ship, title: "Ship", owner: 0, days: 3, prerequisites: [build, docs] },
      Task { id: legal, title: "Legal", owner: 0, days: 10 },
    ],
  }
}

type Step = revise(task_id: Int, days: Int) | take_back(number: Int) | old_relink

// Plays these on Atlas, and returns each entry that counts as its task's title and its days.
fn summary(steps: [Step]) -> List<Text> {
  var saved = atlas()
  author = copy saved.team[0]
  var entries = List<Entry>(), charges = List<Charge>()
  for step in steps {
    length = saved.length()
    (task_id, change) = apply(edit saved.tasks, entries, step)
    (title, moved) = (copy saved.tasks[task_id - design].title, saved.length() - length)
    written = Entry {
      at: Moment.epoch(),
      author,
      task_id,
      title,
      owner: "Ann",
      change,
      reason: "Rain",
      moved,
    }

    (takes_back, can_be_rewound) = (written.change.takes_back(), written.can_be_rewound())
    if takes_back is some(number) { charges[number - 1].is_taken_back = true }
    charges.push(Charge {
      number: charges.size + 1,
      task_id,
      moved,
      days_late: 0,
      takes_back,
      can_be_rewound,
    })

    entries.push(written)
  }

  var counted = List<Text>()
  for i, days in counted_days(charges, saved, number => copy entries[number - 1]) {
    if days != 0 { counted.push("{entries[i].title} {days}") }
  }

  counted
}

fn apply(edit tasks: List<Task>, entries: [Entry], step: Step) -> (Int, Change) {
  match step {
    :revise(task_id, days) =>
      (task_id, :revised(replace(edit tasks[task_id - design].days, days), days))
    :take_back(number) => {
      revision = entries[number - 1]
      :revised(from, to) = revision.change else panic("it's a revision")
      tasks[revision.task_id - design].days = from
      (revision.task_id, :took_back(number, to, from))
    }
    :old_relink => {
      tasks[legal - design].prerequisites = [design]
      (legal, :relinked(["Design"], []))
    }
  }
}

test "a mistake is recounted if it's after the last such entry, and otherwise keeps what's left" {
  (mistake, slip) = (Step.revise(build, 130), Step.revise(docs, 40))
  expect summary([]).is_empty()
  expect summary([:old_relink, mistake, slip, :take_back(2)]) == ["Docs 30"]
  expect summary([mistake, :old_relink, slip, :take_back(1)]) == ["Build 30"]
  expect summary([mistake, slip, :take_back(1), :old_relink]) == ["Build 30"]
  expect summary([mistake, :take_back(1), :old_relink]).is_empty()
}

test "what's left of older mistakes cancels if they overlapped, and only then" {
  slipping: List<Step> = [:revise(build, 130), :revise(docs, 12), :take_back(1)]
  overlapping: List<Step> = [:revise(legal, 100), :revise(ship, 1), :take_back(4), :take_back(5)]
  expect summary(copy slipping + copy overlapping + [:old_relink]) == ["Build 2"]
  expect summary(
    copy slipping + [:revise(build, 120), :revise(docs, 7), :take_back(4), :old_relink]
  ) == ["Build 2", "Build -2"]
}

test "a newer mistake makes no difference, even while an older one stands" (
  older: Length,
  newer: Length,
  slip: Length,
  is_newer_first: Bool,
) {
  before: List<Step> = [:revise(build, older), :old_relink]
  rest: List<Step> = if is_newer_first {
    [:take_back(3), :take_back(1)]
  } else {
    [:take_back(1), :take_back(3)]
  }

  expect summary(copy before + [:revise(legal, newer), :revise(docs, slip)] + rest)
    == summary(before + [:revise(docs, slip), :take_back(1)])
}

type Length = Int where 1 <= it <= 30

// Each pair is a revision's days and then its take-back's, and all the revisions come first.
// Returns what counts of each take-back.
fn left_of(pairs: [(Int, Int)]) -> List<Int> {
  var revisions = List<Charge>(), take_backs = List<Charge>()
  for task_id, (charged, moved) in pairs {
    number = task_id + 1
    revision = Charge {
      number,
      task_id,
      moved: charged,
      days_late: 0,
      takes_back: none,
      can_be_rewound: false,
    }

    revisions.push(Charge { ..revision, is_taken_back: true })
    take_backs.push(Charge { ..revision, number: number + pairs.size, moved, takes_back: number })
  }

  counted = counted_days(revisions + take_backs, atlas(), _ => panic("none is rewound"))
  expect counted[..pairs.size].all(days => days == 0)
  counted[pairs.size..]
}

test "what's left of one take-back cancels the opposite from earlier ones, the latest first" {
  expect left_of([]).is_empty()
  expect left_of([(120, -120), (-6, 6), (0, 0)]) == [0, 0, 0]
  expect left_of([(120, -118), (4, 0)]) == [2, 4]
  expect left_of([(120, 0), (10, -128)]) == [2, 0]
  expect left_of([(-5, 0), (0, 8)]) == [0, 3]
  expect left_of([(2, 0), (3, 0), (9, -9), (0, -4)]) == [1, 0, 0, 0]
  expect left_of([(9, 0), (0, -9), (2, 0)]) == [0, 0, 2]
}

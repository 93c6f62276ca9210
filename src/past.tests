import ../share/change { Change }
import ../share/teammate { Teammate }
import ./cast

test "a relink or a drop that's rewound is measured in the order that the plan then had" {
  author = Teammate { id: 0, name: "Ann", address: "ann@example.com", role: :manager }
  dig = Task { id: 1, title: "Dig", owner: 0, days: 4 }
  pour = Task { id: 2, title: "Pour", owner: 0, days: 3 }
  was = [copy dig, Task { ..pour, prerequisites: [dig.id] }]
  is_drop = each(false, true)
  change: Change = if is_drop { :dropped(4) } else { :relinked([], ["Dig"]) }
  now: List<Task> = if is_drop { [copy pour] } else { [copy pour, copy dig] }

  var past = Past { tasks: now, calendar: cast.settings("Atlas").calendar }
  expect past.length() == if is_drop { 3 } else { 4 }
  past.rewind(Entry {
    at: Moment.epoch(),
    author,
    task_id: if is_drop { dig.id } else { pour.id },
    title: "A task",
    owner: "Ann",
    change,
    reason: "Rain",
    moved: 0,
    replaced: rewinding.replaced_by(change, was, now),
  })

  expect past.length() == 7
}

// The tests that State's rules are made of. Each is given a project as it was before a change and
// as it is now, either of which is none if it didn't exist then.
part of state

// The rules have to see every project's rows. This is private, so that no query can use it.
fn opened<T: Copy + Owned>(stored: Private<T>?) -> T? {
  row = try stored
  row.read(private_rows.read_as(row.owner))
}

fn may_change(address: Str, was: Project?, now: Project?) -> Bool {
  earlier = was else return now?.teammate_at(address)?.role == :manager
  earlier.teammate_at(address)?.role == :manager
}

// The calendar is fixed along with the date, or the launch could move with no task to answer for
// it.
fn keeps_promise(was: Project?, now: Project?) -> Bool {
  earlier = was else return true
  if earlier.promise is none { return true }
  now is some(later) and later.promise == earlier.promise and later.calendar == earlier.calendar
}

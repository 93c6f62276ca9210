// Whether people can create their own accounts. If not, staff have to invite each of them.
// The claims on `account.join` and a rule in src/rules.stet hold this to false.
pub const anyone_may_join = false

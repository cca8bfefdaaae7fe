// Whether people can create their own accounts. Any account can take a set out of the count, so the
// chief has to invite each person.
pub const anyone_may_join = false

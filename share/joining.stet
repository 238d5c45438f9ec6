// Whether people can create their own accounts. Candidates and referees rely on that, and
// without it an admin would have to invite each of them.
pub const anyone_may_join = true

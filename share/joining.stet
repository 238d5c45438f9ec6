// Whether candidates and referees can create their own accounts. Without that, an admin would have
// to invite each of them.
pub const may_join_when_asked = true

// The code of the refusal that anyone else gets.
pub const not_asked: Literal = "not_asked"

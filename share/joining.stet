// The code of the refusal for an address that tries to join, though nobody has asked it for anything.
pub const not_asked: Literal = "not_asked"

// The code of the refusal for someone who tries to join, though nobody has asked their address.
pub const not_asked: Literal = "not_asked"

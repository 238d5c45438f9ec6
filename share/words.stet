// The kinds of text that people type. A form shows the message that follows each `where`.
import email { Email }

pub type Name = Text where is_one_line(it), "Enter a name of up to 100 characters."
pub type Employer = Text where is_one_line(it), "Enter an employer of up to 100 characters."
pub type JobTitle = Text where is_one_line(it), "Enter a job title of up to 100 characters."
pub type Comment = Text where it.char_count() <= 4_000, "Keep it to 4,000 characters."

// Someone who may not have an account yet.
pub data Contact { name: Name, email: Email }

// The report says this of a position on hold, and the server refuses with it.
pub fn hold_message(candidate: Str, employer: Str) -> Text {
  "{candidate} has asked you not to contact anyone at {employer} yet."
}

// Names and titles go in the subjects of emails, where a line break has no place.
fn is_one_line(text: Str) -> Bool {
  not text.is_blank() and text.char_count() <= 100 and text.bytes.all(byte => byte >= ' ')
}

// The kinds of text that people type. A form shows the message that follows each `where`.
import email { Email }

pub type Name = Text where is_one_line(it), "Enter a name of up to 100 characters."
pub type Employer = Text where is_one_line(it), "Enter an employer of up to 100 characters."
pub type JobTitle = Text where is_one_line(it), "Enter a job title of up to 100 characters."
pub type Comment = Text where it.char_count() <= 4_000, "Keep it to 4,000 characters."

// Names and titles go in the subjects of emails, where a line break has no place.
fn is_one_line(text: Str) -> Bool {
  not text.is_blank() and text.char_count() <= 100 and text.bytes.all(byte => byte >= ' ')
}

// Someone who may not have an account yet.
pub data Contact { name: Name, email: Email }

// ## Showing them
// In every row, result and view's parameter, a name, an employer or a title is as it was typed. So
// isolate it where you put it into words, and if you keep that in a local, call it `shown_…` and
// pass it to no other view. An aria-label is only spoken, so it needs no isolating, and has those
// silent marks only where it reuses text that's shown.

// A name, an employer or a title as it's shown, where it can't turn the words or dates around it.
// One that could is put between U+2068 and U+2069, which give it the direction of its own first
// letter. Unlike <bdi>, those work in a refusal, a tooltip and an email too.
pub fn isolated(typed: Str) -> Text {
  if not typed.chars.any(affects_direction) { return typed }

  // Its own isolates, or a paragraph's end, could close this one early or leave it open.
  var inside = ""
  for char in typed.chars {
    match char {
      '\u{2066}'..='\u{2069}' => {}
      '\u{85}' | '\u{2029}' => inside.push(' ')
      else => inside.push_char(char)
    }
  }

  "\u{2068}{inside}\u{2069}"
}

// Unicode's blocks for right-to-left scripts, and the invisible characters that set a direction.
fn affects_direction(char: Char) -> Bool {
  char is '\u{590}'..='\u{8FF}' | '\u{FB1D}'..='\u{FDFF}' | '\u{FE70}'..='\u{FEFE}'
    or char is '\u{10800}'..='\u{10FFF}' | '\u{1E800}'..='\u{1EFFF}'
    or char is '\u{200F}' | '\u{202A}'..='\u{202E}' | '\u{2066}'..='\u{2069}'
}

pub fn position_label(title: Str, employer: Str) -> Text {
  "{isolated(title)} at {isolated(employer)}"
}

// The same for an aria-label. Never show this one.
pub fn spoken_position_label(title: Str, employer: Str) -> Text { "{title} at {employer}" }

// The report says this of a position on hold, and the server refuses with it.
pub fn hold_message(candidate: Str, employer: Str) -> Text {
  "{isolated(candidate)} has asked you not to contact anyone at {isolated(employer)} yet."
}

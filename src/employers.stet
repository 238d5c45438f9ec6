// Which names a hold takes to be the same employer.
import unicode

const dot_above = '\u{307}'

// Two names are the same employer if they have the same key. It's never saved or shown.
pub fn key(name: Str) -> Text {
  // These go first, since one could come between a letter and its accent, or between two spaces.
  var visible = ""
  for char in name.chars {
    if not is_invisible(char) { visible.push_char(char) }
  }

  // In this form an accent follows its letter, so İ is an i and a dot.
  folded = unicode.nfd(unicode.name_key(visible))
  var plain = "", is_on_i = false
  for char in folded.chars {
    if unicode.mark_category(char) is none { is_on_i = char is 'i' | 'ı' }
    match char {
      'ı' => plain.push('i')
      '’' | '‘' | 'ʼ' => plain.push('\'')
      _ if is_on_i and char == dot_above => {}
      else => plain.push_char(char)
    }
  }

  unicode.words(plain).join(" ")
}

// Unicode's own list leaves out the control characters, and the three that mark an annotation.
fn is_invisible(char: Char) -> Bool {
  unicode.is_default_ignorable(char)
    or (unicode.category(char) is :control and not char.is_space())
    or char is '\u{FFF9}'..='\u{FFFB}'
}

import unicode

test "a name is one line that isn't blank" {
  expect is_one_line("Zoë O'Neill")
  expect not is_one_line(each("", "  ", "Ann\nBcc: mal@example.com"))
}

// ## Direction

// What can turn the text around it: Hebrew and Arabic letters, an Arabic digit, the two marks, and
// the embeddings and overrides.
const turning = "בع٣\u{200F}\u{61C}\u{202A}\u{202B}\u{202D}\u{202E}"

// A plain model of Unicode's bidirectional algorithm, for text in which only the app's own words
// and dates are in ASCII. They're drawn in order if none of them is inside an isolate, and nothing
// that turns text is outside one. An isolate ends at U+2069, and all of them with the paragraph.
pub fn keeps_its_order(text: Str) -> Bool {
  var depth = 0
  for char in text.chars {
    match char {
      '\u{2066}'..='\u{2068}' => depth += 1
      '\u{2069}' => depth = max(depth - 1, 0)
      '\n' | '\u{85}' | '\u{2029}' => depth = 0
      '!'..='~' if depth > 0 => return false
      _ if depth == 0 and turning.contains("{char}") => return false
      else => {}
    }
  }

  depth == 0
}

test "nothing that's typed reaches the words around it" (picks: [List<u8>; 2]) {
  pieces = "{turning}Ж \u{202C}\u{2066}\u{2067}\u{2068}\u{2069}\u{85}\u{2029}".chars.list()
  [candidate, employer] =
    picks.map(it => it.map(pick => "{pieces[Int(pick) % pieces.size]}").join("")) else never
  message = hold_message(candidate, employer)
  expect (message, keeps_its_order(message)) == (message, true)
}

test "a name is shown as it's spelled, and a Hebrew or Arabic one in its own direction" {
  plain = each("Cedar", "McDonald’s", "YAPI KREDİ", "Ce\u{200B}dar", "Газпром", "任天堂")
  expect isolated(plain) == plain
  turned = each("בנק לאומי", "بنك مصر (2000)", "Cedar\u{202E}")
  expect isolated(turned) == "\u{2068}{turned}\u{2069}"
}

// This tries the first and last character of each of their ranges.
test "every right-to-left script is isolated" {
  for script in [
    "Hebrew", "Arabic", "Syriac", "Thaana", "Nko", "Samaritan", "Mandaic", "Adlam",
    "Hanifi_Rohingya", "Yezidi",
  ] {
    for code in unicode.property_ranges(script) else panic("no such script") {
      expect affects_direction(Char.of(code) else never)
    }
  }
}

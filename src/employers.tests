// src/holds.tests has whole names. No cased or accented letter lies beyond these two planes.
test "no character's case, or the form of its accents, makes another employer" {
  set_time_limit(5m)
  for code in 0x20..0x20000 {
    char = Char.of(code) else continue
    name = "a{char}z"
    expected = key(name)
    for other in [
      unicode.upper(name),
      unicode.lower(name),
      unicode.nfd(name),
      unicode.name_key(name),
    ] {
      if other != name { expect (name, key(other)) == (name, expected) }
    }
  }
}

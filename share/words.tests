// "Ann" has the address ann@example.com, here and in every scene.
pub fn contact(name: Name) -> Contact {
  Contact { name, email: Email.read("{name}@example.com") else panic("not an address") }
}

test "a name is one line that isn't blank" {
  expect is_one_line("Zoë O'Neill")
  expect not is_one_line(each("", "  ", "Ann\nBcc: mal@example.com"))
}

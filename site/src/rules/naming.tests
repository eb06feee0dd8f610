expect name_from(each("", "   ", "\t\u{a0}")) is none
expect name_from("  a  b ") == "a  b"

test "the field keeps thirty characters, however many bytes each one takes" {
  one = each("a", "月", "🎵", "e\u{301}", "🇫🇷", "👩‍👩‍👧")
  expect kept_in_field("", one.repeat(each(30, 31, 500))) == one.repeat(30)
}

test "a full field takes no more in its middle, but its text can be replaced" {
  full = "Supercalifragilisticexpialidoc"
  at = each(0..=30)
  expect kept_in_field(full, "{full.first_bytes(at)}i{full.last_bytes(30 - at)}") == full
  expect kept_in_field(full, "c".repeat(40)) == "c".repeat(30)
}

test "whatever the field keeps is a name, unless it's blank" (before: Name, typed: Text) {
  kept = kept_in_field(before, typed.repeat(each(1, 31)))
  expect (name_from(kept) else "") == unicode.trim(kept)
}

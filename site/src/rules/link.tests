const small_id = "gift-0g2i5e-c_c__________"
const small_address = "gift-0g2i5e-cocoooooooooo"

expect address_from_id(small_id, none) == small_address

// Links that have been sent must go on opening, so these spellings can never change.
test "a name is in its link as it was typed, but for what a chat program might break" {
  (name, spelled) = each(
    ("Moonlight", "named-Moonlight"),
    ("Opus-7-", "named2d2d-Opus-7-"),
    ("Clair de Lune", "named2020-Clair-de-Lune"),
    ("Für_Elise!", "namedc3bc5f21-F--r-Elise-"),
    ("月", "namede69c88----"),
  )
  expect address_from_id(small_id, Name.of(name)) == "{spelled}-{small_address}"
  expect gift_from_named_address("{spelled}-{small_address}")?.title == name
}

fn expect_only_the_whole_link_opens(name: Name) {
  gift = gift_from_unnamed_address(small_id) else panic("the small box should make a puzzle")
  address = address_from_id(gift.id, name)
  expect gift_from_named_address(address) == Puzzle { ..gift, title: name }
  expect address.bytes.all(byte => byte is 'a'..='z' | 'A'..='Z' | '0'..='9' | '-')
  for size in 0..address.size {
    cut = address.first_bytes(size)
    expect gift_from_named_address(cut) is none and gift_from_unnamed_address(cut) is none
    expect puzzle_at(cut) is none and cut != workshop.id
  }
}

test "any name reads back from its link, which opens nothing if it's cut short" (name: Name) {
  expect_only_the_whole_link_opens(name)
}

test "so does a name that looks like an address, or has the most characters" {
  name: Text = each(
    "echo",
    "workshop",
    "gift-0a-ccooooooooooo",
    "x-gift-0a-ccooooooooooo",
    "0a-cc___________",
    "named20-a",
    "100%25 #1?",
    "-".repeat(30),
    "👩‍👩‍👧".repeat(30),
  )
  expect_only_the_whole_link_opens(Name.of(name) else panic("that should be a name"))
}

test "a named address that the workshop couldn't have written is refused" {
  start: Text = each(
    "named-",
    "named20--a",
    "named20-a-",
    "named-a-b",
    "named2020-a-b",
    "named2-a-b",
    "named41-a-b",
    "namedff-a-b",
    "named-a_b",
    "named-é",
    "named-{"a".repeat(31)}",
  )
  expect gift_from_named_address("{start}-{small_address}") is none
}

expect gift_from_named_address("named-Moonlight-{small_id}") is none
expect gift_from_named_address("named-Moonlight-echo") is none

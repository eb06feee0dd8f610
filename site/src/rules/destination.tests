import ./progress { first_visit, read_progress }

const small = "gift-0g2i5e-cocoooooooooo"
const named = "named-Moonlight-gift-5e0g2i-cocoooooooooo"

// Each row has an address, the title that it opens, and what the address bar shows.
const rows: List<(Text, Text?, Text)> = [
  ("workshop", none, "workshop"),
  ("crab", "The Crab", "crab"),
  ("journeyman-07", "Journeyman 7", "journeyman-07"),
  (small, "A Friend's Duet", small),
  ("gift-5e0g2i-c_coooooooooo", "A Friend's Duet", small),
  (named, "Moonlight", named),
  ("named0a-Moon-light-{small}", "Moon\nlight", "named0a-Moon-light-{small}"),
  ("", "Brother John", "brother-john"),
]

test "each kind of address leads to its duet, as does what the address bar then shows" {
  (address, title, shown) = rows[each(0..rows.size)]
  found = destination_of(address, first_visit)
  expect found.puzzle?.title == title and found.shown_address == shown and not found.is_link_broken
  expect destination_of(shown, first_visit) == found
}

test "any other address is a broken link, and leads to the first duet that isn't passed" {
  progress = read_progress(`{"fewest_holes":{"brother-john":7}}`) else panic("that's a good save")
  address = each("Echo", "w_rksh_p", "gift-0g2i5e-coc", "named-Moonlight-workshop")
  expect destination_of(address, progress)
    == Destination { puzzle: puzzle_at("echo"), shown_address: "echo", is_link_broken: true }
}

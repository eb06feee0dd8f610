import test_tabs { css, open_tab, wait }
import ./helpers {
  Silence, build_small_box, copy_address, heading, labels, peg, place, punch, saved_text, shown_box,
  small_box, status, store_draft, store_text, survives_chat,
}
import ./state/speaker { Speaker }

with test_tabs, Speaker = Silence {}

test "a duet that's made in the workshop reaches a friend as a puzzle that they can solve" {
  set_time_limit(120s)
  maker = open_tab("/#workshop")
  expect status(maker) == "20 notes from 5 holes."
  maker.click("Start over")
  punch(maker, "G5 .. B5")
  for number in [1, 3] { place(maker, "comb", number) }
  place(maker, "twist", 2)
  maker.click("Copy as a puzzle")
  link = maker.copied() else ""
  expect link.starts_with("http") and link.ends_with("/#gift-0i2k-ctcoooooooooo")

  friend = open_tab("/#gift-0i2k-ctc" + each("oooooooooo", "__________"), browser: "friend")
  expect friend.texts(css(".tally")) == ["0 of 2 holes"]
  expect labels(friend, ".well") == ["comb, 2 left", "half twist, 1 left", "reversal, 0 left"]
  expect labels(friend, ".wanted").sorted() == [
    "Wanted: A4 on beat 3",
    "Wanted: B5 on beat 3",
    "Wanted: F4 on beat 5",
    "Wanted: G5 on beat 1",
  ]
  for number in [1, 3, 2] { friend.click(peg(number)) }
  punch(friend, "G5 .. B5")
  friend.click("Crank the box")
  wait(8s)
  expect status(friend).starts_with("The box passes! 4 notes from 2 holes.")
  expect friend.is_visible("Make your own")
}

test "the workshop says why a box can't be sent" {
  tab = open_tab("/#workshop")
  tab.click("Start over")
  punch(tab, "G5")
  tab.click(peg(1))
  expect status(tab) == "1 note from 1 hole. A puzzle takes at least one hole and two combs."
  tab.click(peg(9))
  expect tab.is_visible("Copy as a puzzle")

  punch(tab, "E5")
  punch(tab, "C5")
  expect status(tab) == "6 notes from 3 holes. A duet can't double a note, or play three at once."
  expect not tab.is_visible("Copy as a puzzle")
  tab.click("Trace a wrong note")
  expect status(tab).starts_with("E5 on beat 1 is a third voice.")
}

test "a link that has been cut short says so, and opens a duet that works" {
  tab = open_tab("/#gift-0i2k-ctc")
  expect tab.has_text(css(".toast"), "That link doesn't lead to a duet")
  expect heading(tab) == "Brother John"
}

test "a copied link has nothing that a chat program would drop, and opens the maker's duet" {
  maker = open_tab("/#workshop")
  build_small_box(maker)
  address = copy_address(maker)
  expect survives_chat(address)

  friend = open_tab("/#{address}", browser: "friend")
  expect heading(friend) == "A Friend's Duet" and friend.count(css(".toast")) == 0
  expect friend.texts(css(".tally")) == ["0 of 3 holes"]
  expect labels(friend, ".well") == ["comb, 2 left", "half twist, 0 left", "reversal, 0 left"]
  expect labels(friend, ".wanted").sorted() == [
    "Wanted: C5 on beat 6",
    "Wanted: C5 on beat 8",
    "Wanted: E5 on beat 1",
    "Wanted: E5 on beat 3",
    "Wanted: G5 on beat 3",
    "Wanted: G5 on beat 5",
  ]
}

test "both spellings of a link are one puzzle, with the draft and record that were saved before" {
  maker = open_tab("/#workshop", browser: "maker")
  build_small_box(maker)
  (with_underscores, copied) = ("gift-0g2i5e-c_c__________", copy_address(maker))
  saved = `
    {"drafts":{"gift-0g2i5e-c_c__________":"0g2i5e-c_c__________"},
    "fewest_holes":{"gift-0g2i5e-c_c__________":3,"echo":7}}
    `
  store_text(open_tab("/"), saved)

  tabs = [open_tab("/#{with_underscores}"), open_tab("/#{copied}")]
  for tab in tabs {
    expect heading(tab) == "A Friend's Duet" and tab.count(css(".toast")) == 0
    expect shown_box(tab) == small_box and tab.address().ends_with("#{copied}")
  }

  tabs[each(0, 1)].click("C5 at step 6")
  for tab in tabs {
    expect shown_box(tab) == "G5 at step 3, E5 at step 1, Peg 1: comb, Peg 3: comb"
    expect tab.is_visible("2. Echo, starred")
    expect saved_text(tab).contains(`"fewest_holes":{"gift-0g2i5e-c_c__________":3,"echo":7}`)
  }
}

test "going from one spelling of a link to the other keeps Undo, and a cleared box" {
  spellings = ["/#gift-0i-c________c___", "/#gift-0i-coooooooocooo"]
  first = each(0, 1)
  tab = open_tab(spellings[first])
  punch(tab, "G5")
  tab.visit(spellings[1 - first])
  expect tab.is_enabled("Undo") and tab.count(css(".toast")) == 0
  tab.click("Start over")
  open_tab(spellings[first]).click("Undo")
  expect shown_box(tab) == "G5 at step 1"
}

test "both spellings of the sample's link open its duet, and neither does if it's cut anywhere" {
  set_time_limit(120s)
  maker = open_tab("/#workshop")
  address: Text = if each(false, true) {
    copy_address(maker)
  } else {
    "gift-1e2d4b5c7e-c_t_c__r_c_tc"
  }

  size = each(1..=address.size)
  friend = open_tab("/#{address.first_bytes(size)}", browser: "friend")
  if size == address.size {
    expect friend.count(css(".wanted")) == 20 and friend.count(css(".toast")) == 0
    expect labels(friend, ".wanted") == labels(maker, ".wanted")
  } else {
    expect friend.has_text(css(".toast"), "That link doesn't lead to a duet")
    expect heading(friend) == "Brother John"
  }
}

test "the longest link opens its duet, with all twelve holes" {
  maker = open_tab("/#workshop")
  store_draft(maker, "workshop", "7k0a6j1b5i2c4h3d3g4e2f5a-ctttrrr____c_")
  friend = open_tab("/#{copy_address(maker)}", browser: "friend")
  expect friend.texts(css(".tally")) == ["0 of 12 holes"] and friend.count(css(".wanted")) == 24
  expect labels(friend, ".well") == ["comb, 2 left", "half twist, 3 left", "reversal, 3 left"]
  expect labels(friend, ".wanted") == labels(maker, ".wanted")
}

test "a link may mix both spellings of an empty peg, and the address bar then tidies it" {
  tab = open_tab("/#gift-5e0g2i-c_coooooooooo")
  expect heading(tab) == "A Friend's Duet" and tab.count(css(".toast")) == 0
  expect tab.address() == "/#gift-0g2i5e-cocoooooooooo"
  tab.click("Hint")
  expect tab.texts(css(".hint")) == ["The maker put combs on pegs 1 and 3."]
}

test "a link that no release could have written gets the notice, and leads to the first duet" {
  address = each(
    "named-Moonlight-gift-5e0g2i-c_coooooooooo",
    "gift-0g0g2i5e-cocoooooooooo",
    "gift-0g2i5e-cocooooooooooo",
    "gift-0G2I5E-COCOOOOOOOOOO",
    "named-Moonlight-workshop",
  )
  tab = open_tab("/#{address}")
  expect tab.has_text(css(".toast"), "That link doesn't lead to a duet")
  expect heading(tab) == "Brother John" and tab.address() == "/#brother-john"
}

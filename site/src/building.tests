import test_tabs { css, open_tab }
import ./helpers { Silence, labels, peg, place }
import ./state/speaker { Speaker }

with test_tabs, Speaker = Silence {}

test "a comb goes from the tray to a peg, plays from that beat, and goes back at a second click" {
  tab = open_tab("/#echo")
  tab.click("G5 at step 1")
  tab.click(peg(4))
  expect labels(tab, ".played")[1]
    == "Played: G5 on beat 4, from the hole G5 at step 1 and the comb on peg 4"
  expect tab.is_disabled("comb, 0 left")

  tab.click(peg(4))
  expect tab.count(css(".played")) == 1 and tab.is_enabled("comb, 1 left")
}

test "each comb says how it reads, and the paper is drawn to match" {
  tab = open_tab("/#across-the-table")
  place(tab, "comb", 1)
  place(tab, "reversal", 3)
  place(tab, "twist", 4)
  place(tab, "comb", 6)
  expect labels(tab, ".peg") == [
    "Peg 1: comb, reading forward",
    "Peg 2: empty",
    "Peg 3: reversal",
    "Peg 4: half twist",
    "Peg 5: empty",
    "Peg 6: comb, reading backward and upside down",
    "Peg 7: empty",
  ]

  // Only the arrows before the reversal still point forward, and the high edge ends at the bottom.
  expect tab.count(css(".arrow:not(.backward)")) == 2
  expect (tab.attribute(css("polygon.face"), "points") else "").starts_with("0,0 ")
  expect (tab.attribute(css("polygon.back"), "points") else "").starts_with("25,50 ")
  edge = tab.attribute(css(".high-edge"), "points") else ""
  expect edge.starts_with("0,0 ") and edge.contains(" 25,50 ") and edge.ends_with(" 100,100")
}

test "a second half twist restores the pitch" {
  tab = open_tab("/#second-thoughts")
  tab.click("G5 at step 1")
  place(tab, "comb", 6)
  expect labels(tab, ".played")[1].starts_with("Wrong: A4 on beat 6")
  place(tab, "twist", 4)
  expect labels(tab, ".played")[1].starts_with("Played: G5 on beat 6")
}

test "a wrong note lights up with the hole and the comb that made it, and no others" {
  tab = open_tab("/#echo")
  tab.click(peg(3))
  tab.click("G5 at step 1")
  tab.click("C5 at step 5")
  expect labels(tab, ".played.wrong")
    == ["Wrong: G5 on beat 3, from the hole G5 at step 1 and the comb on peg 3"]
  expect tab.name_of(css(".spot.wrong")) == "G5 at step 1"
  expect tab.name_of(css(".peg.wrong")) == "Peg 3: comb, reading forward"
}

test "a bolted part stays, and an empty tray places nothing" {
  tab = open_tab("/")
  tab.click(peg(1))
  expect tab.is_visible("That comb is bolted down.")
  tab.click(peg(2))
  expect tab.is_visible("The tray is empty.")
  expect tab.count(css(".comb")) == 2
}

test "when one kind of part runs out, the next is picked" {
  tab = open_tab("/#still-water")
  tab.click(peg(5))
  expect tab.name_of(css(".well[aria-pressed=true]")) == "half twist, 1 left"
  tab.click(peg(3))
  expect tab.name_of(peg(5)) == "Peg 5: comb, reading upside down"
}

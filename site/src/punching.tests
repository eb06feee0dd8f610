import test_tabs { css, open_tab, role }
import ./helpers { Silence, labels, punch }
import ./state/speaker { Speaker }

with test_tabs, Speaker = Silence {}

test "the page opens on the first duet, with every note still wanted" {
  tab = open_tab("/")
  expect tab.count(css(".wanted.missing")) == 14 and tab.count(css(".played")) == 0
  expect tab.texts(css(".tally")) == ["0 of 7 holes"]
  expect tab.is_visible("Click the paper to punch a hole")
}

test "a hole plays once at each comb, and a second click patches it" {
  tab = open_tab("/")
  tab.click("D5 at step 2")
  expect labels(tab, ".played") == [
    "Played: D5 on beat 2, from the hole D5 at step 2 and the comb on peg 1",
    "Played: D5 on beat 6, from the hole D5 at step 2 and the comb on peg 5",
  ]
  expect tab.count(css(".wanted.missing")) == 12
  expect tab.texts(css(".tally")) == ["1 of 7 holes"]

  tab.click("D5 at step 2")
  expect tab.count(css(".played")) == 0
}

test "a note is drawn on its beat and its line" {
  tab = open_tab("/")
  tab.click("G5 at step 7")

  // Beat 11 of 13 is centered 10.5/13 of the way across, and the third line of 11 is 2.5/11 down.
  expect tab.attribute(css(".played.comb-1"), "style")
    == "left: 80.77%; top: 22.73%; margin-left: 0px;"
  expect tab.attribute(role(:img, "Wanted: G5 on beat 11"), "style") == "left: 80.77%; top: 22.73%;"
}

test "a hole past the limit is refused, with the reason" {
  tab = open_tab("/")
  punch(tab, "C5 D5 E5 C5 E5 F5 G5 A5")
  expect tab.has_text(css(".toast"), "You're out of holes.")
  expect tab.attribute("A5 at step 8", "aria-pressed") == "false"
  expect tab.texts(css(".tally")) == ["7 of 7 holes"]
}

test "a thread joins each voice's notes, across a short rest but not a long one" {
  tab = open_tab("/#waterfall")
  expect tab.count(css(".thread:not(.second)")) == 8 and tab.count(css(".thread.second")) == 4

  // The second voice sets out from A5 on beat 4 of 16, to F5 on beat 5.
  thread = css(":nth-child(1 of .thread.second)")
  expect ["x1", "y1", "x2", "y2"].map(name => tab.attribute(thread, name) else "")
    == ["21.88%", "13.64%", "28.13%", "31.82%"]
}

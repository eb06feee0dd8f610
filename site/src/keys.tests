import test_tabs { css, open_tab, role, wait }
import ./helpers { Silence, heard, peg, punch, status }
import ./state/speaker { Speaker }

with test_tabs, Speaker = Silence {}

test "the arrows move over the strip and stop at its edges, and Space punches" {
  tab = open_tab("/")
  tab.focus("D5 at step 1")
  for key in ["left", "down", "space", "right", "up", "space"] { tab.press(key) }
  expect status(tab) == "4 of 14 notes played."
  for _ in 0..9 { tab.press("up") }
  expect tab.is_focused("B5 at step 2")
  expect tab.name_of(css(`.spot[tabindex="0"]`)) == "B5 at step 2"
}

test "a part can be placed and lifted from the keyboard" {
  tab = open_tab("/#echo")
  tab.press_in(peg(4), "enter")
  expect tab.name_of(peg(4)) == "Peg 4: comb, reading forward"
  tab.press("enter")
  expect tab.name_of(peg(4)) == "Peg 4: empty"
}

test "the shortcuts step, crank, trace and undo" {
  tab = open_tab("/")
  punch(tab, "C5 B5")
  tab.press("b")
  expect heard(after: 2) == "C5"
  tab.press("t")
  expect status(tab).starts_with("B5 on beat 2 isn't in the duet.")
  tab.press("ctrl+z")
  tab.press("c")
  wait(6s)
  expect heard(after: 3) == "C5 C5" and status(tab) == "Not yet. 2 of 14 notes played."
  tab.press("ctrl+shift+z")
  expect tab.texts(css(".tally")) == ["2 of 7 holes"]
}

test "the help opens and closes" {
  tab = open_tab("/")
  tab.click("How it works")
  expect tab.has_text(role(:dialog), "Crank one beat")
  tab.press("escape")
  expect tab.count(role(:dialog)) == 0
}

test "the playhead stands on the beat that has just sounded" {
  tab = open_tab("/")
  expect tab.count(css(".playhead")) == 0
  tab.press("b")
  expect tab.attribute(css(".playhead"), "style") == "left: 3.85%;"
}

// Start over, and bringing back the box that it cleared.
import test_tabs { open_tab }
import ./helpers { Silence, build_small_box, place, punch, shown_box, small_box }
import ./state/speaker { Speaker }

with test_tabs, Speaker = Silence {}

test "a cleared box comes back after a visit and a reload, and Redo clears it like Start over" {
  tab = open_tab("/#workshop")
  build_small_box(tab)
  tab.click("Start over")
  tab.click("2. Echo")
  tab.reload()
  tab.click("Workshop")
  expect shown_box(tab) == "" and tab.is_enabled("Undo")
  tab.click("Undo")
  expect shown_box(tab) == small_box
  tab.click("Redo")
  expect shown_box(tab) == ""
  tab.reload()
  tab.click("Undo")
  expect shown_box(tab) == small_box
  tab.reload()
  expect shown_box(tab) == small_box and tab.is_disabled("Undo")
}

test "each duet remembers its own cleared box" {
  tab = open_tab("/#echo")
  punch(tab, "G5")
  place(tab, "comb", 4)
  tab.click("Start over")
  tab.click("Workshop")
  build_small_box(tab)
  tab.click("Start over")
  tab.reload()
  tab.click("Undo")
  expect shown_box(tab) == small_box
  tab.click("2. Echo")
  expect shown_box(tab) == "Peg 1: bolted comb"
  tab.click("Undo")
  expect shown_box(tab) == "G5 at step 1, Peg 1: bolted comb, Peg 4: comb"
}

test "once a cleared box is changed, Undo lasts only until a reload" {
  tab = open_tab("/#workshop")
  build_small_box(tab)
  tab.click("Start over")
  tab.click("F4 at step 8")
  if each(false, true) {
    tab.reload()
    expect shown_box(tab) == "F4 at step 8" and tab.is_disabled("Undo")
  } else {
    for _ in 0..2 { tab.click("Undo") }
    expect shown_box(tab) == small_box
  }
}

test "either tab can undo Start over, until one of them changes the box" {
  first = open_tab("/#workshop")
  build_small_box(first)
  second = open_tab("/#workshop")
  first.click("Start over")
  for tab in [first, second] { expect shown_box(tab) == "" and tab.is_enabled("Undo") }
  second.click("F4 at step 8")
  expect shown_box(first) == "F4 at step 8" and first.is_disabled("Undo")
}

import test_tabs { BrowserTab, css, open_tab }
import ./helpers { Silence, labels, open_touch_tab, peg, punch, status, store_draft, store_text }
import ./state/speaker { Speaker }

with test_tabs, Speaker = Silence {}

// The path, with a letter for each peg.
fn path(tab: BrowserTab) -> Text {
  labels(tab, ".peg")
    .map(label => {
      if label.contains("comb") { "c" } else if label.contains("twist") { "t" } else { "_" }
    })
    .join("")
}

fn move_to(tab: BrowserTab, target: Str) { tab.point_at(target, 10.0, 10.0) }

test "a part is dragged out of the tray, along the path, and back" {
  set_time_limit(120s)
  tab = open_tab("/#still-water")
  tab.drag(css("#tray-twist"), peg(3))
  expect path(tab) == "c_t___"
  tab.drag(peg(3), peg(6))
  expect path(tab) == "c____t"
  tab.drag(peg(6), css(".tray p"))
  expect path(tab) == "c_____" and tab.is_enabled("half twist, 1 left")

  tab.drag(peg(1), peg(2))
  expect path(tab) == "c_____"
}

test "the notes follow a comb as it's dragged, and the whole drag is one step to undo" {
  set_time_limit(120s)
  tab = open_tab("/#echo")
  punch(tab, "G5")
  tab.click(peg(6))
  move_to(tab, peg(6))
  tab.pointer_down()
  move_to(tab, peg(4))
  expect status(tab) == "2 of 14 notes played."
  move_to(tab, peg(2))
  move_to(tab, peg(1))
  tab.pointer_up()
  expect path(tab) == "cc____" and status(tab) == "1 of 14 notes played, and 1 wrong."
  tab.click("Undo")
  expect path(tab) == "c____c"
}

test "a drag that's escaped, or that ends where it began, changes nothing" {
  set_time_limit(120s)
  tab = open_tab("/#echo")
  tab.click(peg(6))
  for is_escaped in [true, false] {
    move_to(tab, peg(6))
    tab.pointer_down()
    move_to(tab, peg(3))
    if is_escaped { tab.press("escape") } else { move_to(tab, peg(6)) }
    tab.pointer_up()
    expect path(tab) == "c____c"
  }

  tab.click("Undo")
  expect path(tab) == "c_____"
}

test "a touch that the browser takes over puts the part back, and the next tap still works" {
  set_time_limit(120s)
  tab = open_touch_tab("/#echo")
  tab.tap(peg(6))
  tab.finger_down(peg(6), 10.0, 40.0)
  tab.finger_move(peg(3), 10.0, 40.0)
  expect path(tab) == "c_c___"
  tab.cancel_touch()
  expect path(tab) == "c____c"
  tab.tap(peg(6))
  expect path(tab) == "c_____"
}

test "going Back in the middle of a drag leaves both duets as they were" {
  set_time_limit(120s)
  tab = open_tab("/#echo")
  tab.click("12. The Masterpiece")
  tab.click(peg(13))
  move_to(tab, peg(13))
  tab.pointer_down()
  move_to(tab, peg(12))
  tab.back()
  tab.pointer_up()
  expect path(tab) == "c_____"
  tab.forward()
  expect path(tab) == "____________c"
}

test "a change in another tab cancels a drag, and isn't lost" {
  set_time_limit(120s)
  tab = open_tab("/#echo")
  tab.click(peg(6))
  move_to(tab, peg(6))
  tab.pointer_down()
  move_to(tab, peg(3))
  store_draft(tab, "echo", "0i-c____c")
  tab.pointer_up()
  expect path(tab) == "c____c" and tab.texts(css(".tally")) == ["1 of 7 holes"]
}

test "a part that's being dragged stays where it's held when another tab saves another duet" {
  set_time_limit(120s)
  tab = open_tab("/#echo")
  tab.click(peg(6))
  move_to(tab, peg(6))
  tab.pointer_down()
  move_to(tab, peg(3))
  store_text(tab, `{"drafts": {"echo": "-c____c", "crab": "0e-c_____"}}`)
  expect path(tab) == "c_c___"
}

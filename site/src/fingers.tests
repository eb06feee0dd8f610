// A gesture belongs to the finger that began it.
import test_tabs { BrowserTab, css, wait }
import ./helpers { Silence, heard, open_touch_tab, peg, punch }
import ./state/speaker { Speaker }

with test_tabs, Speaker = Silence {}

fn open_on_tablet() -> BrowserTab {
  tab = open_touch_tab("/#still-water")
  tab.set_frame_rate(12)
  punch(tab, "A4 F4 A4 C5")
  tab
}

test "a second finger that brushes the wheel doesn't start the music over" {
  set_time_limit(120s)
  tab = open_on_tablet()
  tab.finger_down(css(".wheel"), -30.0, -30.0)
  tab.finger_move(css(".wheel"), 30.0, -30.0)
  tab.finger_move(css(".wheel"), 30.0, 30.0)
  tab.finger_move(css(".wheel"), 0.0, 30.0)
  tab.finger_down(css(".wheel"), -20.0, -20.0, finger: 2)
  tab.finger_up(finger: 2)
  wait(1s)
  expect heard(after: 4) == "A4 F4"
}

// A stray finger comes down before or after the first one moves, and lifts at once or stays.
test "a turn of the wheel plays the same, whatever a second finger does there" {
  set_time_limit(120s)
  tab = open_on_tablet()
  (stray_at, stays) = (each(0, 2), each(false, true))
  tab.finger_down(css(".wheel"), -30.0, -30.0)
  for at, (x, y) in [(30.0, -30.0), (30.0, 30.0), (-30.0, 30.0), (-30.0, 0.0)] {
    if at == stray_at {
      tab.finger_down(css(".wheel"), 0.0, -20.0, finger: 2)
      if not stays { tab.finger_up(finger: 2) }
    }

    tab.finger_move(css(".wheel"), x, y)
  }

  tab.finger_up()
  if stays { tab.finger_up(finger: 2) }
  wait(1s)
  expect heard(after: 4) == "A4 F4 A4" and not tab.is_visible("Stop")
}

test "a dragged part lands the same, whatever a second finger touches" {
  set_time_limit(120s)
  tab = open_on_tablet()
  tab.click(peg(6))
  (stray_at, stays) = (each(0, 1), each(false, true))
  target = each(css("#tray-twist"), peg(6))
  tab.finger_down(peg(6), 10.0, 40.0)
  for at, number in [5, 3] {
    if at == stray_at {
      tab.finger_down(target, 20.0, 70.0, finger: 2)
      if not stays { tab.finger_up(finger: 2) }
    }

    tab.finger_move(peg(number), 10.0, 40.0)
  }

  tab.finger_up()
  if stays { tab.finger_up(finger: 2) }
  expect tab.name_of(peg(3)) == "Peg 3: comb, reading forward"
  expect tab.count(css(".peg.loose")) == 1
}

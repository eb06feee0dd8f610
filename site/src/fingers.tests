// A gesture belongs to the finger that began it.
import test_tabs { BrowserTab, css, open_blank_tab, wait }
import ./helpers { Silence, heard, punch }
import ./state/speaker { Speaker }

with test_tabs, Speaker = Silence {}

fn open_on_tablet() -> BrowserTab {
  tab = open_blank_tab()
  tab.add_touch_screen()
  tab.visit("/#still-water")
  tab.set_frame_rate(12)
  punch(tab, "A4 F4 A4 C5")
  tab
}

test "a second finger that brushes the wheel doesn't start the music over" {
  set_time_limit(120s)
  tab = open_on_tablet()
  tab.finger_down(css(".wheel"), -30.0, -30.0)
  tab.finger_move(css(".wheel"), 30.0, -30.0)
  tab.finger_move(css(".wheel"), 30.0, 30.0)
  tab.finger_move(css(".wheel"), 0.0, 30.0)
  tab.finger_down(css(".wheel"), -20.0, -20.0, finger: 2)
  tab.finger_up(finger: 2)
  wait(1s)
  expect heard(after: 4) == "A4 F4"
}

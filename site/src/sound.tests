import test_tabs { open_tab, wait }
import ./helpers { punch, status }

// The other tests listen through a fake. This one builds the real oscillators, buzz and all, on
// the browser's own AudioContext. test/sound.mjs measures what they sound like.
test "the real synthesizer plays a whole run without an error" with test_tabs {
  set_time_limit(120s)
  tab = open_tab("/")
  tab.set_frame_rate(10)
  punch(tab, "C5 B5 F4")
  tab.click("Crank the box")
  wait(6s)
  expect status(tab) == "Not yet. 2 of 14 notes played, and 4 wrong."
  expect tab.browser_messages() == []
}

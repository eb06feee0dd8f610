// What the first screen shows at 390 by 800.
import test_tabs { BrowserTab, css, open_blank_tab }
import ./helpers { Silence, shown_box }
import ./rules/songbook { songbook }
import ./state/speaker { Speaker }

with test_tabs, Speaker = Silence {}

fn open_on_phone(id: Str) -> BrowserTab {
  tab = open_blank_tab()
  tab.add_touch_screen()
  tab.resize(390, 800)
  tab.visit("/#{id}")
  tab
}

// How much more of the paper than its top three lines is above the controls, in pixels.
fn room_to_spare(tab: BrowserTab) -> F64 {
  third_line = tab.bounding_box("G5 at step 1")
  tab.bounding_box(css(".controls")).y - third_line.y - third_line.height
}

// Another phone's font may give the story one more line.
const line_of_story = 18.0

// The duets of one drawer differ only in their notes.
test "every duet and the workshop open with the strip's top three lines clear of the controls" {
  set_time_limit(120s)
  others: List<Text> = [
    "workshop", "gift-0g2i5e-cocoooooooooo", "apprentice-30", "journeyman-30", "master-30",
  ]
  tab = open_on_phone("echo")
  for id in songbook.map(it => it.id) + others {
    tab.visit("/#{id}")
    expect room_to_spare(tab) >= line_of_story
    expect not tab.overflows_horizontally(css("html"))
  }
}

test "the three lines are clear under the longest report that a saved draft can open with" {
  set_time_limit(120s)
  (id, draft) = each(
    ("workshop", "0a0b0c1a1b1c2a2b2c3a3b3c-cccc_________"),
    ("workshop", "0a-c____________"),
    ("there-and-back", "0a1a2a3a4a5a-ccc______"),
  )
  tab = open_on_phone(id)
  tab.store(:local, "music-box", "\{\"drafts\":\{\"{id}\":\"{draft}\"}}")
  tab.reload()
  expect shown_box(tab).contains("F4 at step 1") and room_to_spare(tab) >= 0.0
}

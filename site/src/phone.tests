// What the first screen shows at 390 by 800.
import test_tabs { BrowserTab, css }
import ./helpers { Silence, crank_to_the_end, heading, open_touch_tab, shown_box, store_draft }
import ./rules/link { address_from_id }
import ./rules/naming { Name }
import ./rules/songbook { songbook }
import ./state/speaker { Speaker }

with test_tabs, Speaker = Silence {}

fn open_on_phone(id: Str) -> BrowserTab { open_touch_tab("/#{id}", width: 390) }

// How much more of the paper than its top three lines is above the controls, in pixels.
fn room_to_spare(tab: BrowserTab) -> F64 {
  third_line = tab.bounding_box("G5 at step 1")
  tab.bounding_box(css(".controls")).y - third_line.y - third_line.height
}

const open_entry = css("nav [aria-current]")

// The open entry is on the screen, and the row that scrolls doesn't cut it off.
fn expect_in_sight(tab: BrowserTab) {
  entry = tab.bounding_box(open_entry)
  row = tab.bounding_box(css("nav :has(> [aria-current]), nav:has(> [aria-current])"))
  expect entry.y >= 0.0 and 0.0 <= row.x <= entry.x
  expect entry.x + entry.width <= row.x + row.width + 0.5 and row.x + row.width <= 390.0
}

// Another phone's font may give the story one more line.
const line_of_story = 18.0

// The duets of one drawer differ only in their notes.
test "every duet and the workshop open with their entry, and three lines of the strip, in sight" {
  set_time_limit(120s)
  others: List<Text> = [
    "workshop", "gift-0g2i5e-cocoooooooooo", "apprentice-30", "journeyman-30", "master-30",
  ]
  tab = open_on_phone("echo")
  for id in songbook.map(it => it.id) + others {
    tab.visit("/#{id}")
    expect room_to_spare(tab) >= line_of_story
    expect not tab.overflows_horizontally(css("html"))
    if id.starts_with("gift") { expect tab.count(open_entry) == 0 } else { expect_in_sight(tab) }
  }
}

test "the longest and widest names leave the three lines clear, and fit a screen of any width" {
  set_time_limit(120s)
  names: List<Text> = [
    "Supercalifragilisticexpialidoc",
    "W".repeat(30),
    "WWWWW {"W".repeat(18)} WWWWW",
    "🎵".repeat(16),
    "🎵".repeat(30),
  ]
  tab = open_on_phone("echo")
  for width in [390, 320, 860] {
    tab.resize(width, 800)
    for name in names {
      tab.visit("/#{address_from_id("gift-0g2i5e-c_c__________", Name.of(name))}")
      expect heading(tab) == name and not tab.overflows_horizontally(css("html"))
      expect not tab.overflows_horizontally(css("h2"))
      if width == 390 { expect room_to_spare(tab) >= line_of_story }
    }
  }
}

test "the three lines are clear under the longest report that a saved draft can open with" {
  set_time_limit(120s)
  (id, draft) = each(
    ("workshop", "0a0b0c1a1b1c2a2b2c3a3b3c-cccc_________"),
    ("workshop", "0a-c____________"),
    ("there-and-back", "0a1a2a3a4a5a-ccc______"),
  )
  tab = open_on_phone(id)
  store_draft(tab, id, draft)
  tab.reload()
  expect shown_box(tab).contains("F4 at step 1") and room_to_spare(tab) >= 0.0
}

test "with no scrolling, a tap punches G5, and the top row shows 12, Workshop and Cabinet in turn" {
  set_time_limit(120s)
  tab = open_on_phone("masterpiece")
  for (id, entry) in [("masterpiece", "12"), ("workshop", "Workshop"), ("master-30", "Cabinet")] {
    tab.visit("/#{id}")

    // `tap` would first scroll to the spot, so the finger aims from the corner of the page.
    spot = tab.bounding_box("G5 at step 1")
    tab.finger_down(css(".page"), spot.x + spot.width / 2.0, spot.y + spot.height / 2.0)
    tab.finger_up()
    expect shown_box(tab).contains("G5 at step 1") and tab.bounding_box(css(".page")).y == 0.0
    expect tab.texts(open_entry) == [entry]
    expect_in_sight(tab)
  }
}

test "the open entry comes back into sight when the phone is turned upright" {
  set_time_limit(120s)
  tab = open_on_phone("masterpiece")
  tab.resize(800, 390)
  tab.resize(390, 800)
  expect_in_sight(tab)
}

test "Next duet opens at the top, however far down it's pressed" {
  set_time_limit(120s)
  tab = open_on_phone("leapfrog")
  store_draft(tab, "leapfrog", "0b1d4c5e-ctcctc_")
  tab.scroll_by(css("h2"), 0.0, 400.0)
  crank_to_the_end(tab)
  expect tab.bounding_box(open_entry).y < 0.0
  tab.tap("Next duet")
  expect tab.texts(open_entry) == ["12"]
  expect_in_sight(tab)
}

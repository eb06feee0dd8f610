// Where things lie on the page, and how large they are. A new test of that goes here, unless it's
// about the list of drawers, which listing.tests covers.
import test_tabs { BoundingBox, BrowserTab, css, open_tab, wait }
import ./helpers {
  Silence, build, copy_address, crank_to_the_end, heading, open_touch_tab, punch, shown_box, status,
  store_draft,
}
import ./rules/link { address_from_id }
import ./rules/naming { Name }
import ./rules/songbook { songbook }
import ./state/speaker { Speaker }

with test_tabs, Speaker = Silence {}

// Things line up, and fit.

test "each peg stands right above its beat, and the page fits the screen" {
  set_time_limit(120s)
  tab = open_tab("/#workshop")
  for width in [1280, 860, 360] {
    tab.resize(width, 800)
    expect not tab.overflows_horizontally(css("html"))
    button = tab.bounding_box(css("#peg-10"))
    note = tab.bounding_box(css(`[aria-label="Wanted: E5 on beat 10"]`))
    expect (button.x + button.width / 2.0).is_near(note.x + note.width / 2.0, 1.0)
  }
}

test "on a wide screen, the strip's lines run straight across to the duet's" {
  set_time_limit(120s)
  tab = open_tab("/#still-water")
  tab.resize(1280, 800)
  spot = tab.bounding_box("F4 at step 2")
  note = tab.bounding_box(css(`[aria-label="Wanted: F4 on beat 2"]`))
  expect (spot.y + spot.height / 2.0).is_near(note.y + note.height / 2.0, 1.0)
}

test "the wheel fits in the track, which is lower on a narrow screen" {
  set_time_limit(120s)
  tab = open_tab("/#master-01")
  for width in [1280, 760, 390] {
    tab.resize(width, 800)
    (wheel, track) = (tab.bounding_box(css(".wheel")), tab.bounding_box(css(".track")))
    expect track.y <= wheel.y and wheel.y + wheel.height <= track.y + track.height
  }
}

test "a run of spaces in a name takes up room in the heading" {
  set_time_limit(120s)
  tab = open_tab("/#named20-a-b-gift-0g2i5e-cocoooooooooo")
  tab.resize(1280, 800)
  with_one = tab.bounding_box(css("h2")).width
  tab.visit("/#named202020-a---b-gift-0g2i5e-cocoooooooooo")
  expect tab.bounding_box(css("h2")).width > with_one
}

test "in the workshop, a refusal shows at the right, and the notice of a copy shows midway" {
  set_time_limit(120s)
  tab = open_tab("/#workshop")
  tab.resize(1280, 800)
  tab.click("Start over")
  punch(tab, "C5 C5 C5 C5 C5 C5")
  build(tab, "E5 1, E5 2, E5 3, E5 4, E5 5, E5 6", "c_______c")
  tab.click("B5 at step 8")
  refusal = tab.bounding_box(css(".toast", showing: "You're out of holes"))
  expect refusal.x > 640.0 and refusal.x + refusal.width > 1240.0

  tab.reload()
  expect copy_address(tab) == "gift-0e0g1e1g2e2g3e3g4e4g5e5g-cooooooocoooo"
  copied = tab.bounding_box(css(".toast", showing: "The link is copied"))
  expect (copied.x + copied.width / 2.0).is_near(640.0, 1.0)
}

// What the keyboard reaches is in sight.

test "in a small window, the arrow keys don't lead under the bar of buttons" {
  set_time_limit(120s)
  tab = open_tab("/#echo")
  tab.resize(640, 500)
  tab.focus("B5 at step 1")
  for _ in 0..10 { tab.press("down") }
  expect not tab.bounding_box("F4 at step 1").overlaps(tab.bounding_box(css(".controls")))
}

// A pixel is allowed for rounding.
fn expect_focus_in_sight(tab: BrowserTab, height: Int) {
  focus = tab.bounding_box(css(":focus"))
  expect focus.y >= -1.0 and focus.y + focus.height <= F64(height) + 1.0
  if tab.count(css(".controls :focus")) == 0 {
    expect not focus.overlaps(tab.bounding_box(css(".controls")))
  }
}

test "whatever the keyboard reaches is in sight, in a window of any shape" {
  set_time_limit(120s)
  (width, height) = each((320, 568), (640, 360), (820, 600), (1280, 500))
  tab = open_tab("/#crab")
  tab.resize(width, height)

  // A wrong note gives the report a button, which is the last thing that Tab reaches.
  tab.click("B5 at step 1")
  tab.press("t")
  tab.focus("Workshop")
  while not tab.is_focused("Trace a wrong note") {
    tab.press("tab")
    expect_focus_in_sight(tab, height)
    if not tab.is_focused("B5 at step 1") { continue }
    for _ in 0..10 {
      tab.press("down")
      tab.press("t")
      expect_focus_in_sight(tab, height)
    }
  }
}

// What a phone's first screen shows, at 390 by 800.

fn open_on_phone(id: Str) -> BrowserTab { open_touch_tab("/#{id}", width: 390) }

// How much more of the paper than its top three lines is above the controls, in pixels.
fn room_to_spare(tab: BrowserTab) -> F64 {
  third_line = tab.bounding_box("G5 at step 1")
  tab.bounding_box(css(".controls")).y - third_line.y - third_line.height
}

const open_entry = css("nav [aria-current]")

// The open entry is on the screen, and the row that scrolls doesn't cut it off.
fn expect_in_sight(tab: BrowserTab) {
  entry = tab.bounding_box(open_entry)
  row = tab.bounding_box(css("nav :has(> [aria-current]), nav:has(> [aria-current])"))
  expect entry.y >= 0.0 and 0.0 <= row.x <= entry.x
  expect entry.x + entry.width <= row.x + row.width + 0.5 and row.x + row.width <= 390.0
}

// Another phone's font may give the story one more line.
const line_of_story = 18.0

// The duets of one drawer differ only in their notes.
test "every duet and the workshop open with their entry, and three lines of the strip, in sight" {
  set_time_limit(120s)
  others: List<Text> = [
    "workshop", "gift-0g2i5e-cocoooooooooo", "apprentice-30", "journeyman-30", "master-30",
  ]
  tab = open_on_phone("echo")
  for id in songbook.map(it => it.id) + others {
    tab.visit("/#{id}")
    expect room_to_spare(tab) >= line_of_story
    expect not tab.overflows_horizontally(css("html"))
    if id.starts_with("gift") { expect tab.count(open_entry) == 0 } else { expect_in_sight(tab) }
  }
}

test "the longest and widest names leave the three lines clear, and fit a screen of any width" {
  set_time_limit(120s)
  names: List<Text> = [
    "Supercalifragilisticexpialidoc",
    "W".repeat(30),
    "WWWWW {"W".repeat(18)} WWWWW",
    "🎵".repeat(16),
    "🎵".repeat(30),
  ]
  tab = open_on_phone("echo")
  for width in [390, 320, 860] {
    tab.resize(width, 800)
    for name in names {
      tab.visit("/#{address_from_id("gift-0g2i5e-c_c__________", Name.of(name))}")
      expect heading(tab) == name and not tab.overflows_horizontally(css("html"))
      expect not tab.overflows_horizontally(css("h2"))
      if width == 390 { expect room_to_spare(tab) >= line_of_story }
    }
  }
}

test "the three lines are clear under the longest report that a saved draft can open with" {
  set_time_limit(120s)
  (id, draft) = each(
    ("workshop", "0a0b0c1a1b1c2a2b2c3a3b3c-cccc_________"),
    ("workshop", "0a-c____________"),
    ("there-and-back", "0a1a2a3a4a5a-ccc______"),
  )
  tab = open_on_phone(id)
  store_draft(tab, id, draft)
  tab.reload()
  expect shown_box(tab).contains("F4 at step 1") and room_to_spare(tab) >= 0.0
}

test "with no scrolling, a tap punches G5, and the top row shows 12, Workshop and Cabinet in turn" {
  set_time_limit(120s)
  tab = open_on_phone("masterpiece")
  for (id, entry) in [("masterpiece", "12"), ("workshop", "Workshop"), ("master-30", "Cabinet")] {
    tab.visit("/#{id}")

    // `tap` would first scroll to the spot, so the finger aims from the corner of the page.
    spot = tab.bounding_box("G5 at step 1")
    tab.finger_down(css(".page"), spot.x + spot.width / 2.0, spot.y + spot.height / 2.0)
    tab.finger_up()
    expect shown_box(tab).contains("G5 at step 1") and tab.bounding_box(css(".page")).y == 0.0
    expect tab.texts(open_entry) == [entry]
    expect_in_sight(tab)
  }
}

test "the open entry comes back into sight when the phone is turned upright" {
  set_time_limit(120s)
  tab = open_on_phone("masterpiece")
  tab.resize(800, 390)
  tab.resize(390, 800)
  expect_in_sight(tab)
}

test "Next duet opens at the top, however far down it's pressed" {
  set_time_limit(120s)
  tab = open_on_phone("leapfrog")
  store_draft(tab, "leapfrog", "0b1d4c5e-ctcctc_")
  tab.scroll_by(css("h2"), 0.0, 400.0)
  crank_to_the_end(tab)
  expect tab.bounding_box(open_entry).y < 0.0
  tab.tap("Next duet")
  expect tab.texts(open_entry) == ["12"]
  expect_in_sight(tab)
}

// What's under a finger or a pointer stays there, whatever the report says.

const page = css(".page")

// The middle of a target, from the page's corner. A step that named the target would scroll to it.
fn middle(tab: BrowserTab, target: Str) -> (F64, F64) {
  (it, corner) = (tab.bounding_box(target), tab.bounding_box(page))
  (it.x + it.width / 2.0 - corner.x, it.y + it.height / 2.0 - corner.y)
}

test "at the foot of a phone's page, a tap on a traced hole patches that hole" {
  set_time_limit(120s)
  (width, height) = each((320, 568), (360, 740), (375, 667), (390, 800))
  (holes, red, left) = each(
    ("C5 1, D5 2, F5 3", "F5 at step 3", "D5 at step 2, C5 at step 1"),
    ("C5 3, D5 3, E5 3", "D5 at step 3", "E5 at step 3, C5 at step 3"),
  )
  tab = open_touch_tab("/#brother-john", width: width, height: height)
  for hole in holes.split_text(", ") { tab.tap(hole.replace(" ", " at step ")) }
  tab.tap("Trace a wrong note")

  // A swipe that began on the strip would end the trace.
  tab.finger_down(css(".report p"), 5.0, 5.0)
  tab.finger_move(css(".report p"), 5.0, -400.0)
  tab.finger_up()
  expect tab.bounding_box(page).y + tab.bounding_box(page).height < F64(height + 1)
  expect status(tab).contains("It comes from the hole")

  (x, y) = middle(tab, red)
  tab.finger_down(page, x, y)
  wait(100ms)
  tab.finger_up()
  expect shown_box(tab) == "{left}, Peg 1: bolted comb, Peg 5: bolted comb"
}

test "a pointer that rests on a note just above the controls gives a steady trace" {
  set_time_limit(120s)
  tab = open_tab("/#brother-john")
  tab.resize(each(360, 390, 420), 570)
  build(tab, "F4 2", "")
  tab.scroll_by(css(".controls"), 0.0, -2000.0)
  note = css(`[aria-label^="Wrong: F4 on beat 2"]`)
  (x, y) = middle(tab, note)
  tab.point_at(page, x, y)
  for _ in 0..20 {
    wait(100ms)
    expect status(tab)
      == "F4 on beat 2 isn't in the duet. It comes from the hole F4 at step 2 and the comb on peg 1."
  }

  expect tab.bounding_box(page).y == 0.0
  expect not tab.bounding_box(note).overlaps(tab.bounding_box(css(".controls")))
  tab.hover(css("h2"))
  expect status(tab) == "0 of 14 notes played, and 2 wrong."
}

// These lie on both sides of each change of layout, and the first two are smaller than any phone.
const screens = [
  (200, 300), (280, 400), (320, 568), (340, 570), (360, 740), (375, 667), (390, 570), (420, 570),
  (480, 600), (490, 320), (667, 375), (830, 500), (860, 600), (1000, 500), (1280, 700),
]

const landmarks = css(".page, .track, .felt, .paper:has(.spot), .report, .buttons")

// Where everything is on each screen. At the foot of the page, a change of height shows wherever it
// is.
fn layouts(tab: BrowserTab) -> List<List<BoundingBox>> {
  screens.map(((width, height)) => {
    tab.resize(width, height)
    tab.scroll_by(css(".controls"), 0.0, 2000.0)
    if width >= 320 { expect_whole_report_in_sight(tab) }
    tab.bounding_boxes(landmarks)
  })
}

fn expect_whole_report_in_sight(tab: BrowserTab) {
  report = tab.bounding_box(css(".report"))
  for part in tab.bounding_boxes(css(".report > *")) {
    expect report.y <= part.y and part.y + part.height <= report.y + report.height
  }

  expect not tab.overflows_horizontally(css(".report"))
}

// What the player does to get a report from a box.
type Step = look | trace | crank

test "whatever the report says, nothing on the page moves, on any screen" {
  set_time_limit(120s)
  gift = "gift-0i7a-ct__________c"
  (id, draft, step, report) = each(
    (gift, "0a-c____________", Step.crank, "Not yet. 0 of 4 notes played, and 1 wrong."),
    (gift, "7i-____________c", Step.trace, "G5 on beat 20 isn't in the duet."),
    (gift, "0i7a-ct__________c", Step.look, "Every note matches."),
    ("twinkle", "0e1e2i3i4j5j6g7g-c_t_c__", :crank, "The box passes! 16 notes from 8 holes."),
    ("workshop", "7a7i7k-____________c", :trace, "G5 on beat 20 is a third voice."),
    ("workshop", "0a0b0c1a1b1c2a2b2c3a3b3c-cccc_________", :look, "48 notes from 12 holes. A duet"),
    ("workshop", "0g2i5e-c_c__________", :look, "6 notes from 3 holes."),
  )
  tab = if each(false, true) { open_touch_tab("/#{id}") } else { open_tab("/#{id}") }
  before = layouts(tab)

  store_draft(tab, id, draft)
  match step {
    :look => {}
    :trace => tab.press("t")
    :crank => crank_to_the_end(tab)
  }

  for at, after in layouts(tab) { expect (screens[at], after) == (screens[at], before[at]) }
  expect status(tab).starts_with(report)
}

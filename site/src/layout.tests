import test_tabs { BrowserTab, css, open_tab }
import ./helpers { build, copy_address, punch }

with test_tabs

test "each peg stands right above its beat, and the page fits the screen" {
  set_time_limit(120s)
  tab = open_tab("/#workshop")
  for width in [1280, 860, 360] {
    tab.resize(width, 800)
    expect not tab.overflows_horizontally(css("html"))
    peg = tab.bounding_box(css("#peg-10"))
    note = tab.bounding_box(css(`[aria-label="Wanted: E5 on beat 10"]`))
    expect (peg.x + peg.width / 2.0).is_near(note.x + note.width / 2.0, 1.0)
  }
}

test "on a wide screen, the strip's lines run straight across to the duet's" {
  set_time_limit(120s)
  tab = open_tab("/#still-water")
  tab.resize(1280, 800)
  spot = tab.bounding_box("F4 at step 2")
  note = tab.bounding_box(css(`[aria-label="Wanted: F4 on beat 2"]`))
  expect (spot.y + spot.height / 2.0).is_near(note.y + note.height / 2.0, 1.0)
}

test "in a small window, the arrow keys don't lead under the bar of buttons" {
  set_time_limit(120s)
  tab = open_tab("/#echo")
  tab.resize(640, 500)
  tab.focus("B5 at step 1")
  for _ in 0..10 { tab.press("down") }
  expect not tab.bounding_box("F4 at step 1").overlaps(tab.bounding_box(css(".controls")))
}

// A pixel is allowed for rounding.
fn expect_focus_in_sight(tab: BrowserTab, height: Int) {
  focus = tab.bounding_box(css(":focus"))
  expect focus.y >= -1.0 and focus.y + focus.height <= F64(height) + 1.0
  if tab.count(css(".controls :focus")) == 0 {
    expect not focus.overlaps(tab.bounding_box(css(".controls")))
  }
}

test "whatever the keyboard reaches is in sight, in a window of any shape" {
  set_time_limit(120s)
  (width, height) = each((320, 568), (640, 360), (820, 600), (1280, 500))
  tab = open_tab("/#crab")
  tab.resize(width, height)

  // A wrong note gives the report a button, which is the last thing that Tab reaches.
  tab.click("B5 at step 1")
  tab.press("t")
  tab.focus("Workshop")
  while not tab.is_focused("Trace a wrong note") {
    tab.press("tab")
    expect_focus_in_sight(tab, height)
    if not tab.is_focused("B5 at step 1") { continue }
    for _ in 0..10 {
      tab.press("down")
      tab.press("t")
      expect_focus_in_sight(tab, height)
    }
  }
}

test "the wheel fits in the track, which is lower on a narrow screen" {
  set_time_limit(120s)
  tab = open_tab("/#master-01")
  for width in [1280, 760, 390] {
    tab.resize(width, 800)
    (wheel, track) = (tab.bounding_box(css(".wheel")), tab.bounding_box(css(".track")))
    expect track.y <= wheel.y and wheel.y + wheel.height <= track.y + track.height
  }
}

test "a run of spaces in a name takes up room in the heading" {
  set_time_limit(120s)
  tab = open_tab("/#named20-a-b-gift-0g2i5e-cocoooooooooo")
  tab.resize(1280, 800)
  with_one = tab.bounding_box(css("h2")).width
  tab.visit("/#named202020-a---b-gift-0g2i5e-cocoooooooooo")
  expect tab.bounding_box(css("h2")).width > with_one
}

test "in the workshop, a refusal shows at the right, and the notice of a copy shows midway" {
  set_time_limit(120s)
  tab = open_tab("/#workshop")
  tab.resize(1280, 800)
  tab.click("Start over")
  punch(tab, "C5 C5 C5 C5 C5 C5")
  build(tab, "E5 1, E5 2, E5 3, E5 4, E5 5, E5 6", "c_______c")
  tab.click("B5 at step 8")
  refusal = tab.bounding_box(css(".toast", showing: "You're out of holes"))
  expect refusal.x > 640.0 and refusal.x + refusal.width > 1240.0

  tab.reload()
  expect copy_address(tab) == "gift-0e0g1e1g2e2g3e3g4e4g5e5g-cooooooocoooo"
  copied = tab.bounding_box(css(".toast", showing: "The link is copied"))
  expect (copied.x + copied.width / 2.0).is_near(640.0, 1.0)
}

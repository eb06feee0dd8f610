// What's under a finger or a pointer stays there, whatever the report says.
import test_tabs { BoundingBox, BrowserTab, css, open_tab, wait }
import ./helpers {
  Silence, build, crank_to_the_end, open_touch_tab, shown_box, status, store_draft,
}
import ./state/speaker { Speaker }

with test_tabs, Speaker = Silence {}

const page = css(".page")

// The middle of a target, from the page's corner. A step that named the target would scroll to it.
fn middle(tab: BrowserTab, target: Str) -> (F64, F64) {
  (it, corner) = (tab.bounding_box(target), tab.bounding_box(page))
  (it.x + it.width / 2.0 - corner.x, it.y + it.height / 2.0 - corner.y)
}

test "at the foot of a phone's page, a tap on a traced hole patches that hole" {
  set_time_limit(120s)
  (width, height) = each((320, 568), (360, 740), (375, 667), (390, 800))
  (holes, red, left) = each(
    ("C5 1, D5 2, F5 3", "F5 at step 3", "D5 at step 2, C5 at step 1"),
    ("C5 3, D5 3, E5 3", "D5 at step 3", "E5 at step 3, C5 at step 3"),
  )
  tab = open_touch_tab("/#brother-john", width: width, height: height)
  for hole in holes.split_text(", ") { tab.tap(hole.replace(" ", " at step ")) }
  tab.tap("Trace a wrong note")

  // A swipe that began on the strip would end the trace.
  tab.finger_down(css(".report p"), 5.0, 5.0)
  tab.finger_move(css(".report p"), 5.0, -400.0)
  tab.finger_up()
  expect tab.bounding_box(page).y + tab.bounding_box(page).height < F64(height + 1)
  expect status(tab).contains("It comes from the hole")

  (x, y) = middle(tab, red)
  tab.finger_down(page, x, y)
  wait(100ms)
  tab.finger_up()
  expect shown_box(tab) == "{left}, Peg 1: bolted comb, Peg 5: bolted comb"
}

test "a pointer that rests on a note just above the controls gives a steady trace" {
  set_time_limit(120s)
  tab = open_tab("/#brother-john")
  tab.resize(each(360, 390, 420), 570)
  build(tab, "F4 2", "")
  tab.scroll_by(css(".controls"), 0.0, -2000.0)
  note = css(`[aria-label^="Wrong: F4 on beat 2"]`)
  (x, y) = middle(tab, note)
  tab.point_at(page, x, y)
  for _ in 0..20 {
    wait(100ms)
    expect status(tab)
      == "F4 on beat 2 isn't in the duet. It comes from the hole F4 at step 2 and the comb on peg 1."
  }

  expect tab.bounding_box(page).y == 0.0
  expect not tab.bounding_box(note).overlaps(tab.bounding_box(css(".controls")))
  tab.hover(css("h2"))
  expect status(tab) == "0 of 14 notes played, and 2 wrong."
}

// These lie on both sides of each change of layout, and the first two are smaller than any phone.
const screens = [
  (200, 300), (280, 400), (320, 568), (340, 570), (360, 740), (375, 667), (390, 570), (420, 570),
  (480, 600), (490, 320), (667, 375), (830, 500), (860, 600), (1000, 500), (1280, 700),
]

const landmarks = css(".page, .track, .felt, .paper:has(.spot), .report, .buttons")

// Where everything is on each screen. At the foot of the page, a change of height shows wherever it
// is.
fn layouts(tab: BrowserTab) -> List<List<BoundingBox>> {
  screens.map(((width, height)) => {
    tab.resize(width, height)
    tab.scroll_by(css(".controls"), 0.0, 2000.0)
    if width >= 320 { expect_whole_report_in_sight(tab) }
    tab.bounding_boxes(landmarks)
  })
}

fn expect_whole_report_in_sight(tab: BrowserTab) {
  report = tab.bounding_box(css(".report"))
  for part in tab.bounding_boxes(css(".report > *")) {
    expect report.y <= part.y and part.y + part.height <= report.y + report.height
  }

  expect not tab.overflows_horizontally(css(".report"))
}

// What the player does to get a report from a box.
type Step = look | trace | crank

test "whatever the report says, nothing on the page moves, on any screen" {
  set_time_limit(120s)
  gift = "gift-0i7a-ct__________c"
  (id, draft, step, report) = each(
    (gift, "0a-c____________", Step.crank, "Not yet. 0 of 4 notes played, and 1 wrong."),
    (gift, "7i-____________c", Step.trace, "G5 on beat 20 isn't in the duet."),
    (gift, "0i7a-ct__________c", Step.look, "Every note matches."),
    ("twinkle", "0e1e2i3i4j5j6g7g-c_t_c__", :crank, "The box passes! 16 notes from 8 holes."),
    ("workshop", "7a7i7k-____________c", :trace, "G5 on beat 20 is a third voice."),
    ("workshop", "0a0b0c1a1b1c2a2b2c3a3b3c-cccc_________", :look, "48 notes from 12 holes. A duet"),
    ("workshop", "0g2i5e-c_c__________", :look, "6 notes from 3 holes."),
  )
  tab = if each(false, true) { open_touch_tab("/#{id}") } else { open_tab("/#{id}") }
  before = layouts(tab)

  store_draft(tab, id, draft)
  match step {
    :look => {}
    :trace => tab.press("t")
    :crank => crank_to_the_end(tab)
  }

  for at, after in layouts(tab) { expect (screens[at], after) == (screens[at], before[at]) }
  expect status(tab).starts_with(report)
}

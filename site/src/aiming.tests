// What's under a finger or a pointer stays there, whatever the report says.
import test_tabs { BrowserTab, css, open_blank_tab, open_tab, wait }
import ./helpers { Silence, build, shown_box, status }
import ./state/speaker { Speaker }

with test_tabs, Speaker = Silence {}

const page = css(".page")

// The middle of a target, from the page's corner. A step that named the target would scroll to it.
fn middle(tab: BrowserTab, target: Str) -> (F64, F64) {
  (it, corner) = (tab.bounding_box(target), tab.bounding_box(page))
  (it.x + it.width / 2.0 - corner.x, it.y + it.height / 2.0 - corner.y)
}

fn scroll_to_the_foot(tab: BrowserTab) { tab.scroll_by(css(".controls"), 0.0, 2000.0) }

test "at the foot of a phone's page, a tap on a traced hole patches that hole" {
  set_time_limit(120s)
  (width, height) = each((320, 568), (360, 740), (375, 667), (390, 800))
  (holes, red, left) = each(
    ("C5 1, D5 2, F5 3", "F5 at step 3", "D5 at step 2, C5 at step 1"),
    ("C5 3, D5 3, E5 3", "D5 at step 3", "E5 at step 3, C5 at step 3"),
  )
  tab = open_blank_tab()
  tab.add_touch_screen()
  tab.resize(width, height)
  tab.visit("/#brother-john")
  build(tab, holes, "")
  tab.hover(css("h2"))
  tab.tap("Trace a wrong note")
  scroll_to_the_foot(tab)
  expect status(tab).contains("It comes from the hole")

  (x, y) = middle(tab, red)
  tab.finger_down(page, x, y)
  wait(100ms)
  tab.finger_up()
  expect shown_box(tab) == "{left}, Peg 1: bolted comb, Peg 5: bolted comb"
}

test "a pointer that rests on a note just above the controls gives a steady trace" {
  set_time_limit(120s)
  tab = open_tab("/#brother-john")
  tab.resize(each(360, 390, 420), 570)
  build(tab, "F4 2", "")
  tab.scroll_by(css(".controls"), 0.0, -2000.0)
  note = css(`[aria-label^="Wrong: F4 on beat 2"]`)
  (x, y) = middle(tab, note)
  tab.point_at(page, x, y)
  for _ in 0..20 {
    wait(100ms)
    expect status(tab)
      == "F4 on beat 2 isn't in the duet. It comes from the hole F4 at step 2 and the comb on peg 1."
  }

  expect tab.bounding_box(page).y == 0.0
  expect not tab.bounding_box(note).overlaps(tab.bounding_box(css(".controls")))
  tab.hover(css("h2"))
  expect status(tab) == "0 of 14 notes played, and 2 wrong."
}

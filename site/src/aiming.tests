// What's under a finger or a pointer stays there, whatever the report says.
import test_tabs { BrowserTab, css, open_blank_tab, open_tab, wait }
import ./helpers { Silence, build, shown_box, status }
import ./state/speaker { Speaker }

with test_tabs, Speaker = Silence {}

const page = css(".page")

// The middle of a target, from the page's corner. A step that named the target would scroll to it.
fn middle(tab: BrowserTab, target: Str) -> (F64, F64) {
  (it, corner) = (tab.bounding_box(target), tab.bounding_box(page))
  (it.x + it.width / 2.0 - corner.x, it.y + it.height / 2.0 - corner.y)
}

fn scroll_to_the_foot(tab: BrowserTab) { tab.scroll_by(css(".controls"), 0.0, 2000.0) }

test "at the foot of a phone's page, a tap on a traced hole patches that hole" {
  set_time_limit(120s)
  (width, height) = each((320, 568), (360, 740), (375, 667), (390, 800))
  (holes, red, left) = each(
    ("C5 1, D5 2, F5 3", "F5 at step 3", "D5 at step 2, C5 at step 1"),
    ("C5 3, D5 3, E5 3", "D5 at step 3", "E5 at step 3, C5 at step 3"),
  )
  tab = open_blank_tab()
  tab.add_touch_screen()
  tab.resize(width, height)
  tab.visit("/#brother-john")
  build(tab, holes, "")
  tab.hover(css("h2"))
  tab.tap("Trace a wrong note")
  scroll_to_the_foot(tab)
  expect status(tab).contains("It comes from the hole")

  (x, y) = middle(tab, red)
  tab.finger_down(page, x, y)
  wait(100ms)
  tab.finger_up()
  expect shown_box(tab) == "{left}, Peg 1: bolted comb, Peg 5: bolted comb"
}

// A run has to be one box, on one duet, from start to end. Each test here breaks into a run that
// would otherwise end with a box that matches.
import test_tabs { BrowserTab, css, open_tab, wait }
import ./helpers { Silence, heard, peg, place, punch, saved_text, status, store_text, stored_save }
import ./state/speaker { Speaker }

with test_tabs, Speaker = Silence {}

// The answer to Across the Table, whose run takes 15 beats, or about five seconds.
const table_tune = "E5 C5 D5 B4 A4 G4 .. F4"
const table_parts = [("comb", 1), ("reversal", 3), ("twist", 4), ("comb", 6)]

// Builds the answer to Across the Table, but for the part on one peg, if that's given.
fn open_table(without_peg: Int = 0) -> BrowserTab {
  tab = open_tab("/#across-the-table")
  tab.set_frame_rate(12)
  punch(tab, table_tune)
  for (part, number) in table_parts {
    if number != without_peg { place(tab, part, number) }
  }

  tab
}

fn start_run(tab: BrowserTab) {
  tab.click("Crank the box")
  wait(3s)
  expect tab.is_visible("Stop") and tab.count(css(".playhead")) == 1
}

// The run has stopped and rewound with nothing earned, and a fresh run of the same box passes.
fn expect_only_a_fresh_run_passes(tab: BrowserTab, notes: Int = 14) {
  expect not tab.is_visible("Stop") and tab.count(css(".playhead")) == 0
  before = Speaker.pluck.calls.size
  wait(8s)
  expect heard(after: before) == ""
  expect status(tab) == "Every note matches. Crank the box to the end to finish."
  expect not has_record(tab)

  tab.click("Crank the box")
  wait(8s)
  expect Speaker.pluck.calls.size - before == notes
  expect status(tab).starts_with("The box passes!") and has_record(tab)
}

fn has_record(tab: BrowserTab) -> Bool { not stored_save(tab).fewest_holes.is_empty() }

test "placing a comb, a twist or a reversal stops the run" {
  (part, number) = table_parts[each(1..4)]
  tab = open_table(without_peg: number)
  start_run(tab)
  place(tab, part, number)
  expect_only_a_fresh_run_passes(tab)
}

test "lifting a part stops the run, even if it's put straight back" {
  (_, number) = table_parts[each(0..4)]
  tab = open_table()
  start_run(tab)
  tab.click(peg(number))
  tab.click(peg(number))
  expect_only_a_fresh_run_passes(tab)
}

test "dragging a part stops the run, even if the drag is escaped" {
  set_time_limit(120s)
  is_escaped = each(false, true)
  tab = open_table()
  start_run(tab)
  tab.point_at(peg(3), 10.0, 10.0)
  tab.pointer_down()
  tab.point_at(peg(2), 10.0, 10.0)
  if is_escaped { tab.press("escape") }
  tab.pointer_up()
  expect_only_a_fresh_run_passes(tab)
}

test "Undo stops the run" {
  tab = open_table()
  tab.click(peg(4))
  start_run(tab)
  tab.click("Undo")
  expect_only_a_fresh_run_passes(tab)
}

test "Redo stops the run" {
  tab = open_table()
  tab.click("Undo")
  start_run(tab)
  tab.click("Redo")
  expect_only_a_fresh_run_passes(tab)
}

test "a change in another tab stops the run, even while this one is hidden" {
  is_hidden = each(false, true)
  tab = open_table(without_peg: 4)
  other = open_tab("/#across-the-table")
  start_run(tab)
  if is_hidden { tab.hide() }
  place(other, "twist", 4)
  if is_hidden { tab.show() }
  expect_only_a_fresh_run_passes(tab)
}

test "a change on the last beat rewinds a box that's cranked by hand" {
  tab = open_table(without_peg: 4)
  for _ in 0..14 { tab.press("b") }
  place(tab, "twist", 4)
  expect tab.count(css(".playhead")) == 0

  // The next turn is the first beat again, and not the end.
  before = Speaker.pluck.calls.size
  tab.press("b")
  expect heard(after: before) == "E5" and not has_record(tab)
  for _ in 0..13 { tab.press("b") }
  expect not has_record(tab)
  tab.press("b")
  expect has_record(tab)
}

// Two gifts can have the same kit, so the box can stay just as it is while the duet changes.
test "going to another duet stops the run, even if its box is the very same" {
  (solved, unsolved) = ("/#gift-0i-c________c___", "/#gift-0a-c________c___")
  tab = open_tab(solved)
  tab.set_frame_rate(12)
  for address in [solved, unsolved] {
    tab.visit(address)
    punch(tab, "G5")
    for number in [1, 10] { tab.click(peg(number)) }
  }

  expect status(tab) == "0 of 2 notes played, and 2 wrong."
  start_run(tab)
  tab.back()
  expect_only_a_fresh_run_passes(tab, notes: 2)
}

test "hearing the duet doesn't count as the start of a run" {
  tab = open_table()
  tab.click("Hear the duet")
  wait(4s)
  before = Speaker.pluck.calls.size
  for _ in 0..14 { tab.press("b") }
  expect Speaker.pluck.calls.size - before == 14 and not has_record(tab)
  tab.press("b")
  expect has_record(tab)
}

test "a run goes on through a refused move, and through another tab's work on another duet" {
  tab = open_table()
  other = open_tab("/#echo")
  start_run(tab)
  tab.click("B5 at step 7")
  expect tab.has_text(css(".toast"), "You're out of holes.")
  punch(other, "G5")
  wait(3s)
  expect status(tab).starts_with("The box passes!") and has_record(tab)
}

type Doing = dragging | tracing | cranking_by_hand | undoing

test "whatever the player is in the middle of, another tab's work on another duet doesn't show" {
  set_time_limit(120s)
  tab = open_tab("/#echo")
  punch(tab, "G5 B5")
  tab.click(peg(6))
  match Doing.all[each(0..Doing.all.size)] {
    :dragging => {
      tab.point_at(peg(6), 10.0, 10.0)
      tab.pointer_down()
      tab.point_at(peg(3), 10.0, 10.0)
    }
    :tracing => tab.press("t")
    :cranking_by_hand => tab.press("b")
    :undoing => tab.press("ctrl+z")
  }

  before = (tab.screen(), tab.count(css(".playhead")))
  saved = saved_text(tab)
  store_text(tab, saved.replace(`"echo":`, `"crab":"0e-c_____","echo":`))
  expect saved_text(tab) != saved
  expect (tab.screen(), tab.count(css(".playhead"))) == before
}

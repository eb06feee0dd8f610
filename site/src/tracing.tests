import test_tabs { BrowserTab, css, open_tab, wait }
import ./helpers { Silence, open_touch_tab, peg, place, punch, status }
import ./state/speaker { Speaker }

with test_tabs, Speaker = Silence {}

test "pointing at a note lights its one hole and its one comb, and brings them together" {
  set_time_limit(120s)
  tab = open_tab("/#crab")
  place(tab, "reversal", 2)
  place(tab, "comb", 3)
  punch(tab, "C5 .. A4")
  tab.hover(css(".played.comb-1", text: "A"))
  expect status(tab)
    == "A4 on beat 8 is right. It comes from the hole A4 at step 3 and the comb on peg 3."
  expect tab.name_of(css(".spot.lit")) == "A4 at step 3"
  expect tab.name_of(css(".peg.lit")).starts_with("Peg 3")

  // Peg 3 of 13 columns is 2.5/13 of the way across, and A4 is three lines of six below the middle.
  expect (tab.attribute(css(".hole:last-child"), "style") else "").starts_with(
    "left: 19.23%; top: 75%;"
  )

  tab.hover(css("h2"))
  expect tab.count(css(".lit")) == 0
}

test "pointing at a hole or a comb lights all of its notes" {
  tab = open_tab("/")
  punch(tab, "C5 D5 E5")
  tab.hover("D5 at step 2")
  expect tab.texts(css(".played.lit")) == ["D", "D"]
  tab.hover(peg(5))
  expect tab.texts(css(".played.lit")) == ["C", "D", "E"]
}

test "pointing at blank paper shows where a hole there would sound" {
  tab = open_tab("/#second-thoughts")
  place(tab, "comb", 4)
  tab.hover("B5 at step 1")
  expect tab.attribute(css(".foreseen.comb-0"), "style") == "left: 3.57%; top: 4.55%;"
  expect tab.attribute(css(".foreseen.comb-1"), "style") == "left: 25%; top: 95.45%;"
  tab.click("B5 at step 1")
  expect tab.count(css(".foreseen")) == 0
}

test "the wrong notes can be traced in turn, and a doubled note is traced to both its holes" {
  tab = open_tab("/")
  punch(tab, "C5 .. .. .. C5")
  var reports = List<Text>()
  for _ in 0..4 {
    tab.click("Trace a wrong note")
    reports.push(status(tab))
  }

  expect reports[..3] == [
    "C5 on beat 5 is doubled. It comes from the hole C5 at step 5 and the comb on peg 1.",
    "C5 on beat 5 is doubled. It comes from the hole C5 at step 1 and the comb on peg 5.",
    "C5 on beat 9 isn't in the duet. It comes from the hole C5 at step 5 and the comb on peg 5.",
  ]
  expect reports[3] == reports[0]

  tab.click("C5 at step 5")
  expect status(tab) == "2 of 14 notes played." and not tab.is_visible("Trace a wrong note")
}

test "cranking puts a traced note away, so that the verdict shows" {
  tab = open_tab("/")
  punch(tab, "B5")
  tab.click("Trace a wrong note")
  tab.click("Crank the box")
  wait(6s)
  expect status(tab) == "Not yet. 0 of 14 notes played, and 2 wrong."
}

test "one hole of a chord, or one of two doubled notes, lights only what's its own" {
  set_time_limit(120s)
  tab = open_tab("/")
  punch(tab, "C5 .. .. .. C5")
  punch(tab, "G5")
  tab.hover("G5 at step 1")
  expect tab.texts(css(".played.lit")) == ["G", "G"]

  // The doubled notes are drawn apart, so that each can be pointed at.
  twins = tab.bounding_boxes(css(`[aria-label^="Wrong: C5 on beat 5"]`))
  expect twins[1].x - twins[0].x > 5.0
  tab.hover(css(`.comb-1[aria-label^="Wrong: C5 on beat 5"]`))
  expect tab.name_of(css(".spot.lit")) == "C5 at step 1"
  expect tab.name_of(css(".peg.lit")).starts_with("Peg 5")
}

test "a hole is drawn under its comb as it sounds, on the line that's heard" {
  set_time_limit(120s)
  tab = open_tab("/#second-thoughts")
  place(tab, "comb", 6)
  punch(tab, "G5")
  tab.hover(css("h2"))

  // Pegs 1 and 6 of 14 columns, three lines of six above the middle, and below it after the twist.
  tab.press("b")
  first = tab.attribute(css(".hole"), "style") else ""
  expect first.contains("left: 3.57%;") and first.contains("top: 25%;")
  for _ in 0..5 { tab.press("b") }
  second = tab.attribute(css(".hole"), "style") else ""
  expect second.contains("left: 39.29%;") and second.contains("top: 75%;")
}

test "on the path too, only a hole that makes a wrong note is marked" {
  tab = open_tab("/")
  punch(tab, "C5 D5 B5")
  expect tab.count(css(".hole")) == 3 and tab.count(css(".hole.wrong")) == 1
}

test "on a phone, one tap traces a wrong note that has just been punched" {
  set_time_limit(120s)
  tab = open_touch_tab("/#echo")
  tab.tap("B5 at step 1")
  wait(1s)
  tab.tap(css(".played"))
  expect status(tab).starts_with("B5 on beat 1 isn't in the duet.")
}

// What the player was attending to, by the keyboard or the mouse.
type Interest = focused_hole | hovered_hole | hovered_comb | hovered_note
type Device = keyboard | mouse | finger

// G5 is right, and B5 is wrong.
fn open_echo(interest: Interest) -> BrowserTab {
  tab = open_tab("/#echo")
  punch(tab, "G5 B5")
  tab.focus("Hint")
  tab.hover(css("h2"))
  match interest {
    :focused_hole => tab.focus("G5 at step 1")
    :hovered_hole => tab.hover("G5 at step 1")
    :hovered_comb => tab.hover(peg(1))
    :hovered_note => tab.hover(css(".played", text: "G"))
  }

  tab
}

test "a trace stays when the focus or the pointer leaves something else" {
  set_time_limit(120s)
  tab = open_echo(Interest.all[each(0..Interest.all.size)])
  device = Device.all[each(0..Device.all.size)]
  match device {
    :keyboard => tab.press("t")
    :mouse => tab.click(css(".played.wrong"))
    :finger => tab.tap(css(".played.wrong"))
  }

  tab.focus("Undo")
  if device != :mouse { tab.hover(css("h2")) }
  expect status(tab).starts_with("B5 on beat 2 isn't in the duet.")
  expect tab.name_of(css(".spot.lit")) == "B5 at step 2"
  expect tab.name_of(css(".peg.lit")).starts_with("Peg 1")
}

test "the lights go out when the focus or the pointer leaves what lit them" {
  tab = open_echo(Interest.all[each(0..Interest.all.size)])
  expect tab.count(css(".lit")) > 0
  tab.focus("Undo")
  tab.hover(css("h2"))
  expect tab.count(css(".lit")) == 0
}

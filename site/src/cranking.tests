import test_tabs { BrowserTab, css, open_tab, role, wait }
import ./helpers { Silence, heard, peg, punch, status }
import ./state/speaker { Speaker }

with test_tabs, Speaker = Silence {}

const round = "C5 D5 E5 C5 E5 F5 G5"

test "cranking plays every hole at each comb, and then the box passes" {
  tab = open_tab("/")
  expect tab.is_disabled("Crank the box")
  punch(tab, round)
  expect heard() == round
  expect status(tab) == "Every note matches. Crank the box to the end to finish."

  tab.click("Crank the box")
  wait(4s)
  expect status(tab).starts_with("Every note matches.")
  wait(1s)
  expect heard(after: 7) == "C5 D5 E5 C5 E5 C5 F5 D5 G5 E5 C5 E5 F5 G5"
  expect status(tab).starts_with("The box passes! 14 notes from 7 holes.")
}

test "a wrong note sounds at its own pitch with a buzz, and the box doesn't pass" {
  tab = open_tab("/#echo")
  tab.click(peg(3))
  punch(tab, "G5 .. .. .. C5")
  expect status(tab) == "3 of 14 notes played, and 1 wrong."
  tab.click("Crank the box")
  wait(6s)
  expect heard(after: 2) == "G5 G5! C5 C5"
  expect status(tab) == "Not yet. 3 of 14 notes played, and 1 wrong."
}

test "hearing the duet plays the duet, and never passes a box" {
  tab = open_tab("/#crab")
  tab.click("Hear the duet")
  wait(6s)
  expect heard() == "C5 A4 F5 G4 E5 B4 D5 D5 B4 E5 G4 F5 A4 C5"

  tab.click("1. Brother John")
  punch(tab, round)
  tab.click("Hear the duet")
  wait(6s)
  expect status(tab).starts_with("Every note matches.")
}

test "Stop silences the box, and the next run starts from the top" {
  tab = open_tab("/")
  punch(tab, "C5 D5")
  tab.click("Crank the box")
  wait(500ms)
  tab.click("Stop")
  wait(5s)
  expect heard(after: 2) == "C5"
  tab.click("Crank the box")
  wait(6s)
  expect heard(after: 3) == "C5 D5 C5 D5"
}

test "mending the box partway through a run stops the run, so it can't pass unheard" {
  tab = open_tab("/")
  punch(tab, ".. D5 E5 C5 E5 F5 G5")
  tab.click("Crank the box")
  wait(4s)
  tab.click("C5 at step 1")
  wait(4s)
  expect status(tab).starts_with("Every note matches.")
}

test "going to another duet stops the music" {
  tab = open_tab("/")
  tab.click("Hear the duet")
  wait(500ms)
  tab.click("2. Echo")
  wait(5s)
  expect heard() == "C5"
}

test "a note, its hole and its comb light up together as it sounds" {
  tab = open_tab("/")
  punch(tab, ".. D5 E5")
  tab.click("Crank the box")

  // Beat 6 sounds after six beats of 340 milliseconds.
  wait(2200ms)
  expect tab.name_of(css(".played.ringing")).starts_with("Played: D5 on beat 6")
  expect tab.name_of(css(".spot.ringing")) == "D5 at step 2"
  expect tab.name_of(css(".peg.ringing")).starts_with("Peg 5")
}

// Moves the pointer to a corner of the wheel. The corners count clockwise, a beat apart.
fn point_at_corner(tab: BrowserTab, corner: Int) {
  (x, y) = [(-30.0, -30.0), (30.0, -30.0), (30.0, 30.0), (-30.0, 30.0)][corner % 4]
  tab.point_at(css(".wheel"), x, y)
}

test "the wheel plays a beat each quarter turn, and turning it back plays nothing" {
  set_time_limit(120s)
  tab = open_tab("/")
  punch(tab, round)
  point_at_corner(tab, 0)
  tab.pointer_down()
  for corner in [1, 2] { point_at_corner(tab, corner) }
  expect heard(after: 7) == "C5 D5"
  for corner in [1, 0] { point_at_corner(tab, corner) }
  tab.pointer_up()
  wait(1s)
  expect heard(after: 7) == "C5 D5"

  tab.pointer_down()
  for corner in 1..=13 { point_at_corner(tab, corner) }
  tab.pointer_up()
  expect heard(after: 7) == "C5 D5 E5 C5 E5 C5 F5 D5 G5 E5 C5 E5 F5 G5"
  expect status(tab).starts_with("The box passes!")
}

test "a click on the wheel starts the motor, and another stops it" {
  set_time_limit(120s)
  tab = open_tab("/")
  punch(tab, round)
  tab.click(css(".wheel"))
  wait(800ms)
  tab.click(css(".wheel"))
  wait(2s)
  expect heard(after: 7) == "C5 D5"
}

test "a hand that's still on the wheel doesn't hurry the motor" {
  set_time_limit(120s)
  tab = open_tab("/")
  punch(tab, round)
  point_at_corner(tab, 0)
  tab.pointer_down()
  tab.press("h")
  for corner in 1..=4 { point_at_corner(tab, corner) }
  wait(500ms)
  expect heard(after: 7) == "C5"
}

test "a click on a note of the duet sounds it" {
  tab = open_tab("/")
  tab.click(role(:img, "Wanted: F5 on beat 10"))
  expect heard() == "F5"
}

test "the sound is started by the click itself, before the first note is due" {
  tab = open_tab("/")
  tab.click("Hear the duet")
  expect Speaker.warm_up.calls.size == 1 and heard() == ""
}

test "the hand starts the sound too, and begins again once the strip has run out" {
  tab = open_tab("/")
  punch(tab, "C5")
  tab.press("b")
  expect Speaker.warm_up.calls.size == 1
  for _ in 0..13 { tab.press("b") }
  expect heard(after: 1) == "C5 C5" and status(tab).starts_with("Not yet.")
  tab.press("b")
  expect heard(after: 3) == "C5"
}

test "the duet is heard on its beats, a voice on each side, while the box stays still" {
  tab = open_tab("/#crab")
  punch(tab, "C5 .. A4")
  at_rest = tab.attribute(css(".gear"), "transform")
  tab.click("Hear the duet")

  // Beat 3 sounds after three beats of 340 milliseconds.
  wait(1000ms)
  expect heard(after: 2) == "C5"
  wait(100ms)
  expect heard(after: 2) == "C5 A4 F5"
  expect Speaker.pluck.calls[2..].map(call => call.args.pan < 0.0) == [true, true, false]
  expect tab.texts(css(".ringing")) == ["A", "F"] and tab.count(css(".wanted.ringing")) == 2
  expect tab.attribute(css(".gear"), "transform") == at_rest
}

test "a tab that was hidden takes up the run where it left off, with no rush of notes" {
  tab = open_tab("/")
  punch(tab, round)
  tab.click("Crank the box")
  wait(750ms)
  tab.hide()
  wait(1m)
  tab.show()
  wait(100ms)
  expect heard(after: 7) == "C5 D5"
  wait(5s)
  expect heard(after: 7) == "C5 D5 E5 C5 E5 C5 F5 D5 G5 E5 C5 E5 F5 G5"
}

test "a click on a played note sounds it as the comb does, and patching a hole is silent" {
  tab = open_tab("/#second-thoughts")
  punch(tab, "G5")
  tab.click(peg(6))
  tab.click(css(".played.wrong"))
  punch(tab, "G5")
  expect heard() == "G5 A4"
}

test "the duet can be stopped in the workshop, once its key has started it" {
  tab = open_tab("/#workshop")
  tab.press("h")
  wait(800ms)
  expect tab.is_enabled("Stop")
  tab.click("Stop")
  wait(8s)
  expect heard() == "C5"
}

type Starter = crank_key | hear_key | wheel

test "whatever starts the motor, on any box, Stop stops it" {
  set_time_limit(120s)
  tab = open_tab(each("/#echo", "/#workshop"))
  punch(tab, "G5")
  if each(false, true) { tab.click("Start over") }
  match Starter.all[each(0..Starter.all.size)] {
    :crank_key => tab.press("c")
    :hear_key => tab.press("h")
    :wheel => tab.click(css(".wheel"))
  }

  wait(500ms)
  expect tab.count(css(".playhead")) == 1 and tab.is_enabled("Stop")
  tab.click("Stop")
  wait(500ms)
  expect tab.count(css(".playhead")) == 0
}

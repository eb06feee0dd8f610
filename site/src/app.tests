import test_tabs { css, open_tab, wait }
import ./helpers { Silence, crank_to_the_end, heading, heard, place, punch, status }
import ./rules/music { pitch_name }
import ./rules/notation { read_design }
import ./rules/songbook { answers, songbook }
import ./rules/wording
import ./state/speaker { Speaker }

with test_tabs, Speaker = Silence {}

test "the example in README.md runs as shown" {
  tab = open_tab("/#still-water")
  expect status(tab) == "0 of 14 notes played."
  punch(tab, "A4 F4 A4 C5 B4 D5 E5")
  expect status(tab) == "7 of 14 notes played."
  place(tab, "comb", 5)
  expect status(tab) == "8 of 14 notes played, and 6 wrong."
  tab.click("Trace a wrong note")
  expect status(tab)
    == "A4 on beat 5 isn't in the duet. It comes from the hole A4 at step 1 and the comb on peg 5."
  place(tab, "twist", 3)
  expect status(tab) == "Every note matches. Crank the box to the end to finish."
  crank_to_the_end(tab)
  expect status(tab) == "The box passes! 14 notes from 7 holes. That earns the star."
}

test "a player goes through the whole songbook, and hears each duet from their own box" {
  set_time_limit(180s)
  tab = open_tab("/")
  tab.set_frame_rate(12)
  for at, puzzle in songbook {
    expect heading(tab) == puzzle.title
    answer = read_design(answers[at]) else panic("an answer can't be read")
    for hole in answer.holes { tab.click(wording.hole(hole)) }
    for peg, held in answer.pegs {
      if held is some(part) and puzzle.kit.bolted[peg] is none { place(tab, part.name, peg + 1) }
    }

    before = Speaker.pluck.calls.size
    tab.click("Crank the box")
    wait(8s)
    expect heard(after: before).words().list().sorted()
      == puzzle.duet.notes().map(note => pitch_name(note.pitch)).sorted()
    expect status(tab).ends_with("That earns the star.")
    tab.click("Next duet")
  }

  expect tab.count(css("[data-award=star]")) == 12
  expect heading(tab) == "Apprentice 1"
}

test "clicking at random never breaks the page" {
  set_time_limit(180s)
  tab = open_tab(each("/", "/#masterpiece", "/#workshop", "/#master-30"))
  tab.set_frame_rate(4)
  tab.run_random_steps(80)
}

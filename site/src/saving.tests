import test_tabs { BrowserTab, css, open_tab, wait }
import ./helpers {
  Silence, crank_to_the_end, heading, peg, place, punch, status, store_passes, store_text,
}
import ./rules/songbook { songbook }
import ./state/speaker { Speaker }

with test_tabs, Speaker = Silence {}

fn tally(tab: BrowserTab) -> Text { tab.texts(css(".tally"))[0] }

test "each duet keeps its own draft, across a reload" {
  tab = open_tab("/#echo")
  punch(tab, "G5 A5")
  tab.click(peg(4))
  tab.click("1. Brother John")
  expect tally(tab) == "0 of 7 holes" and tab.is_disabled("Undo")
  tab.reload()
  tab.click("2. Echo")
  expect status(tab) == "4 of 14 notes played."
}

test "a box earns its award only once it's cranked, and the next visit carries on from there" {
  tab = open_tab("/")
  punch(tab, "C5 D5 E5 C5 E5 F5 G5")
  expect tab.is_visible("1. Brother John") and not tab.is_visible("Next duet")
  crank_to_the_end(tab)
  expect status(tab) == "The box passes! 14 notes from 7 holes. That earns the star."
  expect tab.is_visible("1. Brother John, starred")
  expect heading(open_tab("/")) == "Echo"
  tab.click("Next duet")
  expect heading(tab) == "Echo" and status(tab) == "0 of 14 notes played."
}

test "a box that doesn't pass earns nothing" {
  tab = open_tab("/")
  punch(tab, "C5 D5 E5 C5 E5 F5")
  crank_to_the_end(tab)
  expect status(tab) == "Not yet. 12 of 14 notes played." and tab.is_visible("1. Brother John")
}

test "the star takes the fewest holes, and a worse box later doesn't take it away" {
  tab = open_tab("/#twinkle")
  place(tab, "twist", 3)
  for number in [1, 5] { place(tab, "comb", number) }
  punch(tab, "C5 C5 G5 G5 A5 A5 E5 E5")
  crank_to_the_end(tab)
  expect status(tab) == "The box passes! 16 notes from 8 holes. The star is for doing it with 4."
  expect tab.is_visible("9. Twinkle, passed")

  punch(tab, ".. C5 .. G5 .. A5 .. E5")
  for number in [2, 6] { place(tab, "comb", number) }
  crank_to_the_end(tab)
  expect tab.is_visible("9. Twinkle, starred")

  for _ in 0..6 { tab.click("Undo") }
  crank_to_the_end(tab)
  expect status(tab).starts_with("The box passes! 16 notes from 8 holes.")
  expect tab.is_visible("9. Twinkle, starred")
}

test "starting over can be undone and redone, and a refused move isn't a step" {
  tab = open_tab("/#echo")
  tab.click(peg(1))
  expect tab.is_disabled("Undo") and tab.is_disabled("Start over")
  punch(tab, "G5 A5")
  tab.click(peg(4))
  tab.click("Start over")
  expect tally(tab) == "0 of 7 holes" and tab.count(css(".comb")) == 1
  tab.click("Undo")
  expect status(tab) == "4 of 14 notes played."
  tab.click("Redo")
  tab.reload()
  expect tally(tab) == "0 of 7 holes"
}

test "Undo doesn't follow the player to another duet, even if its box is the very same" {
  tab = open_tab("/")
  for address in ["/#gift-0i-c________c___", "/#gift-0a-c________c___"] {
    tab.visit(address)
    punch(tab, "G5")
  }

  expect tab.is_enabled("Undo")
  tab.back()
  expect tally(tab) == "1 of 1 holes" and tab.is_disabled("Undo")
}

test "a pass without the star is enough for the next visit to move on" {
  tab = open_tab("/")
  store_passes(tab, songbook[..9])
  next = open_tab("/")
  expect next.is_visible("9. Twinkle, passed") and heading(next) == "There and Back"
}

test "two tabs that are cranked at once each keep their own award" {
  first = open_tab("/")
  second = open_tab("/#echo")
  punch(first, "C5 D5 E5 C5 E5 F5 G5")
  punch(second, "G5 A5 F5 E5 C5 A4 C5")
  second.click(peg(4))
  for tab in [first, second] { tab.click("Crank the box") }
  wait(6s)
  for tab in [first, second, open_tab("/")] {
    expect tab.texts(css("[data-award=star]")) == ["1", "2"]
    expect tab.count(css("[data-award=not_yet]")) == 10
  }
}

test "two tabs share a draft, and neither can undo the other's work" {
  first = open_tab("/#echo")
  second = open_tab("/#echo")
  elsewhere = open_tab("/#crab")
  punch(elsewhere, "C5")
  punch(first, "G5")
  punch(second, ".. A5")
  expect tally(first) == "2 of 7 holes" and first.is_disabled("Undo")
  expect tally(elsewhere) == "1 of 7 holes" and elsewhere.is_enabled("Undo")
}

test "a saved draft with parts that the puzzle doesn't give is thrown out" {
  tab = open_tab("/#echo")
  store_text(tab, each(`{"drafts": {"echo": "0i-cccc__"}}`, "nonsense"))
  tab.reload()
  expect tally(tab) == "0 of 7 holes" and tab.count(css(".comb")) == 1
}

test "what the first release saved is still read, and playing on keeps it" {
  tab = open_tab("/#echo")
  saved = `{"drafts":{"echo":"0i1j-c__c__"},"fewest_holes":{"crab":7,"twinkle":8}}`
  store_text(tab, saved)
  tab.reload()
  expect status(tab) == "4 of 14 notes played."
  punch(tab, ".. .. F5 E5 C5 A4 C5")
  crank_to_the_end(tab)
  tab.reload()
  expect tab.texts(css("[data-award=star]")) == ["2", "4"]
  expect tab.texts(css("[data-award=passed]")) == ["9"]
}

test "the game can still be played when nothing can be saved" {
  tab = open_tab("/")
  tab.set_storage_full(true)
  punch(tab, "C5 D5 E5 C5 E5 F5 G5")
  crank_to_the_end(tab)
  expect status(tab).starts_with("The box passes!")
}

// Playing the cabinet's duets, and finding them by address and in order.
import test_tabs { css, open_tab }
import ./helpers {
  Silence, build, crank_to_the_end, heading, labels, punch, saved_text, shown_box, small_box,
  status, store_draft, store_passes, store_text,
}
import ./rules/drawers
import ./rules/repertoire { repertoire }
import ./state/speaker { Speaker }

with test_tabs, Speaker = Silence {}

const notice = "That link doesn't lead to a duet, so here is another."

test "Apprentice 1 passes with six holes and takes no seventh, and four earn a star that stays" {
  set_time_limit(120s)
  tab = open_tab("/#apprentice-01")
  expect tab.title() == "Apprentice 1 · The Twisted Music Box" and tab.count(css(".wanted")) == 12
  six = "G4 1, G4 2, A4 3, A4 4, A5 4, G5 6"
  build(tab, six, "c___c")
  crank_to_the_end(tab)
  expect status(tab) == "The box passes! 12 notes from 6 holes. The star is for doing it with 4."
  tab.click("F4 at step 8")
  expect tab.is_visible("You're out of holes. Click one to patch it, and punch it somewhere else.")
  expect tab.texts(css(".tally")) == ["6 of 6 holes"]

  tab.click("Start over")
  build(tab, "G4 1, A4 3, G4 5, A4 7", "cctc")
  crank_to_the_end(tab)
  expect status(tab) == "The box passes! 12 notes from 4 holes. That earns the star."

  tab.click("Start over")
  build(tab, six, "c___c")
  crank_to_the_end(tab)
  expect status(tab).starts_with("The box passes! 12 notes from 6 holes.")
  expect saved_text(tab).contains(`"fewest_holes":{"apprentice-01":4}`)
}

test "Journeyman 1 passes with eight holes, earns the star with four, and hints at both" {
  set_time_limit(120s)
  tab = open_tab("/#journeyman-01")
  build(tab, "B5 1, F4 3, A5 4, F5 5, G4 6, E5 6, B4 7, C5 8", "ct__c")
  crank_to_the_end(tab)
  expect status(tab) == "The box passes! 16 notes from 8 holes. The star is for doing it with 4."
  tab.click("Start over")
  build(tab, "B5 1, A5 4, F5 5, E5 6", "ctc_ctc")
  crank_to_the_end(tab)
  expect status(tab) == "The box passes! 16 notes from 4 holes. That earns the star."

  for button in ["Hint", "Another hint", "Another hint"] { tab.click(button) }
  expect tab.is_disabled("Another hint")
  expect tab.texts(css(".hint")) == [
    "For a plain pass, the combs go on pegs 1 and 5.",
    "For the star, the combs go on pegs 1, 3, 5 and 7.",
    "With those combs, twists go on pegs 2 and 6.",
  ]
}

test "Master 1 passes with ten holes, and earns the star with five" {
  set_time_limit(120s)
  tab = open_tab("/#master-01")
  build(tab, "B4 1, C5 2, A4 3, F5 3, E5 4, G5 5, F4 6, A5 6, G4 7, B5 7", "cr____c")
  crank_to_the_end(tab)
  expect status(tab) == "The box passes! 20 notes from 10 holes. The star is for doing it with 5."
  tab.click("Start over")
  build(tab, "B4 1, C5 2, A4 3, F4 6, G4 7", "ctcrctc")
  crank_to_the_end(tab)
  expect status(tab) == "The box passes! 20 notes from 5 holes. That earns the star."
}

test "a wrong note in a cabinet duet is traced to its hole and its comb" {
  tab = open_tab("/#apprentice-01")
  build(tab, "G4 1", "ctc")
  tab.click("Trace a wrong note")
  expect status(tab)
    == "A5 on beat 3 isn't in the duet. It comes from the hole G4 at step 1 and the comb on peg 3."
}

test "no address opens the first duet that isn't passed, or Brother John if all are" {
  (passed, address) = each(
    (11, "masterpiece"),
    (12, "apprentice-01"),
    (42, "journeyman-01"),
    (101, "master-30"),
    (102, "brother-john"),
  )

  store_passes(open_tab("/#workshop"), repertoire[..passed])
  tab = open_tab("/")
  expect tab.address() == "/#{address}" and not tab.is_visible(notice)
}

test "Next duet leads from drawer to drawer, and gives way to Make your own after the last" {
  set_time_limit(120s)
  (id, answer, link, next) = each(
    ("masterpiece", "0e1f2h3j5k6i-c_r_c_t_c_r_c", "Next duet", "Apprentice 1"),
    ("apprentice-30", drawers.apprentice[29].0[..], "Next duet", "Journeyman 1"),
    ("journeyman-09", drawers.journeyman[8].1[..], "Next duet", "Journeyman 10"),
    ("journeyman-30", drawers.journeyman[29].1[..], "Next duet", "Master 1"),
    ("master-30", drawers.master[29].0[..], "Make your own", "The Workshop"),
    ("gift-0i-c________c___", "0i-c________c___", "Make your own", "The Workshop"),
  )

  tab = open_tab("/#{id}")
  store_draft(tab, id, answer)
  crank_to_the_end(tab)
  expect tab.texts(css(".report a")) == [link]
  tab.click(link)
  expect heading(tab) == next
}

test "any other number or spelling gets the notice" {
  ending =
    each("master-3", "master-00", "master-31", "master-030", "master-", "Master-01", "cabinet")
  tab = open_tab("/#{ending}")
  expect tab.is_visible(notice) and heading(tab) == "Brother John"
}

// In a friend's link, "_" is another spelling of "o".
test "a misspelled address gets the notice, even if the duet that it's like is the one to open" {
  store_passes(open_tab("/#workshop"), repertoire[..42])
  tab = open_tab(each("/#j_urneyman-01", "/#journeyman-0", "/#journeyman-1", "/#journeyman_01"))
  expect tab.is_visible(notice) and heading(tab) == "Journeyman 1"
}

test "Master 30 has the same notes in two fresh browsers" {
  shown = ["first", "second"].map(browser => {
    tab = open_tab("/#master-30", browser: browser)
    expect heading(tab) == "Master 30" and not tab.is_visible(notice)
    labels(tab, ".wanted")
  })

  expect shown[0].size == 20 and shown[0] == shown[1]
}

test "each cabinet duet has its own draft and cleared box, and what was saved before is kept" {
  tab = open_tab("/#apprentice-01")
  saved = `
    {"drafts":{"echo":"0i1j2h3g4e5c6e-c__c__","workshop":"-_____________"},
    "fewest_holes":{"echo":7},
    "cleared":{"workshop":"0g2i5e-c_c__________"}}
    `
  store_text(tab, saved)
  punch(tab, "G4")
  tab.visit("/#journeyman-01")
  punch(tab, "B5")
  tab.visit("/#apprentice-01")
  tab.click("Start over")
  tab.reload()
  expect shown_box(tab) == ""
  tab.click("Undo")
  expect shown_box(tab) == "G4 at step 1"
  tab.visit("/#journeyman-01")
  expect shown_box(tab) == "B5 at step 1"

  // The next duet in a drawer has the same kit, so the box would fit there.
  tab.visit(each("/#master-01", "/#apprentice-02"))
  expect shown_box(tab) == "" and tab.is_disabled("Undo")
  tab.click("2. Echo, starred")
  expect status(tab).starts_with("Every note matches.")
  tab.click("Workshop")
  tab.click("Undo")
  expect shown_box(tab) == small_box
}

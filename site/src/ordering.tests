// The same holes and parts are one puzzle, whatever order the holes were punched in.
import test_tabs { BrowserTab, css, open_blank_tab, open_tab }
import ./helpers {
  Silence, build, copy_address, crank_to_the_end, heading, punch, saved_text, shown_box, small_box,
  status, store_text,
}
import ./state/speaker { Speaker }

with test_tabs, Speaker = Silence {}

const in_order = "/#gift-0g2i5e-cocoooooooooo"
const repunched = "/#gift-2i5e0g-cocoooooooooo"
const one_award = `"fewest_holes":{"gift-0g2i5e-c_c__________":3}`

fn copy_box(holes: Str) -> Text {
  maker = open_tab("/#workshop")
  maker.click("Start over")
  build(maker, holes, "c_c")
  copy_address(maker)
}

test "a copied link lists the holes by step" {
  holes = each(
    "E5 1, G5 3, C5 6",
    "E5 1, C5 6, G5 3",
    "G5 3, E5 1, C5 6",
    "G5 3, C5 6, E5 1",
    "C5 6, E5 1, G5 3",
    "C5 6, G5 3, E5 1",
  )
  expect copy_box(holes) == "gift-0g2i5e-cocoooooooooo"
}

test "within a step, a copied link lists the holes from low to high" {
  expect copy_box("G5 1, C5 1") == "gift-0e0i-cocoooooooooo"
}

test "links in any order, named or not, share one draft, one cleared box and one award" {
  set_time_limit(120s)
  first = open_tab(repunched)
  punch(first, "E5")
  named = "/#named-Moonlight-gift-5e2i0g-cocoooooooooo"
  tabs = [first, open_tab(in_order), open_tab("/#gift-5e0g2i-c_c__________"), open_tab(named)]
  for tab in tabs {
    expect shown_box(tab) == "E5 at step 1" and tab.count(css(".toast")) == 0
  }

  expect heading(tabs[3]) == "Moonlight"
  expect tabs.map(tab => tab.address()) == [in_order, in_order, in_order, named]

  at = each(0..4)
  tabs[at].click("Start over")
  for tab in tabs { expect shown_box(tab) == "" }
  tabs[(at + 1) % 4].click("Undo")
  for tab in tabs { expect shown_box(tab) == "E5 at step 1" }

  build(tabs[at], "G5 3, C5 6", "c_c")
  crank_to_the_end(tabs[at])
  expect status(tabs[at]).ends_with("That earns the star.")
  expect saved_text(first).contains(one_award)
}

// The saves below stand for an earlier release's, so they're written out.
fn open_with(saved: Str) -> BrowserTab {
  tab = open_blank_tab()
  store_text(tab, saved)
  tab.visit(repunched)
  tab
}

test "a star that was earned under another order is still there, and Start over clears its box" {
  saved = `
    {"drafts":{"gift-2i5e0g-c_c__________":"0g2i5e-c_c__________"},
    "fewest_holes":{"gift-2i5e0g-c_c__________":3},
    "cleared":{}}
    `
  tab = open_with(saved)
  for link in [repunched, in_order] { expect shown_box(open_tab(link)) == small_box }
  expect saved_text(tab).contains(`-c_c__________":3`)

  tab.click("Start over")
  tab.reload()
  for link in [repunched, in_order] { expect shown_box(open_tab(link)) == "" }
  expect saved_text(tab).contains(one_award)
  open_tab(each(repunched, in_order)).click("Undo")
  expect shown_box(tab) == small_box and saved_text(tab).contains(one_award)
}

test "of several orders, the best record is kept, with the fullest draft and no other's Undo" {
  saved = `
    {"drafts":{DRAFTS},
    "fewest_holes":{
      "gift-2i0g5e-c_c__________":4,
      "gift-5e0g2i-c_c__________":3,
      "gift-0g5e2i-c_c__________":5},
    "cleared":{"gift-2i5e0g-c_c__________":"0g2i5e-c_c__________"}}
    `
  drafts: List<Text> = [
    `"gift-0g2i5e-c_c__________":"0g-_____________"`,
    `"gift-5e2i0g-c_c__________":"7a6b-c____________"`,
    `"gift-2i5e0g-c_c__________":"-_____________"`,
  ]

  // Each draft takes its turn at coming first.
  first = each(0..3)
  tab = open_with(saved.replace("DRAFTS", (drafts[first..] + drafts[..first]).join(",")))
  expect shown_box(tab) == "G4 at step 7, F4 at step 8, Peg 1: comb" and tab.is_disabled("Undo")
  tab.click("G4 at step 7")
  expect saved_text(tab)
    == `{"drafts":{"gift-0g2i5e-c_c__________":"7a-c____________"},` + one_award + `,"cleared":{}}`
}

test "if every order's draft is bare, Undo brings back the fullest cleared box" {
  saved = `
    {"drafts":{
      "gift-0g2i5e-c_c__________":"-_____________",
      "gift-5e2i0g-c_c__________":"-_____________",
      "gift-2i5e0g-c_c__________":"-_____________"},
    "fewest_holes":{},
    "cleared":{
      "gift-5e2i0g-c_c__________":"0g-_____________",
      "gift-2i5e0g-c_c__________":"0g2i5e-c_c__________"}}
    `
  tab = open_with(saved)
  expect shown_box(tab) == ""
  tab.click("Undo")
  expect shown_box(tab) == small_box
}

test "of two drafts that are as full, the one that was begun first is kept" {
  saved = `
    {"drafts":{
      "gift-5e2i0g-c_c__________":"0g-_____________",
      "gift-0g2i5e-c_c__________":"7a-_____________"},
    "fewest_holes":{},
    "cleared":{}}
    `
  tab = open_with(saved)
  expect shown_box(tab) == "E5 at step 1"
}

test "a star that an earlier release saves in another tab is kept by this tab's next save" {
  tab = open_tab(in_order)
  out_of_order = `{"fewest_holes":{"gift-2i5e0g-c_c__________":3}}`
  store_text(tab, out_of_order, is_heard: each(false, true))
  punch(tab, "E5")
  expect saved_text(tab).contains(one_award)
}

test "parts count toward the fullest draft, and what's under an id that isn't a gift's is kept" {
  tab = open_blank_tab()
  saved = `
    {"drafts":{
      "gift-2i5e0g-c_c__________":"0g2i-_____________",
      "gift-5e0g2i-c_c__________":"0g-c_c__________",
      "gift-nonsense":"0g-_"},
    "fewest_holes":{"gift-nonsense":2}}
    `
  store_text(tab, saved)
  tab.visit(in_order)
  expect shown_box(tab) == "E5 at step 1, Peg 1: comb, Peg 3: comb"
  tab.click("G5 at step 3")
  expect saved_text(tab)
    == `{"drafts":{"gift-0g2i5e-c_c__________":"0g2i-c_c__________","gift-nonsense":"0g-_"},`
      + `"fewest_holes":{"gift-nonsense":2},"cleared":{}}`
}

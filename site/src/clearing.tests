// Start over, and bringing back the box that it cleared.
import test_tabs { css, open_tab }
import ./helpers {
  Save, Silence, build_small_box, peg, place, punch, saved_text, shown_box, small_box, store_save,
  store_text, stored_save,
}
import ./rules/drawers
import ./rules/songbook { answers, songbook }
import ./state/speaker { Speaker }

with test_tabs, Speaker = Silence {}

test "a cleared box comes back after a visit and a reload, and Redo clears it like Start over" {
  tab = open_tab("/#workshop")
  build_small_box(tab)
  tab.click("Start over")
  tab.click("2. Echo")
  tab.reload()
  tab.click("Workshop")
  expect shown_box(tab) == "" and tab.is_enabled("Undo")
  tab.click("Undo")
  expect shown_box(tab) == small_box
  tab.click("Redo")
  expect shown_box(tab) == ""
  tab.reload()
  tab.click("Undo")
  expect shown_box(tab) == small_box
  tab.reload()
  expect shown_box(tab) == small_box and tab.is_disabled("Undo")
}

test "each duet remembers its own cleared box" {
  tab = open_tab("/#echo")
  punch(tab, "G5")
  place(tab, "comb", 4)
  tab.click("Start over")
  tab.click("Workshop")
  build_small_box(tab)
  tab.click("Start over")
  tab.reload()
  tab.click("Undo")
  expect shown_box(tab) == small_box
  tab.click("2. Echo")
  expect shown_box(tab) == "Peg 1: bolted comb"
  tab.click("Undo")
  expect shown_box(tab) == "G5 at step 1, Peg 1: bolted comb, Peg 4: comb"
}

test "once a cleared box is changed, Undo lasts only until a reload" {
  tab = open_tab("/#workshop")
  build_small_box(tab)
  tab.click("Start over")
  tab.click("F4 at step 8")
  if each(false, true) {
    tab.reload()
    expect shown_box(tab) == "F4 at step 8" and tab.is_disabled("Undo")
  } else {
    for _ in 0..2 { tab.click("Undo") }
    expect shown_box(tab) == small_box
  }
}

test "either tab can undo Start over, until one of them changes the box" {
  first = open_tab("/#workshop")
  build_small_box(first)
  second = open_tab("/#workshop")
  first.click("Start over")
  for tab in [first, second] { expect shown_box(tab) == "" and tab.is_enabled("Undo") }
  second.click("F4 at step 8")
  expect shown_box(first) == "F4 at step 8" and first.is_disabled("Undo")
}

test "on every duet, a full box comes back whole after a reload, and no award changes" {
  set_time_limit(120s)
  sample = "1e2d4b5c7e-c_t_c__r_c_tc"
  var drafts = List.filled_by(songbook.size, at => (songbook[at].id, Text(answers[at])))
  drafts.push(("apprentice-01", drawers.apprentice[0].0))
  drafts.push(("journeyman-07", drawers.journeyman[6].0))
  drafts.push(("master-30", drawers.master[29].0))
  drafts.push(("gift-{sample}", sample))
  drafts.push(("workshop", "7k0a6j1b5i2c4h3d3g4e2f5a-ctrctr_ctr__c"))
  (id, code) = drafts[each(0..drafts.size)]
  var save = Save {}
  save.drafts[id] = code
  save.fewest_holes[id] = 6

  tab = open_tab("/#{id}")
  store_text(tab, `{}`)
  bare = shown_box(tab)
  store_save(tab, save)
  full = shown_box(tab)
  tab.click("Start over")
  tab.reload()
  expect shown_box(tab) == bare and stored_save(tab).fewest_holes == save.fewest_holes
  tab.click("Undo")
  expect shown_box(tab) == full
  expect stored_save(tab) == save
}

test "a part that's dragged out of the tray and back is no change to a cleared box" {
  set_time_limit(120s)
  tab = open_tab("/#echo")
  punch(tab, "G5")
  tab.click("Start over")
  tab.point_at(css("#tray-comb"), 10.0, 10.0)
  tab.pointer_down()
  tab.point_at(peg(4), 10.0, 10.0)
  expect shown_box(tab) == "Peg 1: bolted comb, Peg 4: comb"
  tab.point_at(css("h1"), 10.0, 10.0)
  tab.pointer_up()
  tab.reload()
  tab.click("Undo")
  expect shown_box(tab) == "G5 at step 1, Peg 1: bolted comb"
}

test "Undo, Redo and Start over lose nothing that another tab has saved, even before it's heard" {
  tab = open_tab("/#echo")
  punch(tab, "G5")
  tab.click("Start over")
  button = each("Undo", "Redo", "Start over")
  if button != "Undo" { tab.click("Undo") }

  store_text(tab, `{"drafts":{"echo":"7a-c_____"}}`, is_heard: false)
  tab.click(button)
  if each(false, true) { tab.reload() }
  if button == "Start over" { tab.click("Undo") }
  expect shown_box(tab) == "F4 at step 8, Peg 1: bolted comb"
}

test "a tab that finds a box bare again, after missing another tab's work, has that tab's Undo" {
  (tab, elsewhere) = (open_tab("/#echo"), open_tab("/#echo", browser: "elsewhere"))
  punch(tab, "G5")
  tab.click("Start over")
  is_cleared = each(false, true)
  elsewhere.click("F4 at step 8")
  elsewhere.click(if is_cleared { "Start over" } else { "F4 at step 8" })

  store_text(tab, saved_text(elsewhere))
  if is_cleared {
    tab.click("Undo")
    expect shown_box(tab) == "F4 at step 8, Peg 1: bolted comb"
  }

  expect tab.is_disabled("Undo")
}

test "when nothing can be saved, a cleared box still comes back after a visit to another duet" {
  tab = open_tab("/#workshop")
  tab.set_storage_full(true)
  build_small_box(tab)
  for button in ["Start over", "2. Echo", "Workshop", "Undo", "Redo", "Undo"] { tab.click(button) }
  expect shown_box(tab) == small_box
  expect tab.is_visible("Your changes couldn't be saved on this device.")
}

// Puzzles that their maker has named.
import test_tabs { BrowserTab, css, open_tab }
import ./helpers { Silence, build, crank_to_the_end, punch, shown_box, small_box, status }
import ./state/speaker { Speaker }

with test_tabs, Speaker = Silence {}

const unnamed = "/#gift-0g2i5e-cocoooooooooo"
const moonlight = "/#named-Moonlight-gift-0g2i5e-cocoooooooooo"
const opus = "/#named-Opus7-gift-0g2i5e-cocoooooooooo"

fn expect_headed(tab: BrowserTab, name: Str) {
  expect tab.texts(css("h2")) == [name] and tab.title() == "{name} · The Twisted Music Box"
  expect tab.count(css(".toast")) == 0
}

test "one box under any name, or none, has one draft and one award" {
  set_time_limit(120s)
  tab = open_tab(moonlight)
  punch(tab, "E5")
  tab.visit(opus)
  expect_headed(tab, "Opus7")
  expect shown_box(tab) == "E5 at step 1" and tab.is_enabled("Undo")
  build(tab, "G5 3, C5 6", "c_c")
  crank_to_the_end(tab)
  expect status(tab).ends_with("That earns the star.")

  for (address, name) in [(moonlight, "Moonlight"), (unnamed, "A Friend's Duet")] {
    tab.visit(address)
    expect_headed(tab, name)
    expect shown_box(tab) == small_box and tab.address() == address
  }

  saved = tab.stored(:local, "music-box") else ""
  expect saved.contains(`"fewest_holes":{"gift-0g2i5e-c_c__________":3}`)
  expect saved.count("gift-") == 2
    and not saved.contains("Moonlight")
    and not saved.contains("Opus")
  tab.back()
  expect_headed(tab, "Moonlight")
}

test "tabs with different names share a cleared box, and each keeps its own heading" {
  (first, second) = (open_tab(moonlight), open_tab(opus))
  punch(first, "E5")
  second.click("Start over")
  expect shown_box(first) == ""
  first.reload()
  first.click("Undo")
  expect shown_box(second) == "E5 at step 1"
  expect_headed(first, "Moonlight")
  expect_headed(second, "Opus7")
}

test "a named link that's cut anywhere gets the notice, and its name heads nothing" {
  set_time_limit(120s)
  whole = "named20-Blue-Moon-gift-0g2i5e-cocoooooooooo"
  tab = open_tab("/#{whole}")
  expect_headed(tab, "Blue Moon")
  tab.visit("/#{whole.first_bytes(each(1..whole.size))}")
  expect tab.has_text(css(".toast"), "That link doesn't lead to a duet")
  expect tab.texts(css("h2")) == ["Brother John"] and tab.address() == "/#brother-john"
}

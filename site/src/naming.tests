// Puzzles that their maker has named.
import test_tabs { BrowserTab, css, open_tab, role, wait }
import ./helpers {
  Silence, build, build_small_box, copy_address, crank_to_the_end, heading, heard, labels, punch,
  saved_text, shown_box, small_box, status, survives_chat,
}
import ./state/speaker { Speaker }

with test_tabs, Speaker = Silence {}

const unnamed = "/#gift-0g2i5e-cocoooooooooo"
const moonlight = "/#named-Moonlight-gift-0g2i5e-cocoooooooooo"
const opus = "/#named-Opus7-gift-0g2i5e-cocoooooooooo"

fn expect_headed(tab: BrowserTab, name: Str) {
  expect heading(tab) == name and tab.title() == "{name} · The Twisted Music Box"
  expect tab.count(css(".toast")) == 0
}

fn open_small_box() -> BrowserTab {
  maker = open_tab("/#workshop", browser: "maker")
  build_small_box(maker)
  maker
}

fn copy_as(maker: BrowserTab, typed: Str) -> Text {
  maker.type("Name", typed)
  "/#{copy_address(maker)}"
}

test "a named link opens the maker's duet under that name, and again after a reload" {
  link = copy_as(open_small_box(), "Moonlight")
  expect link.contains("Moonlight")
  friend = open_tab(link)
  for _ in 0..2 {
    expect_headed(friend, "Moonlight")
    expect friend.address() == link and not friend.is_visible("Name")
    expect shown_box(friend) == "" and friend.texts(css(".tally")) == ["0 of 3 holes"]
    expect labels(friend, ".well") == ["comb, 2 left", "half twist, 0 left", "reversal, 0 left"]
    expect labels(friend, ".wanted").sorted() == [
      "Wanted: C5 on beat 6",
      "Wanted: C5 on beat 8",
      "Wanted: E5 on beat 1",
      "Wanted: E5 on beat 3",
      "Wanted: G5 on beat 3",
      "Wanted: G5 on beat 5",
    ]
    friend.reload()
  }
}

test "spaces at either end are dropped, and with no name the link and its title are as they were" {
  maker = open_small_box()
  expect copy_as(maker, "  Moonlight ") == moonlight and maker.value("Name") == "  Moonlight "
  expect copy_as(maker, "Opus7") == opus
  for blank in ["   ", "\u{a0}\u{3000}", ""] { expect copy_as(maker, blank) == unnamed }
  for link in [unnamed, "/#gift-0g2i5e-c_c__________"] {
    expect_headed(open_tab(link), "A Friend's Duet")
  }
}

test "whatever is typed, the link is safe in a chat and the friend sees that very name" {
  set_time_limit(120s)
  maker = open_small_box()
  names: List<Text> = [
    "Clair de Lune",
    "Für_Elise, *No. 2*!",
    "100%20 #1? a/b&c=d+e",
    "<b>Bold</b> \"it's\"",
    "Луна 月 ירח",
    "gift-0a-ccooooooooooo",
    "A Friend's Duet",
    "👩‍👩‍👧".repeat(30),
  ]
  for name in names {
    link = copy_as(maker, name)
    expect survives_chat(link.trim_prefix("/#"))
    friend = open_tab(link)
    expect_headed(friend, name)
    expect friend.address() == link and labels(friend, ".wanted") == labels(maker, ".wanted")
  }
}

test "the field keeps thirty characters, and they are the friend's heading" {
  maker = open_small_box()
  link = copy_as(maker, "Supercalifragilisticexpialidocious")
  expect maker.value("Name") == "Supercalifragilisticexpialidoc"
  expect_headed(open_tab(link), "Supercalifragilisticexpialidoc")
  maker.press_in("Name", "x")
  expect maker.value("Name") == "Supercalifragilisticexpialidoc"
}

test "while the page says that the link is copied, the box can be named again and copied again" {
  set_time_limit(120s)
  maker = open_small_box()
  (width, height) = each((320, 568), (390, 800), (1280, 800), (1920, 1080))
  maker.resize(width, height)
  expect copy_as(maker, "Moonlight") == moonlight
  sounded = Speaker.pluck.calls.size
  maker.click("Name")
  maker.press("ctrl+a")
  for key in "Hatchback".chars { maker.press("{key}") }
  wait(1s)
  expect maker.has_text(css(".toast"), "The link is copied.")
  expect maker.value("Name") == "Hatchback" and heard(after: sounded) == ""
  expect copy_address(maker) == "named-Hatchback-gift-0g2i5e-cocoooooooooo"
}

test "typing sets off no key, and the field keeps its text until a reload" {
  tab = open_small_box()
  (sounded, saved) = (Speaker.pluck.calls.size, saved_text(tab))
  tab.focus("Name")
  for key in "Hatchback".chars { tab.press("{key}") }
  wait(2s)
  expect tab.value("Name") == "Hatchback" and heard(after: sounded) == ""
  expect tab.count(css(".playhead")) == 0 and saved_text(tab) == saved

  tab.click("B5 at step 8")
  tab.click("Undo")
  expect shown_box(tab) == small_box and tab.value("Name") == "Hatchback"
  tab.click("Start over")
  tab.click("2. Echo")
  tab.click("Workshop")
  tab.click("Undo")
  expect shown_box(tab) == small_box and tab.value("Name") == "Hatchback"
  tab.reload()
  expect shown_box(tab) == small_box and tab.value("Name") == ""
}

test "in the field, the keys for help, Undo and Escape leave the page alone" {
  tab = open_small_box()
  punch(tab, "B5 .. .. .. .. .. .. B5")
  tab.press("t")
  (box, traced) = (shown_box(tab), status(tab))
  expect traced.contains("is a third voice")
  for key in ["?", "ctrl+z", "escape"] { tab.press_in("Name", key) }
  expect shown_box(tab) == box and status(tab) == traced and tab.count(role(:dialog)) == 0
  tab.press_in("Crank the box", "escape")
  expect status(tab) != traced
}

test "typing doesn't stop a run" {
  tab = open_small_box()
  sounded = Speaker.pluck.calls.size
  tab.click("Crank the box")
  wait(1s)
  tab.type("Name", "Moonlight")
  wait(8s)
  expect heard(after: sounded).words().list().size == 6
}

test "one box under any name, or none, has one draft and one award" {
  set_time_limit(120s)
  tab = open_tab(moonlight)
  punch(tab, "E5")
  tab.visit(opus)
  expect_headed(tab, "Opus7")
  expect shown_box(tab) == "E5 at step 1" and tab.is_enabled("Undo")
  build(tab, "G5 3, C5 6", "c_c")
  crank_to_the_end(tab)
  expect status(tab).ends_with("That earns the star.")

  for (address, name) in [(moonlight, "Moonlight"), (unnamed, "A Friend's Duet")] {
    tab.visit(address)
    expect_headed(tab, name)
    expect shown_box(tab) == small_box and tab.address() == address
  }

  saved = saved_text(tab)
  expect saved.contains(`"fewest_holes":{"gift-0g2i5e-c_c__________":3}`)
  expect saved.count("gift-") == 2
    and not saved.contains("Moonlight")
    and not saved.contains("Opus")
  tab.back()
  expect_headed(tab, "Moonlight")
}

test "tabs with different names share a cleared box, and each keeps its own heading" {
  (first, second) = (open_tab(moonlight), open_tab(opus))
  punch(first, "E5")
  second.click("Start over")
  expect shown_box(first) == ""
  first.reload()
  first.click("Undo")
  expect shown_box(second) == "E5 at step 1"
  expect_headed(first, "Moonlight")
  expect_headed(second, "Opus7")
}

test "a named link that's cut anywhere gets the notice, and its name heads nothing" {
  set_time_limit(120s)
  whole = "named20-Blue-Moon-gift-0g2i5e-cocoooooooooo"
  tab = open_tab("/#{whole}")
  expect_headed(tab, "Blue Moon")
  tab.visit("/#{whole.first_bytes(each(1..whole.size))}")
  expect tab.has_text(css(".toast"), "That link doesn't lead to a duet")
  expect heading(tab) == "Brother John" and tab.address() == "/#brother-john"
}

test "a link that's changed in its holes is another duet, and one that's changed in its name isn't" {
  set_time_limit(120s)
  tab = open_tab(moonlight)
  punch(tab, "E5")
  tab.visit("/#named-Moonlight-gift-0g2i5f-cocoooooooooo")
  expect_headed(tab, "Moonlight")
  expect shown_box(tab) == ""
  expect labels(tab, ".wanted").sorted() == [
    "Wanted: D5 on beat 6",
    "Wanted: D5 on beat 8",
    "Wanted: E5 on beat 1",
    "Wanted: E5 on beat 3",
    "Wanted: G5 on beat 3",
    "Wanted: G5 on beat 5",
  ]

  // `texts` reads a line break as a space, so it's the heading's height that shows one.
  one_line = tab.bounding_box(css("h2")).height
  with_line_break = "/#named0a-Moon-light-gift-0g2i5e-cocoooooooooo"
  tab.visit(with_line_break)
  expect_headed(tab, "Moon light")
  expect tab.bounding_box(css("h2")).height.is_near(2.0 * one_line, 1.0)
  expect shown_box(tab) == "E5 at step 1" and tab.address() == with_line_break
}

test "a paste that overfills the field cuts off its end, and the name drops the space that's left" {
  set_time_limit(120s)
  maker = open_small_box()
  maker.type("Name", "Variations on a Theme, No 12")
  maker.press_in("Name", "home")
  maker.paste("Name", "Six ")
  expect maker.value("Name") == "Six Variations on a Theme, No "
  expect_headed(open_tab("/#{copy_address(maker)}"), "Six Variations on a Theme, No")
}

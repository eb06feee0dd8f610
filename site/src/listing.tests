// The list of the cabinet's drawers.
import test_tabs { BrowserTab, css, open_tab, role }
import ./helpers {
  Silence, build, crank_to_the_end, heading, open_touch_tab, punch, shown_box, store_text,
}
import ./state/speaker { Speaker }

with test_tabs, Speaker = Silence {}

fn counts(tab: BrowserTab) -> List<Text> { tab.texts(css(".counts")) }

fn is_list_open(tab: BrowserTab) -> Bool { tab.count(role(:dialog)) == 1 }

test "the list shows another tab's awards at once, and again after a reload" {
  set_time_limit(120s)
  tab = open_tab("/")
  tab.click("Cabinet")
  expect tab.texts(css(".drawer h3")) == ["Apprentice", "Journeyman", "Master"]
  expect counts(tab) == List.filled(3, "0 of 30 passed, 0 starred")
  expect tab.count(css(".drawer [data-award=not_yet]")) == 90

  other = open_tab("/#apprentice-01")
  build(other, "G4 1, A4 3, G4 5, A4 7", "cctc")
  crank_to_the_end(other)
  other.visit("/#journeyman-01")
  build(other, "B5 1, F4 3, A5 4, F5 5, G4 6, E5 6, B4 7, C5 8", "ct__c")
  crank_to_the_end(other)
  for _ in 0..2 {
    expect counts(tab)
      == ["1 of 30 passed, 1 starred", "1 of 30 passed, 0 starred", "0 of 30 passed, 0 starred"]
    expect tab.name_of(css("[data-award=star]")) == "Apprentice 1, starred"
    expect tab.name_of(css("[data-award=passed]")) == "Journeyman 1, passed"
    tab.reload()
    tab.click("Cabinet")
  }

  expect heading(open_tab("/")) == "Brother John"
}

test "a drawer counts its own duets by its own star, and no others" {
  tab = open_tab("/")
  saved = `
    {"fewest_holes":{"apprentice-30":6,"journeyman-01":5,"journeyman-30":4,
      "master-01":5,"master-17":10,"master-30":5,"master-31":5,"masterpiece":6}}
    `
  store_text(tab, saved)
  tab.click("Cabinet")
  expect counts(tab)
    == ["1 of 30 passed, 0 starred", "2 of 30 passed, 1 starred", "3 of 30 passed, 2 starred"]
}

test "any duet opens from the list, and Cabinet is then the open entry" {
  tab = open_tab("/#echo")
  (name, address) = each(
    ("Apprentice 1", "apprentice-01"),
    ("Journeyman 7", "journeyman-07"),
    ("Master 30", "master-30"),
  )
  tab.click("Cabinet")
  tab.click(name)
  expect not is_list_open(tab) and heading(tab) == name and tab.address() == "/#{address}"
  expect tab.texts(css("[aria-current]")) == ["Cabinet"]
  tab.back()
  expect tab.texts(css("[aria-current]")) == ["2"]
}

test "a look at the list costs no Undo, and no key reaches the box behind it" {
  tab = open_tab("/#master-02")
  punch(tab, "G5 A5")
  tab.click("Cabinet")
  tab.press("ctrl+z")
  way_out = each("escape", "Back to the box", "Master 2")
  if way_out == "escape" { tab.press(way_out) } else { tab.click(way_out) }
  expect not is_list_open(tab)
  tab.click("Undo")
  expect shown_box(tab) == "G5 at step 1"
}

test "the keyboard starts at the open duet, opens the next, and comes back to Cabinet" {
  set_time_limit(120s)
  tab = open_tab("/#journeyman-30")
  tab.press_in("Cabinet", "enter")
  expect tab.is_focused("Journeyman 30")
  tab.press("tab")
  tab.press("enter")
  expect heading(tab) == "Master 1" and tab.is_focused("Cabinet")
}

test "on a phone the list needs no sideways scrolling, and a tap opens its last duet" {
  set_time_limit(120s)
  width = each(390, 320)
  tab = open_touch_tab("/", width: width)
  tab.tap("Cabinet")
  expect not tab.overflows_horizontally(css("html"))
    and not tab.overflows_horizontally(role(:dialog))
  for link in tab.bounding_boxes(css(".drawer a")) {
    expect link.x >= 0.0 and link.x + link.width <= F64(width) and link.width >= 44.0
  }

  tab.tap("Master 30")
  expect heading(tab) == "Master 30"
}

// The number that has the focus is on the screen, below the heading and its button.
fn expect_number_and_way_out_in_sight(tab: BrowserTab, height: F64) {
  (list, top) = (tab.bounding_box(role(:dialog)), tab.bounding_box(css(".drawers > header")))
  (button, number) = (tab.bounding_box("Back to the box"), tab.bounding_box(css(":focus")))
  expect 0.0 <= list.y <= button.y and button.y + button.height <= top.y + top.height <= number.y
  expect number.y + number.height <= list.y + list.height <= height
}

test "on a phone the list opens with the open duet and the way out in sight, which a tap takes" {
  set_time_limit(120s)
  tab = open_touch_tab("/#apprentice-01", width: 390)
  for id in ["apprentice-01", "journeyman-30", "master-01", "master-30"] {
    tab.visit("/#{id}")
    tab.tap("Cabinet")
    expect tab.is_focused(css(".drawer [aria-current]"))
    expect_number_and_way_out_in_sight(tab, 800.0)
    tab.tap("Back to the box")
    expect not is_list_open(tab) and tab.address() == "/#{id}"
  }
}

test "going back through the list by keyboard never leads under its heading" {
  set_time_limit(120s)
  (width, height) = each((320, 568), (800, 390))
  tab = open_tab("/#master-01")
  tab.resize(width, height)
  tab.press_in("Cabinet", "enter")
  for _ in 0..60 {
    tab.press("shift+tab")
    expect_number_and_way_out_in_sight(tab, F64(height))
  }
}

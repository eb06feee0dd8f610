import test_tabs { css, open_tab, wait }
import ./helpers { Silence, heading, punch, store_text }
import ./state/speaker { Speaker }

with test_tabs, Speaker = Silence {}

test "each duet has a link and an address, and Back returns to the last one" {
  tab = open_tab("/#crab")
  expect heading(tab) == "The Crab"
  tab.click("7. Waterfall")
  expect tab.title() == "Waterfall · The Twisted Music Box"
  expect tab.count(css(".wanted")) == 15 and tab.texts(css(".tally")) == ["0 of 5 holes"]
  expect tab.texts(css("[aria-current]")) == ["7"]
  tab.back()
  expect heading(tab) == "The Crab"
}

test "hints come one at a time, and don't follow the player to the next duet" {
  tab = open_tab("/#echo")
  tab.click("Hint")
  expect tab.count(css(".hint")) == 1
  tab.click("Another hint")
  expect tab.texts(css(".hint"))[1] == "The echo starts on beat 4, so its comb goes on peg 4."
  expect tab.is_disabled("Another hint")
  tab.click("3. Still Water")
  expect tab.count(css(".hint")) == 0
}

test "a click on the number of the open duet leaves Start over to be undone" {
  tab = open_tab("/")
  punch(tab, "C5 D5 E5")
  tab.click("Start over")
  tab.click("1. Brother John")
  tab.click("Undo")
  expect tab.texts(css(".tally")) == ["3 of 7 holes"]
}

test "Back from the second duet returns to the first, once that's passed" {
  tab = open_tab("/")
  punch(tab, "C5 D5 E5 C5 E5 F5 G5")
  tab.click("Crank the box")
  wait(6s)
  tab.click("Next duet")
  tab.back()
  expect heading(tab) == "Brother John"
}

type Way = first_link | second_link | reload

test "wherever a visit begins, Undo lasts until the duet is left, and Back returns to it" {
  set_time_limit(120s)
  tab = open_tab(each("/", "/?from=a-friend", "/#brother-john", "/#echo", "/#gift-cut-sho"))
  first = heading(tab)
  if each(false, true) { store_text(tab, `{"fewest_holes": {"brother-john": 7}}`) }

  punch(tab, "B5")
  way = Way.all[each(0..Way.all.size)]
  match way {
    :first_link => tab.click(css("nav a", text: "1"))
    :second_link => tab.click(css("nav a", text: "2"))
    :reload => tab.reload()
  }

  if way == :reload {
    expect heading(tab) == first
  } else if heading(tab) == first {
    expect tab.is_enabled("Undo")
  } else {
    expect tab.is_disabled("Undo")
    if each(false, true) { tab.reload() }
    tab.back()
    expect heading(tab) == first and tab.texts(css(".tally")) == ["1 of 7 holes"]
  }
}

test "a broken link that falls back on the open duet leaves its Undo" {
  tab = open_tab("/#brother-john")
  punch(tab, "B5")
  tab.visit("/#gift-cut-sho")
  expect heading(tab) == "Brother John" and tab.is_enabled("Undo")
}

import test_tabs { css, open_tab }

with test_tabs

test "each duet has a link and an address, and Back returns to the last one" {
  tab = open_tab("/#crab")
  expect tab.texts(css("h2")) == ["The Crab"]
  tab.click("7. Waterfall")
  expect tab.title() == "Waterfall · The Twisted Music Box"
  expect tab.count(css(".wanted")) == 15 and tab.texts(css(".tally")) == ["0 of 5 holes"]
  expect tab.texts(css("[aria-current]")) == ["7"]
  tab.back()
  expect tab.texts(css("h2")) == ["The Crab"]
}

test "hints come one at a time, and don't follow the player to the next duet" {
  tab = open_tab("/#echo")
  tab.click("Hint")
  expect tab.count(css(".hint")) == 1
  tab.click("Another hint")
  expect tab.texts(css(".hint"))[1] == "The echo starts on beat 4, so its comb goes on peg 4."
  expect tab.is_disabled("Another hint")
  tab.click("3. Still Water")
  expect tab.count(css(".hint")) == 0
}

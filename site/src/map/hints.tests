import test_tabs { css }
import ../player { go_to, open_game }

with test_tabs

test "each hint outlines one more cut, and then they're hidden" {
  tab = open_game()
  go_to(tab, "Nunataks")
  expect tab.count(css("g.hint")) == 0
  tab.click("Hint")
  expect tab.count(css("g.hint")) == 2

  // The second cut is forked, so it has a wedge too.
  tab.click("More")
  expect tab.count(css("g.hint")) == 4
  tab.click("More")
  tab.click("Hide")
  expect tab.count(css("g.hint")) == 0
}

test "a hint doesn't give away the next valley" {
  tab = open_game()
  tab.press("h")
  expect tab.attribute(css("g.hint:nth-child(1 of .hint) .halo"), "points")
    == "545.00,210.00 545.00,290.00 130.00,290.00 130.00,210.00"
  go_to(tab, "The Dogleg")
  expect tab.count(css("g.hint")) == 0
}

test "the first valley has an arrow until the ice has been cut and swung" {
  tab = open_game()
  expect tab.count(css(".arrow")) == 1
  tab.click("Add a cut")
  expect tab.count(css(".arrow")) == 1
  tab.type("Opening", "5")
  expect tab.count(css(".arrow")) == 0
}

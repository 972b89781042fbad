import test_tabs { css, open_tab }

with test_tabs

test "the first valley has one straight slab, which runs onto the rock" {
  tab = open_tab("/")
  expect tab.is_visible("First Crack")
  expect tab.count(css(".section")) == 1
  expect tab.attribute(css(".section"), "transform")
    == "translate(130.00,250.00) rotate(0) translate(0.00,-40.00)"
  expect tab.attribute(css(".scrapes"), "d") != ""
}

import test_tabs { css }
import ./player { open_game, praise, readings, valley }

with test_tabs

test "the first valley has one straight slab, which runs onto the rock" {
  tab = open_game()
  expect tab.is_visible("First Crack")
  expect tab.count(css(".section")) == 1
  expect tab.attribute(css(".section"), "transform")
    == "translate(130.00,250.00) rotate(0) translate(0.00,-40.00)"
  expect tab.attribute(css(".scrapes"), "d") != ""
}

test "README.md's steps solve the first valley" {
  tab = open_game()
  tab.click("Add a cut")
  expect readings(tab)[1] == "46.0 m"
  tab.type("Position", "417")
  for _ in 0..2 { tab.press_in("Position", "left") }
  tab.type("Opening", "29")
  expect readings(tab) == ["29°", "41.5 m", "square"] and praise(tab) == "Solved on par, in 1 cut"
  expect tab.is_visible("The hiker's widest step is 0.71 m")
  tab.click("Next valley")
  expect valley(tab) == "The Dogleg"
}

test "the help opens and closes, and its keys don't reach the ice behind it" {
  tab = open_game()
  tab.click("How to play")
  expect tab.count(css("dialog figure")) == 3
  tab.press("c")
  tab.press("escape")
  expect tab.count(css("dialog")) == 0 and tab.count(css(".section")) == 1
}

test "in a tall window, the map doesn't hide a button that Shift+Tab comes back to" {
  tab = open_game(width: 900, height: 1000)
  tab.focus("Hint")
  while not tab.is_focused("Valleys") { tab.press("shift+tab") }
  expect not tab.bounding_box("Valleys").overlaps(tab.bounding_box(css(".stage")))
}

test "each of the panel's controls is in sight when it has the focus, in a window of any shape" {
  set_time_limit(120s)
  (width, height) = each((900, 1000), (390, 700), (1244, 800), (740, 340), (560, 540), (683, 684))
  tab = open_game(width: width, height: height)
  tab.press("c")
  tab.focus("Valleys")
  for (key, last) in [("tab", "Hint"), ("shift+tab", "Valleys")] {
    while not tab.is_focused(last) {
      tab.press(key)
      control = tab.bounding_box(css("aside :focus"))
      expect not control.overlaps(tab.bounding_box(css(".stage")))
      expect 0.0 <= control.y + control.height / 2.0 <= F64(height)
    }
  }
}

test "nothing panics or hangs, whatever is pressed" {
  set_time_limit(120s)
  open_game().run_random_steps(100)
}

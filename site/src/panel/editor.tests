import test_tabs { css, wait }
import ../player { coaching, go_to, make_cut, open_game, placement, readings }
import ../rules/cut { Cut, Fork }

with test_tabs

test "a cut can be made and shaped without a pointer" {
  tab = open_game()
  tab.click("Add a cut")
  expect readings(tab) == ["0°", "46.0 m", "square"] and tab.is_disabled("Add a cut")
  tab.type("Position", "415")
  tab.type("Opening", "29")
  tab.type("Slant", "-80")
  expect readings(tab) == ["29°", "41.5 m", "-45°"]
  expect placement(tab, 1) == "translate(545.00,290.00) rotate(29) translate(-415.00,-80.00)"
  tab.click("Other side")
  expect placement(tab, 1) == "translate(545.00,210.00) rotate(-29) translate(-415.00,0.00)"
  tab.click("Heal")
  expect tab.is_visible("The slab is whole.") and tab.is_enabled("Add a cut")
}

test "Add finds room for a cut when there's none left by the snout" {
  tab = open_game()
  go_to(tab, "The Dogleg")
  make_cut(tab, Cut { side: :left, position: 920 })
  tab.click("Add a cut")
  expect tab.texts(css(".tally")) == ["2 of 2 cuts"] and readings(tab)[1] == "90.0 m"
}

// The Serpent's hints show a fork here, whose wedge is 4 m wide.
test "Fork makes a narrower wedge where the usual one would crowd another cut" {
  tab = open_game()
  go_to(tab, "The Serpent")
  for position in [466, 511] { make_cut(tab, Cut { side: :right, position }) }
  tab.click("Fork")
  expect readings(tab) == ["0°", "0°", "5.0 m", "51.1 m", "square"]
}

test "a fork that's straightened and forked again starts afresh, and Undo brings the first back" {
  tab = open_game()
  go_to(tab, "The Wedge")
  make_cut(tab, Cut {
    side: :left,
    position: 476,
    opening: 50,
    fork: Fork { spread: 26, opening: 60 },
  })

  tab.click("Fork")
  expect readings(tab) == ["90°", "47.6 m", "square"]
  tab.click("Fork")
  expect readings(tab) == ["45°", "45°", "6.0 m", "47.6 m", "square"]
  for _ in 0..2 { tab.click("Undo") }
  expect readings(tab) == ["50°", "60°", "5.2 m", "47.6 m", "square"]
}

test "a slider that's pushed too far comes back to where the cut stopped" {
  tab = open_game()
  tab.click("Add a cut")
  tab.type("Slant", "60")
  for _ in 0..2 {
    tab.type("Position", "850")
    expect tab.value("Position") == "790"
      and coaching(tab) == "That's too near the end of the slab."
  }
}

test "a complaint gives way to the good news after a while" {
  tab = open_game()
  make_cut(tab, Cut { side: :left, position: 415, opening: 29 })
  tab.press("f")
  expect not tab.is_visible("Next valley")
  wait(4s)
  expect tab.is_visible("Next valley")
}

test "the keys obey the allowance too" {
  tab = open_game()
  tab.press("c")
  tab.press("c")
  expect coaching(tab).starts_with("You have no cuts left.")
  tab.press("f")
  expect coaching(tab) == "You have no forks left." and tab.count(css(".section")) == 2
  tab.press("backspace")
  tab.press("backspace")
  expect tab.count(css(".section")) == 1
  tab.press("control+z")
  expect tab.count(css(".section")) == 2
}

import test_tabs { BrowserTab, css, wait }
import ../player { cut_first_valley, drag, go_to, make_cut, open_game, play_solution, readings }
import ../rules/cut { Cut }
import ../rules/levels { levels }

with test_tabs

fn goals(tab: BrowserTab) -> List<Text> { tab.texts(css(".tally")) + tab.texts(css(".goals li")) }

test "the goals follow the ice, and the hiker walks once it fits" {
  tab = open_game()
  expect goals(tab) == ["0 of 1 cut", "1 section is on rock", "The hiker can walk to the flag"]
  cut_first_valley(tab)
  wait(1s)
  expect tab.attribute(css(".hiker"), "transform") == "translate(166.00 250.00) rotate(0)"

  // She crosses 1.4 m from the hinge, where the gap is 2 × 1.4 × sin 14.5° = 0.701 m.
  drag(tab, (845.0, 250.0), (845.0, 410.0))
  expect goals(tab)
    == ["1 of 1 cut", "The ice fits between the walls", "The hiker's widest step is 0.71 m"]
  expect tab.count(css(".arrived")) == 0 and tab.count(css(".blocking")) == 0

  // The flag's foothold is (469, -40) from the hinge, which 29° turns to (429.59, 192.39).
  wait(4s)
  expect tab.attribute(css(".arrived"), "transform") == "translate(974.59 482.39) rotate(0)"
  expect tab.attribute(css(".trail"), "points")
    == "166.00,250.00 545.00,276.00 551.79,277.76 974.59,482.39"
}

test "a gap that's too wide is lit up and measured, and the trail ends there" {
  tab = open_game()
  cut_first_valley(tab)

  // This is 60°, so the gap is as wide as it's far from the hinge.
  drag(tab, (845.0, 250.0), (745.0, 550.0))
  expect goals(tab)[1..] == ["1 section is on rock", "1 gap is too wide to step across"]
  expect tab.texts(css(".gap-label")) == ["1.40 m"]
  expect tab.attribute(css(".blocking"), "points")
    == "545.00,210.00 545.00,290.00 545.00,290.00 614.28,250.00"
  expect tab.attribute(css(".trail"), "points") == "166.00,250.00 545.00,276.00"
}

// The wedge's sides lean by atan(26 / 52), so she crosses 1.565 m from each hinge, and the gap at
// the wider one is 2 × 1.565 × sin 18° = 0.967 m.
test "a fork counts as a cut and a fork, and the wider of its steps is shown" {
  tab = open_game()
  go_to(tab, "The Wedge")
  expect tab.texts(css(".tally")) == ["0 of 1 cut", "0 of 1 fork"]
  play_solution(tab, levels[4].hinted_cuts)
  expect tab.texts(css(".tally")) == ["1 of 1 cut", "1 of 1 fork"] and tab.count(css(".used")) == 2
  expect goals(tab)[3] == "The hiker's widest step is 0.97 m"
  expect readings(tab) == ["33°", "36°", "5.2 m", "47.6 m", "square"]

  // At 50° and 60°, the gaps are 1.323 m and 1.565 m.
  tab.type("Opening", "50")
  tab.type("2nd opening", "60")
  expect goals(tab)[3] == "2 gaps are too wide to step across" and tab.count(css(".blocking")) == 2
  expect tab.texts(css(".gap-label")) == ["1.57 m"]
}

// The lake's middle pool has a radius of 1.9 m round y = 2.4 m, and she keeps 5 cm from the water.
test "a lake sends the hiker to a wider gap, and only that gap is lit up" {
  tab = open_game()
  go_to(tab, "Meltwater")
  expect tab.count(css(".water")) == 10
  make_cut(tab, Cut { side: :left, position: 150, opening: 0 })
  make_cut(tab, Cut { side: :right, position: 310, opening: 30 })
  expect tab.texts(css(".gap-label")) == ["2.26 m"]
  expect tab.attribute(css(".blocking"), "points")
    == "430.00,630.00 430.00,550.00 430.00,550.00 470.00,619.28"
}

test "a gap that's only narrow enough within 5 cm of the water is too wide" {
  tab = open_game()
  go_to(tab, "Meltwater")
  make_cut(tab, Cut { side: :left, position: 590, opening: 13 })
  expect goals(tab)[2] == "The hiker's widest step is 0.94 m"
  tab.type("Opening", "14")
  expect goals(tab)[2] == "1 gap is too wide to step across"
  expect tab.texts(css(".gap-label")) == ["1.01 m"]
}

test "a ledge needs no least width" {
  tab = open_game()
  go_to(tab, "Meltwater")
  make_cut(tab, Cut { side: :left, position: 835, opening: 35 })
  make_cut(tab, Cut { side: :right, position: 860, opening: 35 })
  expect tab.count(css(".route.met")) == 1
  tab.click("Cut 1")
  tab.type("Position", "836")
  expect tab.count(css(".route.met")) == 0
}

test "of two cuts through one lake, only the one that she can't get across is lit up" {
  tab = open_game()
  go_to(tab, "Meltwater")
  make_cut(tab, Cut { side: :left, position: 840, opening: 20 })
  make_cut(tab, Cut { side: :right, position: 860, opening: 45 })
  expect goals(tab)[2] == "1 gap is too wide to step across" and tab.count(css(".gap-label")) == 1
  expect tab.count(css(".blocking")) == 1 and tab.count(css(".gap + .blocking")) == 1
}

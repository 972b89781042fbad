// Solving the valleys, and what Valleys shows of each.
import test_tabs { css, wait }
import ./player {
  coaching, do_it, go_to, has_notice, make_cut, open_game, open_with, play_solution, praise, scores,
  valley,
}
import ./rules/cut { Cut }
import ./rules/levels { level_at, levels }

with test_tabs

test "every valley can be solved from the panel, one after another" {
  set_time_limit(120s)
  tab = open_game()
  for level in levels {
    expect valley(tab) == level.name and praise(tab) == ""
    play_solution(tab, level.hinted_cuts)
    expect praise(tab) == "Solved on par, in {level.par().with_noun("cut", "cuts")}"
    tab.click("Next valley")
  }
}

test "solving the last valley in the atlas brings another" {
  tab = open_game()
  tab.click("Valleys")
  expect tab.count(css(".tile")) == 12
  tab.click(level_at(12).name)
  play_solution(tab, level_at(12).hinted_cuts)
  tab.click("Next valley")
  tab.reload()
  expect valley(tab) == level_at(13).name
  tab.click("Valleys")
  expect tab.count(css(".tile")) == 13
}

test "valley 9999 is the last, so it has no Next valley button" {
  (number, name, has_next) = each((9999, "Raven Pass", false), (9998, "Granite Narrows", true))
  tab = open_with(`{"current":` + "{number}" + `,"attempts":[]}`)
  expect valley(tab) == name and not has_notice(tab)
  tab.press("g")
  while praise(tab) == "" { do_it(tab) }
  expect praise(tab) == "Solved with the guide, in 3 cuts"
  expect tab.is_visible("Next valley") == has_next
}

test "a spare cut is over par, and the best score stays when the ice is started over" {
  tab = open_game()
  go_to(tab, "Meltwater")
  play_solution(tab, [Cut { side: :left, position: 120 }] + levels[5].hinted_cuts)
  expect praise(tab) == "Solved in 3 cuts. Par is 2"
  tab.click("Valleys")
  expect tab.texts(css(".solved")) == ["3 cuts, par 2"] and tab.count(css(".par")) == 0
  tab.click("Close")
  tab.click("Cut 1")
  tab.click("Heal")
  tab.click("Start over")
  tab.click("Valleys")
  expect tab.texts(css(".score"))[4..7] == ["Par 1", "2 cuts, par 2", "Par 3"]
  expect tab.count(css(".par")) == 1
}

test "ice that fits isn't a solution while the hiker is blocked" {
  tab = open_game()
  go_to(tab, "Mind the Gap")
  make_cut(tab, Cut { side: :right, position: 459, opening: 64 })
  expect coaching(tab) == "The ice fits, but the hiker can't step across a yellow gap."
  expect praise(tab) == "" and tab.texts(css(".gap-label")) == ["1.49 m"]

  // She walks to the brink, and waits there.
  wait(6s)
  expect tab.attribute(css(".hiker"), "transform") == "translate(619.00 624.00) rotate(0)"
  expect tab.count(css(".arrived")) == 0
}

test "a way across isn't a solution while the ice is on rock, and nor is ice that only fits" {
  tab = open_game()
  make_cut(tab, Cut { side: :left, position: 415, opening: 10 })
  expect tab.texts(css(".goals .met")) == ["The hiker's widest step is 0.25 m"]
  expect praise(tab) == ""
  go_to(tab, "Mind the Gap")
  make_cut(tab, Cut { side: :right, position: 459, opening: 64 })
  expect tab.texts(css(".goals .met")) == ["The ice fits between the walls"]
  expect scores(tab)[..3] == ["Par 1", "Par 2", "Par 2"]
}

test "undo and redo score the ice that they bring back, and not the ice that they take away" {
  tab = open_game()
  go_to(tab, "The Dogleg")
  play_solution(tab, levels[1].hinted_cuts)
  tab.click("Start over")
  for button in ["Undo", "Redo", "Undo"] { tab.click(button) }
  while not tab.is_disabled("Undo") { tab.click("Undo") }
  tab.click("Valleys")
  expect tab.texts(css(".solved")) == ["2 cuts, par 2"]
}

// The picture of the valley that has this name.
fn in_picture(name: Str, selector: Str) -> Text { css(".tile[aria-label='{name}'] {selector}") }

test "a valley's picture shows its pillars, and its lakes on the ice as it was left" {
  tab = open_game()
  go_to(tab, "Meltwater")
  make_cut(tab, Cut { side: :right, position: 310, opening: 40 })
  tab.click("Valleys")
  names = ["First Crack", "The Teeth", "Nunataks", "Meltwater", "The Long Way Down"]
  expect names.map(name => tab.count(in_picture(name, ".pillar"))) == [0, 2, 3, 0, 0]
  expect names.map(name => tab.count(in_picture(name, ".lakes circle"))) == [0, 0, 0, 20, 7]

  // The cut goes through a lake, and the ice below it carries its own part of that.
  lower = "g:has(> .lakes[clip-path='url(#tile-6-1)'])"
  expect tab.attribute(in_picture("Meltwater", lower), "transform")
    == "translate(430.00,550.00) rotate(-40) translate(-310.00,0.00)"
  outline = tab.attribute(in_picture("Meltwater", "{lower} #tile-6-1 polygon"), "points") else ""
  expect outline.ends_with("310.00,80.00 310.00,0.00")
}

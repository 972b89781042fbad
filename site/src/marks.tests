// Ice that the guide has moved is marked, and earns no score.
import json
import test_tabs { css }
import ./player {
  coaching, go_to, has_notice, is_marked, make_cut, open_game, open_with, play_solution, praise,
  score,
}
import ./rules/cut { Cut }
import ./rules/levels { levels }

with test_tabs

// First Crack's cut is open by 10 degrees, and 26 would solve it.
const marked = `{"current":1,"attempts":[[1,{"mark":"guided",`
  + `"cuts":[{"side":"left","position":415,"slant":0,"opening":10}]}]]}`

test "a mark stays through moves, a reload and another valley, and marked ice earns no score" {
  tab = open_with(marked)
  tab.type("Position", "416")
  go_to(tab, "The Dogleg")
  tab.click("Add a cut")
  expect not is_marked(tab)
  go_to(tab, "First Crack")
  tab.reload()
  expect is_marked(tab) and score(tab, 1) == "Par 1"
  tab.type("Opening", "29")
  expect praise(tab) == "Solved with the guide, in 1 cut"
  expect score(tab, 1) == "Solved with the guide"
}

test "marked ice gets the tick of a solution that's over par, and not the star" {
  tab = open_with(marked)
  icon = css(".victory > svg path")
  tab.type("Opening", "29")
  guided = tab.attribute(icon, "d")
  go_to(tab, "Meltwater")
  play_solution(tab, [Cut { side: :left, position: 120 }] + levels[5].hinted_cuts)
  expect guided is not none and tab.attribute(icon, "d") == guided
  tab.click("Cut 1")
  tab.click("Heal")
  expect coaching(tab).starts_with("Solved on par") and tab.attribute(icon, "d") != guided
}

test "the mark goes when the slab is whole, and Undo and Redo bring back each ice's own" {
  tab = open_with(marked)
  tab.type("Opening", "29")
  tab.click(each("Heal", "Start over"))
  expect not is_marked(tab) and score(tab, 1) == "Solved with the guide"
  tab.click("Add a cut")
  expect not is_marked(tab)
  for _ in 0..2 { tab.click("Undo") }
  expect is_marked(tab) and score(tab, 1) == "Solved with the guide"
  for _ in 0..2 { tab.click("Redo") }
  tab.reload()
  expect not is_marked(tab) and tab.count(css(".section")) == 2
}

test "marked ice leaves a score alone, even one that it would beat" {
  cuts = json.encode([Cut { side: :left, position: 120 }] + levels[5].hinted_cuts)
  tab = open_with(`{"current":6,"attempts":[[6,{"mark":"guided","cuts":` + cuts + `,"best":3}]]}`)
  tab.click("Heal")
  expect coaching(tab).starts_with("Solved with the guide, in 2 cuts")
    and score(tab, 6) == "3 cuts, par 2"
}

test "a tab takes up another's mark, even if the cuts are the same" {
  tab = open_with(marked.replace(`"mark":"guided",`, ""))
  expect not is_marked(tab)
  tab.store(:local, "progress", marked)
  expect is_marked(tab)
  tab.type("Opening", "29")
  expect score(tab, 1) == "Solved with the guide" and is_marked(open_game())
}

test "saved cuts that are dropped take their mark with them" {
  tab = open_with(marked.replace("415", "15"))
  expect tab.is_visible("The slab is whole.") and not is_marked(tab)
  make_cut(tab, Cut { side: :left, position: 415, opening: 29 })
  expect score(tab, 1) == "1 cut, par 1"
}

test "a mark that can't be read counts as set, with the notice, and costs no cuts or score" {
  scored = marked.replace(`10}]`, `10}],"best":1`)
  damaged = scored.replace(`"mark":"guided"`, each(`"mark":null`, `"mark":"gui`, `"mork":"guided"`))
  tab = open_with(damaged)
  expect has_notice(tab)
  expect is_marked(tab) and tab.value("Opening") == "10" and score(tab, 1) == "1 cut, par 1"
  tab.type("Opening", "29")
  tab.reload()
  expect is_marked(tab) and score(tab, 1) == "1 cut, par 1"
  expect tab.stored(:local, "progress.unread") == damaged
}

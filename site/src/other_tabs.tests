// Tabs share one save, and none loses what another has made.
import random
import test_tabs { css }
import ./rules/cut { Cut }
import ./rules/levels { levels }
import ./player { drawn_move, go_to, ice, make, make_cut, open_game, play_solution, readings }

with test_tabs

test "a tab that was left open doesn't wipe the cuts that are made in another" {
  (idle, busy) = (open_game(), open_game())
  make_cut(busy, Cut { side: :left, position: 300, opening: 12 })
  idle.press("control+z")
  busy.reload()
  expect readings(busy) == ["12°", "30.0 m", "square"]
}

test "another tab's move ends Undo's steps here, but only if it's in the same valley" {
  (here, there) = (open_game(), open_game())
  here.click("Add a cut")
  go_to(there, "The Dogleg")
  there.click("Add a cut")
  expect here.is_enabled("Undo")
  go_to(there, "First Crack")
  there.click("Other side")
  expect here.is_disabled("Undo")
}

test "cuts that couldn't be saved outlast another tab's save" {
  tab = open_game()
  tab.set_storage_full(true)
  make_cut(tab, Cut { side: :left, position: 300, opening: 12 })
  tab.set_storage_full(false)
  tab.store(:local, "progress", `{"current": 2}`)
  expect readings(tab) == ["12°", "30.0 m", "square"] and tab.is_enabled("Undo")
}

test "two tabs keep each other's scores" {
  (first, second) = (open_game(), open_game())
  go_to(second, "The Dogleg")
  play_solution(first, levels[0].hinted_cuts)
  play_solution(second, levels[1].hinted_cuts)
  first.click("Valleys")
  expect first.texts(css(".solved")) == ["1 cut, par 1", "2 cuts, par 2"]
}

test "two tabs in one valley show the same ice, whichever of them moves" {
  var dice = random.new(each(0..3))
  first = open_game()
  go_to(first, "The Serpent")
  tabs = [first, open_game()]
  for _ in 0..20 {
    make(tabs[dice.below(2)], drawn_move(edit dice))
    expect ice(tabs[0]) == ice(tabs[1])
  }

  expect ice(open_game()) == ice(tabs[0])
}

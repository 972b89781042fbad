// Nothing that the player makes is lost.
import random { Rng }
import test_tabs { BrowserTab, css }
import ./player { go_to, make_cut, open_game }

with test_tabs

fn readings(tab: BrowserTab) -> List<Text> { tab.texts(css(".reading")) }

test "a tab that was left open doesn't wipe the cuts that are made in another" {
  (idle, busy) = (open_game(), open_game())
  make_cut(busy, Cut { side: :left, position: 300, opening: 12 })
  idle.press("control+z")
  busy.reload()
  expect readings(busy) == ["12°", "30.0 m", "square"]
}

type Move = add | fork | switch_sides | heal | swing | start_over | undo | redo

fn make(tab: BrowserTab, move: Move) {
  match move {
    :add => tab.press("c")
    :fork => tab.press("f")
    :switch_sides => tab.press("s")
    :heal => tab.press("backspace")
    :swing => if tab.count(css(".reading")) > 0 { tab.press_in("Opening", "right") }
    :start_over => if tab.is_enabled("Start over") { tab.click("Start over") }
    :undo => tab.press("control+z")
    :redo => tab.press("control+shift+z")
  }
}

// Adding is the likeliest move, so that there's usually something to lose.
fn drawn_move(edit dice: Rng) -> Move {
  if dice.chance(0.3) { :add } else { Move.all[dice.below(Move.all.size)] }
}

fn ice(tab: BrowserTab) -> Text? { tab.attribute(css(".ice-shadow"), "d") }

fn open_serpent() -> BrowserTab {
  tab = open_game()
  go_to(tab, "The Serpent")
  tab
}

test "two tabs in one valley show the same ice, whichever of them moves" {
  var dice = random.new(each(0..3))
  tabs = [open_serpent(), open_game()]
  for _ in 0..20 {
    make(tabs[dice.below(2)], drawn_move(edit dice))
    expect ice(tabs[0]) == ice(tabs[1])
  }

  expect ice(open_game()) == ice(tabs[0])
}

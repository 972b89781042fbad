// Nothing that the player makes is lost, and nothing that they call off is kept.
import random { Rng }
import test_tabs { BrowserTab, css }
import ./rules/cut { Fork }
import ./player { go_to, ice, make_cut, open_game, readings }

with test_tabs

test "a tab that was left open doesn't wipe the cuts that are made in another" {
  (idle, busy) = (open_game(), open_game())
  make_cut(busy, Cut { side: :left, position: 300, opening: 12 })
  idle.press("control+z")
  busy.reload()
  expect readings(busy) == ["12°", "30.0 m", "square"]
}

test "another tab's move ends Undo's steps here, but only if it's in the same valley" {
  (here, there) = (open_game(), open_game())
  here.click("Add a cut")
  go_to(there, "The Dogleg")
  there.click("Add a cut")
  expect here.is_enabled("Undo")
  go_to(there, "First Crack")
  there.click("Other side")
  expect here.is_disabled("Undo")
}

test "cuts that couldn't be saved outlast another tab's save" {
  tab = open_game()
  tab.set_storage_full(true)
  make_cut(tab, Cut { side: :left, position: 300, opening: 12 })
  tab.set_storage_full(false)
  tab.store(:local, "progress", `{"current": 2}`)
  expect readings(tab) == ["12°", "30.0 m", "square"] and tab.is_enabled("Undo")
}

type Move = add | fork | switch_sides | heal | swing | start_over | undo | redo

fn make(tab: BrowserTab, move: Move) {
  match move {
    :add => tab.press("c")
    :fork => tab.press("f")
    :switch_sides => tab.press("s")
    :heal => tab.press("backspace")
    :swing => if tab.count(css(".reading")) > 0 { tab.press_in("Opening", "right") }
    :start_over => if tab.is_enabled("Start over") { tab.click("Start over") }
    :undo => tab.press("control+z")
    :redo => tab.press("control+shift+z")
  }
}

// Adding is the likeliest move, so that there's usually something to lose.
fn drawn_move(edit dice: Rng) -> Move {
  if dice.chance(0.3) { :add } else { Move.all[dice.below(Move.all.size)] }
}

fn open_serpent() -> BrowserTab {
  tab = open_game()
  go_to(tab, "The Serpent")
  tab
}

test "two tabs in one valley show the same ice, whichever of them moves" {
  var dice = random.new(each(0..3))
  tabs = [open_serpent(), open_game()]
  for _ in 0..20 {
    make(tabs[dice.below(2)], drawn_move(edit dice))
    expect ice(tabs[0]) == ice(tabs[1])
  }

  expect ice(open_game()) == ice(tabs[0])
}

test "Undo still works after choosing the valley that's already open" {
  tab = open_game()
  make_cut(tab, Cut { side: :left, position: 300, opening: 12 })
  tab.click("Start over")
  go_to(tab, "First Crack")
  tab.press("control+z")
  expect readings(tab) == ["12°", "30.0 m", "square"]
}

// These leave the ice as it is, and the player in the same valley.
type Glance = help | atlas | same_valley | hint | first_cut | escape

fn glance(tab: BrowserTab, at: Glance) {
  match at {
    :help | :atlas => {
      tab.click(if at == :help { "How to play" } else { "Valleys" })
      tab.click("Close")
    }
    :same_valley => go_to(tab, "The Serpent")
    :hint => tab.press("h")
    :first_cut => if tab.count(css(".reading")) > 0 { tab.click("Cut 1") }
    :escape => tab.press("escape")
  }
}

test "Undo goes back through every move, whatever was looked at in between" {
  at = Glance.all[each(0..Glance.all.size)]
  var dice = random.new(Int(at))
  tab = open_serpent()
  var seen: List<Text?> = [ice(tab)]
  for _ in 0..8 {
    move = drawn_move(edit dice)
    if move is :undo | :redo { continue }
    make(tab, move)
    if ice(tab) != seen[seen.size - 1] { seen.push(ice(tab)) }
    glance(tab, at)
  }

  expect seen.size > 2
  for earlier in seen.reversed() {
    expect ice(tab) == earlier
    make(tab, :undo)
  }
}

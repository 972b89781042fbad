// Each move is one step for Undo, and nothing else is.
import random
import test_tabs { BrowserTab, css }
import ./player { drawn_move, go_to, ice, make, make_cut, open_game, readings }

with test_tabs

test "each move is one step to undo, and so is starting over" {
  tab = open_game()
  expect tab.is_disabled("Undo") and tab.is_disabled("Start over")
  tab.click("Add a cut")
  tab.type("Opening", "20")
  tab.click("Start over")
  tab.click("Undo")
  expect readings(tab)[0] == "20°"
  tab.click("Undo")
  tab.click("Undo")
  expect tab.is_visible("The slab is whole.") and tab.is_disabled("Undo")
  tab.click("Redo")
  expect readings(tab)[0] == "0°"
  tab.type("Opening", "5")
  expect tab.is_disabled("Redo")
}

test "Undo still works after choosing the valley that's already open" {
  tab = open_game()
  make_cut(tab, Cut { side: :left, position: 300, opening: 12 })
  tab.click("Start over")
  go_to(tab, "First Crack")
  tab.press("control+z")
  expect readings(tab) == ["12°", "30.0 m", "square"]
}

// These leave the ice as it is, and the player in the same valley.
type Glance = help | atlas | same_valley | hint | first_cut | escape

fn glance(tab: BrowserTab, at: Glance) {
  match at {
    :help | :atlas => {
      tab.click(if at == :help { "How to play" } else { "Valleys" })
      tab.click("Close")
    }
    :same_valley => go_to(tab, "The Serpent")
    :hint => tab.press("h")
    :first_cut => if tab.count(css(".reading")) > 0 { tab.click("Cut 1") }
    :escape => tab.press("escape")
  }
}

test "Undo goes back through every move, whatever was looked at in between" {
  at = Glance.all[each(0..Glance.all.size)]
  var dice = random.new(Int(at))
  tab = open_game()
  go_to(tab, "The Serpent")
  var seen: List<Text?> = [ice(tab)]
  for _ in 0..8 {
    move = drawn_move(edit dice)
    if move is :undo | :redo { continue }
    make(tab, move)
    if ice(tab) != seen[seen.size - 1] { seen.push(ice(tab)) }
    glance(tab, at)
  }

  expect seen.size > 2
  for earlier in seen.reversed() {
    expect ice(tab) == earlier
    make(tab, :undo)
  }
}

import test_tabs { BrowserTab, css }
import ../player { advice, go_to, make_cut, open_game, play_solution, point_at, start_drag }
import ../rules/cut { Cut, Fork }

with test_tabs

fn left(position: Int, opening: Int) -> Cut { Cut { side: :left, position, opening } }

fn right(position: Int, opening: Int) -> Cut { Cut { side: :right, position, opening } }

fn open_guide(valley: Str, cuts: [Cut]) -> BrowserTab {
  tab = open_game()
  go_to(tab, valley)
  play_solution(tab, cuts)
  tab.click("Guide")
  tab
}

fn outline(tab: BrowserTab) -> Text? {
  if tab.count(css(".advised")) == 0 { none } else { tab.attribute(css(".advised .halo"), "d") }
}

fn ice(tab: BrowserTab) -> Text? { tab.attribute(css(".ice-shadow"), "d") }

const to_26 = "Raise cut 1's Opening to 26°, 16 notches away."

test "the button and G turn the guide on and off, and a reload or another valley turns it off" {
  tab = open_guide("First Crack", [left(415, 10)])
  expect advice(tab) == to_26 and tab.attribute("Guide", "aria-pressed") == "true"
  tab.press("g")
  expect advice(tab) == "" and outline(tab) is none
  tab.press("g")
  go_to(tab, "First Crack")
  expect advice(tab) == to_26
  if each(false, true) { tab.reload() } else { go_to(tab, "The Dogleg") }
  expect advice(tab) == "" and outline(tab) is none
  go_to(tab, "First Crack")
  expect advice(tab) == "" and tab.attribute("Guide", "aria-pressed") == "false"
}

test "the outline is where that many presses of an arrow key put the ice, which is then solved" {
  tab = open_guide("First Crack", [left(415, 10)])
  expect advice(tab) == to_26
  advised = outline(tab)
  for _ in 0..16 { tab.press_in("Opening", "right") }
  expect advised == ice(tab)
  expect advice(tab) == "The valley is solved." and outline(tab) is none
  expect tab.texts(css(".victory strong")) == ["Solved on par, in 1 cut"]
}

test "asking changes nothing in the ice, Undo, Redo, the hints or the save" {
  tab = open_game()
  make_cut(tab, left(415, 10))
  tab.type("Opening", "12")
  tab.click("Undo")
  tab.click("Hint")
  before = (ice(tab), tab.stored(:local, "progress"), tab.screen())
  tab.click("Guide")
  expect advice(tab) == to_26 and tab.count(css("g.hint")) == 2
  expect (ice(tab), tab.stored(:local, "progress")) == (before.0, before.1)
  tab.click("Guide")
  expect (ice(tab), tab.stored(:local, "progress"), tab.screen()) == before
  tab.click("Redo")
  expect tab.value("Opening") == "12"
  for _ in 0..2 { tab.click("Undo") }
  expect tab.value("Opening") == "0"
}

test "asking during a drag doesn't finish it, and the advice is on the ice from before it" {
  tab = open_game()
  make_cut(tab, left(415, 10))
  saved = tab.stored(:local, "progress")
  start_drag(tab, (845.0, 300.0), (845.0, 350.0))
  tab.press("g")
  expect advice(tab) == to_26 and tab.value("Opening") == "19"
  expect tab.stored(:local, "progress") == saved
  point_at(tab, 845.0, 360.0)
  tab.pointer_up()
  expect advice(tab) == "Raise cut 1's Opening to 26°, 5 notches away."
}

test "advice for older ice is never shown, however quickly the moves come" {
  tab = open_guide("First Crack", [left(415, 10)])
  expect advice(tab) == to_26
  for _ in 0..3 {
    tab.press_in("Opening", "right")
    expect tab.texts(css(".advice")) == ["Looking for a way…"] and outline(tab) is none
  }

  expect advice(tab) == "Raise cut 1's Opening to 26°, 13 notches away."
}

fn serpent_cuts() -> List<Cut> {
  [
    Cut { ..left(214, 18), fork: Fork { spread: 18, opening: 35 } },
    right(462, 41),
    Cut { ..right(515, 26), slant: 2, fork: Fork { spread: 20, opening: 26 } },
    left(752, 40),
  ]
}

test "of three changes of one notch, the guide advises the first slider's" {
  tab = open_guide("The Serpent", serpent_cuts())
  expect tab.is_visible("1 section is on rock")
  expect advice(tab) == "Lower cut 1's Opening to 17°, 1 notch away."
  (cut, slider, value) =
    each(("Cut 1", "Opening", "17"), ("Cut 1", "2nd opening", "34"), ("Cut 3", "Opening", "27"))
  tab.click(cut)
  tab.type(slider, value)
  expect advice(tab) == "The valley is solved."
}

test "two sliders are advised together, and then the one that's left" {
  tab = open_guide("The Dogleg", [left(298, 44), right(598, 44)])
  second = "Lower cut 2's Opening to 41°, 3 notches away."
  expect advice(tab) == "Lower cut 1's Opening to 41°, 3 notches away. " + second
  tab.click("Cut 1")
  tab.type("Opening", "41")
  expect advice(tab) == second
}

test "a slanted cut is given with its notches, since its reading doesn't tell them" {
  expect advice(open_guide("The Teeth", []))
    == "Add a cut from the left: Opening 29°, Position 43.9 m, Slant 44° (76 notches up from square)."
}

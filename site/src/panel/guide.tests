import test_tabs { BrowserTab, css }
import ../player {
  advice, do_it, go_to, ice, is_marked, make_cut, open_game, play_solution, point_at,
  point_at_opening, praise, readings, score, selected, start_drag,
}
import ../rules/cut { Cut, Fork }
import ../rules/samples { left, right }

with test_tabs

fn open_guide(name: Str, cuts: [Cut]) -> BrowserTab {
  tab = open_game()
  go_to(tab, name)
  play_solution(tab, cuts)
  tab.click("Guide")
  tab
}

fn outline(tab: BrowserTab) -> Text? {
  if tab.count(css(".advised")) == 0 { none } else { tab.attribute(css(".advised .halo"), "d") }
}

const to_26 = "Raise cut 1's Opening to 26°, 16 notches away."

test "the button and G turn the guide on and off, and a reload or another valley turns it off" {
  tab = open_guide("First Crack", [left(415, 10)])
  expect advice(tab) == to_26 and tab.attribute("Guide", "aria-pressed") == "true"
  tab.press("g")
  expect advice(tab) == "" and outline(tab) is none
  tab.press("g")
  go_to(tab, "First Crack")
  expect advice(tab) == to_26
  if each(false, true) { tab.reload() } else { go_to(tab, "The Dogleg") }
  expect advice(tab) == "" and outline(tab) is none
  go_to(tab, "First Crack")
  expect advice(tab) == "" and tab.attribute("Guide", "aria-pressed") == "false"
}

test "the outline is where that many presses of an arrow key put the ice, which is then solved" {
  tab = open_guide("First Crack", [left(415, 10)])
  expect advice(tab) == to_26
  advised = outline(tab)
  for _ in 0..16 { tab.press_in("Opening", "right") }
  expect advised == ice(tab)
  expect advice(tab) == "The valley is solved." and outline(tab) is none
  expect praise(tab) == "Solved on par, in 1 cut"
}

test "asking changes nothing in the ice, Undo, Redo, the hints or the save" {
  tab = open_game()
  make_cut(tab, left(415, 10))
  tab.type("Opening", "12")
  tab.click("Undo")
  tab.click("Hint")
  before = (ice(tab), tab.stored(:local, "progress"), tab.screen())
  tab.click("Guide")
  expect advice(tab) == to_26 and tab.count(css("g.hint")) == 2
  expect (ice(tab), tab.stored(:local, "progress")) == (before.0, before.1)
  tab.click("Guide")
  expect (ice(tab), tab.stored(:local, "progress"), tab.screen()) == before
  tab.click("Redo")
  expect tab.value("Opening") == "12"
  for _ in 0..2 { tab.click("Undo") }
  expect tab.value("Opening") == "0"
}

test "asking during a drag doesn't finish it, and the advice is on the ice from before it" {
  tab = open_game()
  make_cut(tab, left(415, 10))
  saved = tab.stored(:local, "progress")
  start_drag(tab, (845.0, 300.0), (845.0, 350.0))
  tab.press("g")
  expect advice(tab) == to_26 and tab.value("Opening") == "19"
  expect tab.stored(:local, "progress") == saved
  point_at(tab, 845.0, 360.0)
  tab.pointer_up()
  expect advice(tab) == "Raise cut 1's Opening to 26°, 5 notches away."
}

test "advice for older ice is never shown, however quickly the moves come" {
  tab = open_guide("First Crack", [left(415, 10)])
  expect advice(tab) == to_26
  for _ in 0..3 {
    tab.press_in("Opening", "right")
    expect tab.texts(css(".advice")) == ["Looking for a way…"] and outline(tab) is none
  }

  expect advice(tab) == "Raise cut 1's Opening to 26°, 13 notches away."
}

fn serpent_cuts() -> List<Cut> {
  [
    Cut { ..left(214, 18), fork: Fork { spread: 18, opening: 35 } },
    right(462, 41),
    Cut { ..right(515, 26), slant: 2, fork: Fork { spread: 20, opening: 26 } },
    left(752, 40),
  ]
}

test "of three changes of one notch, the guide advises the first slider's" {
  tab = open_guide("The Serpent", serpent_cuts())
  expect tab.is_visible("1 section is on rock")
  expect advice(tab) == "Lower cut 1's Opening to 17°, 1 notch away."
  (cut, slider, value) =
    each(("Cut 1", "Opening", "17"), ("Cut 1", "2nd opening", "34"), ("Cut 3", "Opening", "27"))
  tab.click(cut)
  tab.type(slider, value)
  expect advice(tab) == "The valley is solved."
}

test "two sliders are advised together, and then the one that's left" {
  tab = open_guide("The Dogleg", [left(298, 44), right(598, 44)])
  second = "Lower cut 2's Opening to 41°, 3 notches away."
  expect advice(tab) == "Lower cut 1's Opening to 41°, 3 notches away. " + second
  tab.click("Cut 1")
  tab.type("Opening", "41")
  expect advice(tab) == second
}

test "a slanted cut is given with its notches, since its reading doesn't tell them" {
  expect advice(open_guide("The Teeth", []))
    == "Add a cut from the left: Opening 29°, Position 43.9 m, Slant 44° (76 notches up from square)."
}

test "Do it solves the valley with no score, and after Undo the same move by hand earns one" {
  tab = open_guide("First Crack", [left(415, 10)])
  expect advice(tab) == to_26 and not is_marked(tab)
  advised = outline(tab)
  tab.click("Do it")
  expect praise(tab) == "Solved with the guide, in 1 cut" and ice(tab) == advised and is_marked(tab)
  expect advice(tab) == "The valley is solved." and not tab.is_visible("Do it")
  expect score(tab, 1) == "Solved with the guide"
  tab.click("Undo")
  expect tab.value("Opening") == "10" and not is_marked(tab) and tab.is_disabled("Do it")
  tab.type("Opening", "26")
  expect praise(tab) == "Solved on par, in 1 cut" and score(tab, 1) == "1 cut, par 1"
}

test "Do it moves two sliders as one step, and selects the first one's cut" {
  tab = open_guide("The Dogleg", [left(298, 44), right(598, 44)])
  before = ice(tab)
  do_it(tab)
  expect selected(tab) == "Cut 1" and praise(tab) == "Solved with the guide, in 2 cuts"
  tab.click("Undo")
  expect ice(tab) == before
}

test "if two sliders would need seven notches, a hinted cut is set, and the cut below is kept" {
  tab = open_guide("The Dogleg", [left(298, 44), right(598, 45)])
  expect advice(tab)
    == "Set cut 1 to a cut from the left: Opening 38°, Position 29.8 m, Slant square."
  tab.click("Do it")
  expect selected(tab) == "Cut 1" and readings(tab) == ["38°", "29.8 m", "square"]
  expect advice(tab) == "Lower cut 2's Opening to 41°, 4 notches away."
  tab.click("Do it")
  expect selected(tab) == "Cut 2" and praise(tab) == "Solved with the guide, in 2 cuts"
}

test "a cut that the hinted one would crowd is healed, and one Undo brings both back unmarked" {
  tab = open_guide("The Dogleg", [right(200, 0), left(300, 0)])
  before = ice(tab)
  expect advice(tab)
    == "Set cut 1 to a cut from the left: Opening 38°, Position 29.8 m, Slant square. Heal cut 2."
  tab.click("Do it")
  expect tab.is_visible("1 of 2 cuts") and is_marked(tab)
  tab.click("Undo")
  expect ice(tab) == before and not is_marked(tab)
  tab.click("Redo")
  expect is_marked(tab)
  expect advice(tab) == "Add a cut from the right: Opening 37°, Position 59.8 m, Slant square."
  tab.click("Do it")
  expect selected(tab) == "Cut 2" and praise(tab) == "Solved with the guide, in 2 cuts"
}

test "a fork that's one too many is healed" {
  cuts = [right(236, 28), left(500, 0), Cut { ..right(800, 0), fork: Fork { spread: 30 } }]
  tab = open_guide("Nunataks", cuts)
  expect advice(tab)
    == "Set cut 2 to a forked cut from the left: Opening 32°, 2nd opening 29°, Wedge 8.0 m, "
      + "Position 51.0 m, Slant square. Heal cut 3."
  tab.click("Do it")
  expect advice(tab) == "Add a cut from the right: Opening 31°, Position 79.3 m, Slant square."
  tab.click("Do it")
  expect praise(tab) == "Solved with the guide, in 3 cuts"
}

test "solving the last valley with the guide brings another, for good" {
  tab = open_guide("Ibex Glen", [])
  for _ in 0..3 { do_it(tab) }
  expect praise(tab) == "Solved with the guide, in 3 cuts" and score(tab, 13).starts_with("Par")
  tab.click("Start over")
  tab.reload()
  tab.click("Valleys")
  expect tab.count(css(".tile")) == 13 and tab.texts(css(".solved")) == ["Solved with the guide"]
}

test "ice that the guide has touched earns no score in any tab, until it's started over" {
  first = open_guide("The Dogleg", [])
  do_it(first)
  first.reload()
  tab = open_game()
  expect advice(first) == "" and is_marked(first) and is_marked(tab)
  make_cut(tab, right(598, 37))
  expect praise(tab) == "Solved with the guide, in 2 cuts" and praise(first) == praise(tab)
  tab.click("Start over")
  expect not is_marked(tab) and not is_marked(first)
  tab.click("Undo")
  expect is_marked(tab) and is_marked(first) and score(tab, 2) == "Solved with the guide"
  tab.click("Start over")
  play_solution(tab, [left(298, 38), right(598, 37)])
  expect score(tab, 2) == "2 cuts, par 2"
  tab.click("Start over")
  tab.click("Guide")
  for _ in 0..2 { do_it(tab) }
  expect praise(tab) == "Solved with the guide, in 2 cuts" and score(tab, 2) == "2 cuts, par 2"
}

test "Do it can't be pressed during a slider's drag, and the advice follows another tab's move" {
  tab = open_guide("First Crack", [left(415, 10)])
  expect advice(tab) == to_26 and tab.is_enabled("Do it")

  // This takes hold of the thumb, without moving it.
  point_at_opening(tab, 10.0)
  tab.pointer_down()
  expect tab.value("Opening") == "10" and tab.is_disabled("Do it")
  tab.point_at("Opening", 80.0, 12.0)
  expect advice(tab) == to_26 and tab.is_disabled("Do it")
  tab.press("escape")
  tab.pointer_up()
  expect advice(tab) == to_26 and tab.is_enabled("Do it")
  open_game().click("Heal")
  expect advice(tab) == "Add a cut from the left: Opening 29°, Position 41.5 m, Slant square."
}

test "Do it can't be pressed during a drag on the map, even one that has moved nothing" {
  tab = open_guide("First Crack", [left(415, 10)])
  start_drag(tab, (300.0, 100.0), (305.0, 100.0))
  tab.focus("Do it")
  expect advice(tab) == to_26 and tab.is_disabled("Do it")
  tab.press("enter")
  expect tab.value("Opening") == "10" and not is_marked(tab)
  tab.pointer_up()
  expect tab.is_enabled("Do it")
}

// Only a real browser takes the focus from a disabled button, and measuring moves the test to one.
test "Do it keeps the focus from one press to the next, and does nothing in between" {
  tab = open_guide("Nunataks", [])
  _ = (advice(tab), tab.bounding_box("Do it"))
  tab.focus("Do it")
  tab.press("enter")
  tab.press("enter")
  expect advice(tab).starts_with("Add a forked cut") and tab.is_focused("Do it")
  tab.click("Undo")
  expect tab.is_visible("The slab is whole.")
}

// This ice gets about the longest advice there is.
fn crowded_cuts() -> List<Cut> {
  [right(201, 39), Cut { ..right(243, 10), slant: 6 }, left(485, 41)]
    + [right(530, 40), right(570, 30), left(850, 60)]
}

fn expect_in_sight(tab: BrowserTab, width: Int, height: Int) {
  (stage, guide) = (tab.bounding_box(css(".stage")), tab.bounding_box(css(".guide")))
  for box in [css(".board"), css(".advice"), "Do it", "Guide"].map(it => tab.bounding_box(it)) {
    expect box.x >= 0.0 and box.x + box.width <= F64(width)
    expect box.y >= 0.0 and box.y + box.height <= F64(height)
  }

  expect not guide.overlaps(stage)
}

test "the advice, Do it and the whole map are in sight together, however the panel is scrolled" {
  set_time_limit(120s)
  tab = if each(true, false) {
    open_guide("The Serpent", serpent_cuts())
  } else {
    open_guide("The Long Way Down", crowded_cuts())
  }

  expect advice(tab).ends_with("1 notch away.") or advice(tab).ends_with("Heal cuts 5 and 6.")
  for (width, height) in [(390, 664), (320, 568), (568, 320), (740, 340), (683, 650), (1244, 800)] {
    tab.resize(width, height)
    for control in ["Valleys", "Slant", "Hint"] {
      tab.focus(control)
      expect_in_sight(tab, width, height)
      box = tab.bounding_box(control)
      middle = box.y + box.height / 2.0
      expect middle < tab.bounding_box(css(".guide")).y
      expect not box.overlaps(tab.bounding_box(css(".stage")))
    }
  }
}

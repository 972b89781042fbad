// How a drag ends, on the map or on a slider. What's let go is kept, another move finishes what's
// been dragged so far, and what's called off leaves no trace.
import test_tabs { BrowserTab, css }
import ./rules/cut { Cut, Fork }
import ./rules/levels { levels }
import ./player {
  advice, along, cut_first_valley, go_to, ice, make_cut, open_first_crack, open_game, placement,
  play_solution, point_at, point_at_opening, praise, readings, score, scroll_just_to, start_drag,
  start_opening_drag, traces,
}

with test_tabs

type Ending =
  | mouse_up
  | mouse_up_far_away
  | finger_up
  | interrupted
  | key(Text)
  | finger_on_tab
  | finger_on_map
  | other_tab_heals

fn end_drag(tab: BrowserTab, ending: Ending) {
  match ending {
    :mouse_up => tab.pointer_up()
    :mouse_up_far_away => {
      point_at(tab, 100.0, 700.0)
      tab.pointer_up()
    }
    :finger_up => tab.finger_up()
    :interrupted => tab.cancel_touch()
    :key(name) => tab.press(name)
    :finger_on_tab => tab.tap("Cut 1")
    :finger_on_map => {
      tab.finger_down(css(".board"), 350.0, 265.0)
      tab.finger_up()
    }
    :other_tab_heals => open_game().click("Heal")
  }
}

// These two take hold of the Opening slider, and drag it, by pixels from its left end.
fn take_hold(tab: BrowserTab, x: F64, is_touch: Bool) {
  if is_touch { return tab.finger_down("Opening", x, 12.0) }
  tab.point_at("Opening", x, 12.0)
  tab.pointer_down()
}

fn slide(tab: BrowserTab, path: [F64], is_touch: Bool) {
  for x in path {
    if is_touch { tab.finger_move("Opening", x, 12.0) } else { tab.point_at("Opening", x, 12.0) }
  }
}

// Letting go.

test "a slider's whole drag is one step" {
  tab = open_game()
  tab.click("Add a cut")
  tab.point_at("Opening", 8.0, 12.0)
  tab.pointer_down()
  for x in [40.0, 80.0, 200.0] { tab.point_at("Opening", x, 12.0) }
  tab.pointer_up()
  expect readings(tab)[0] == "90°"
  tab.click("Undo")
  expect readings(tab)[0] == "0°"
}

test "a slider's drag is saved even if it ends against a stop" {
  tab = open_game()
  tab.click("Add a cut")
  tab.type("Slant", "60")
  tab.point_at("Position", 60.0, 12.0)
  tab.pointer_down()
  for x in [100.0, 190.0, 200.0] { tab.point_at("Position", x, 12.0) }
  tab.pointer_up()
  tab.reload()
  expect readings(tab)[1] == "79.0 m"
}

fn open_solved_on_phone() -> BrowserTab {
  tab = open_game(width: 390, height: 750, has_touch: true)
  make_cut(tab, Cut { side: :left, position: 415, opening: 29 })
  tab.reload()
  tab
}

test "a tap on a track and a drag along it are moves, and an interrupted drag is called off" {
  set_time_limit(120s)
  tab = open_solved_on_phone()
  (thumb, sixty) = (along(tab, "Opening", 29.0 / 90.0), along(tab, "Opening", 60.0 / 90.0))
  for start in [sixty, thumb] {
    tab.finger_down("Opening", start, 12.0)
    if start != sixty { tab.finger_move("Opening", sixty, 12.0) }
    tab.finger_up()
    expect tab.value("Opening") == "60"
    tab.click("Undo")
    expect tab.value("Opening") == "29" and tab.is_disabled("Undo")
  }

  tab.finger_down("Opening", thumb, 12.0)
  tab.finger_move("Opening", sixty, 12.0)
  tab.cancel_touch()
  expect tab.value("Opening") == "29" and tab.is_disabled("Undo")
  tab.click("Redo")
  expect tab.value("Opening") == "60"
}

// Another move may finish the drag partway, and the browser sees no change in a drag that ends
// where it began.
test "however a slider's drag goes and ends, the ice that it leaves is saved" {
  set_time_limit(120s)
  (ending, goes_back) = (each(Ending.mouse_up, :finger_up, :interrupted), each(false, true))
  is_finished_by_key = each(false, true)
  tab = open_game(has_touch: true)
  tab.click("Add a cut")
  is_touch = ending != :mouse_up
  take_hold(tab, 2.0, is_touch)
  slide(tab, [40.0, 80.0], is_touch)
  if is_finished_by_key { tab.press("s") }
  partway = readings(tab)[0]
  expect partway != "0°"
  slide(tab, if goes_back { [40.0, 1.0] } else { [120.0, 200.0] }, is_touch)
  end_drag(tab, ending)

  dragged = if ending == :interrupted or goes_back { "0°" } else { "90°" }
  left = if is_finished_by_key { partway } else { dragged }
  expect readings(tab)[0] == left
  tab.reload()
  expect readings(tab)[0] == left
}

test "however a slider's drag ends, Do it can then be pressed" {
  set_time_limit(120s)
  tab = open_game(has_touch: true)
  make_cut(tab, Cut { side: :left, position: 415, opening: 10 })
  tab.press("g")
  tab.finger_down("Opening", 20.0, 12.0)
  expect advice(tab) != "" and tab.is_disabled("Do it")
  end_drag(tab, each(Ending.finger_up, :interrupted, :key("backspace"), :other_tab_heals))
  expect advice(tab) != "" and tab.is_enabled("Do it")
}

// Calling it off.

test "Escape puts the ice back, and the rest of that drag does nothing" {
  tab = open_game()
  cut_first_valley(tab)
  shut = "translate(545.00,290.00) rotate(0) translate(-415.00,-80.00)"
  start_drag(tab, (845.0, 250.0), (845.0, 410.0))
  expect placement(tab, 1) != shut
  tab.press("escape")
  point_at(tab, 845.0, 450.0)
  tab.pointer_up()
  expect placement(tab, 1) == shut
}

test "Escape calls off a slider's drag, even one that had solved the valley" {
  tab = open_first_crack(10)
  start_opening_drag(tab, 10.0, 29.0)
  expect readings(tab)[0] == "29°"
  tab.press("escape")
  point_at_opening(tab, 60.0)
  tab.pointer_up()
  expect readings(tab)[0] == "10°" and tab.value("Opening") == "10"
  expect score(tab, 1) == "Par 1"
  tab.click("Undo")
  expect readings(tab)[0] == "0°"
  tab.click("Redo")
  expect readings(tab)[0] == "10°"
  tab.reload()
  expect readings(tab)[0] == "10°"
}

test "Escape leaves alone what the arrow keys have done" {
  tab = open_first_crack(10)
  tab.focus("Opening")
  for key in ["right", "right", "escape"] { tab.press(key) }
  expect readings(tab)[0] == "12°"
}

test "swinging through the answer doesn't count, unless the ice is left there" {
  tab = open_game()
  cut_first_valley(tab)
  start_drag(tab, (845.0, 250.0), (845.0, 410.0))
  expect praise(tab) == ""
  tab.press("escape")
  tab.pointer_up()
  expect score(tab, 1) == "Par 1"
}

test "a drag that's called off, or only passes through a solution, isn't remembered" {
  tab = open_first_crack(10)
  start_opening_drag(tab, 10.0, 29.0)
  expect tab.value("Opening") == "29"
  tab.press("b")
  tab.press("escape")
  tab.pointer_up()
  expect tab.value("Opening") == "10" and not tab.is_visible("Back to solved")
  start_opening_drag(tab, 10.0, 29.0)
  point_at_opening(tab, 60.0)
  tab.pointer_up()
  expect tab.value("Opening") == "60" and not tab.is_visible("Back to solved")
}

test "a second finger is ignored, and an interrupted stroke makes no cut" {
  tab = open_game(width: 400, height: 800, has_touch: true)
  tab.finger_down(css(".board"), 640.0, 530.0)
  tab.finger_move(css(".board"), 540.0, 530.0)
  tab.finger_down(css(".board"), 640.0, 800.0, finger: 2)
  tab.finger_move(css(".board"), 540.0, 800.0, finger: 2)
  tab.finger_up(finger: 2)
  expect tab.attribute(css(".planned path"), "d") == "M530.00,210.00 530.00,290.00"
  tab.cancel_touch()
  expect tab.count(css(".section")) == 1 and tab.count(css(".planned")) == 0
}

test "a slider's drag isn't saved if the touch is interrupted" {
  tab = open_game(has_touch: true)
  tab.click("Add a cut")
  tab.finger_down("Opening", 8.0, 12.0)
  for x in [40.0, 80.0, 200.0] { tab.finger_move("Opening", x, 12.0) }
  expect readings(tab)[0] == "90°"
  tab.cancel_touch()
  expect readings(tab)[0] == "0°"
  tab.reload()
  expect readings(tab)[0] == "0°"
}

test "a drag ends if another tab heals the cut that it holds" {
  (here, there) = (open_game(), open_game())
  cut_first_valley(here)
  start_drag(here, (845.0, 250.0), (845.0, 410.0))
  there.click("Heal")
  point_at(here, 845.0, 450.0)
  here.pointer_up()
  expect here.is_visible("The slab is whole.")
}

test "however a called-off drag ends, it changes nothing, and the arrow keys then work" {
  set_time_limit(120s)
  (key, ending) = each(
    ("", Ending.mouse_up_far_away),
    ("", Ending.finger_up),
    ("", Ending.interrupted),
    ("s", Ending.mouse_up_far_away),
    ("backspace", Ending.mouse_up_far_away),
  )

  tab = open_game(has_touch: true)
  make_cut(tab, Cut { side: :left, position: 415, opening: 10 })
  take_hold(tab, 80.0, ending != :mouse_up_far_away)
  tab.press("escape")
  if key != "" { tab.press(key) }
  end_drag(tab, ending)
  if key == "backspace" { tab.press("control+z") }
  expect readings(tab)[0] == "10°" and tab.value("Opening") == "10"
  tab.press_in("Opening", "right")
  tab.press("escape")
  expect readings(tab)[0] == "11°"
}

// Where a drag starts, where it is when Escape may be pressed, and where it ends.
data Gesture { target: Text, path: [(F64, F64); 3] }

// The Horseshoe has a cut at 30 m and a fork at 60 m, which is selected. These drag each slider,
// the first cut's hinge, the ice below it and the fork's diamond, and draw a third cut.
fn gestures() -> List<Gesture> {
  ["Opening", "2nd opening", "Wedge", "Position", "Slant"].map(slider => Gesture {
    target: slider,
    path: [(30.0, 12.0), (55.0, 12.0), (100.0, 12.0)],
  })
    + [
      Gesture { target: css(".board"), path: [(430.0, 260.0), (400.0, 260.0), (370.0, 260.0)] },
      Gesture { target: css(".board"), path: [(600.0, 220.0), (600.0, 260.0), (600.0, 300.0)] },
      Gesture { target: css(".board"), path: [(730.0, 164.0), (760.0, 164.0), (790.0, 164.0)] },
      Gesture { target: css(".board"), path: [(950.0, 130.0), (950.0, 200.0), (950.0, 240.0)] },
    ]
}

fn perform(tab: BrowserTab, gesture: Gesture, is_touch: Bool, calls_off: Bool = false) {
  for step, (x, y) in gesture.path {
    if step == 2 and calls_off { tab.press("escape") }
    if not is_touch {
      tab.point_at(gesture.target, x, y)
      if step == 0 { tab.pointer_down() }
    } else if step == 0 {
      tab.finger_down(gesture.target, x, y)
    } else {
      tab.finger_move(gesture.target, x, y)
    }
  }

  if is_touch { tab.finger_up() } else { tab.pointer_up() }
}

test "any drag that's called off leaves no trace, and the next one works as usual" {
  set_time_limit(120s)
  (is_touch, first) = (each(false, true), each(0, 3, 6))
  tab = open_game(has_touch: is_touch)
  go_to(tab, "The Horseshoe")
  make_cut(tab, Cut { side: :left, position: 300 })
  make_cut(tab, Cut { side: :left, position: 600, fork: Fork { spread: 30 } })
  for gesture in gestures()[first..first + 3] {
    still = ice(tab)
    perform(tab, gesture, is_touch)
    moved = ice(tab)
    expect moved != still
    tab.press("control+z")
    tab.click("Cut 2")

    before = traces(tab)
    perform(tab, gesture, is_touch, calls_off: true)
    expect traces(tab) == before
    tab.press("control+shift+z")
    expect ice(tab) == moved
    tab.press("control+z")

    perform(tab, gesture, is_touch)
    expect ice(tab) == moved
    tab.press("control+z")
    expect ice(tab) == still
    tab.click("Cut 2")
  }
}

test "a swipe that starts on a slider scrolls the page, and leaves the cut alone" {
  set_time_limit(120s)
  (tab, slider) = (open_solved_on_phone(), each("Slant", "Opening", "Position"))
  x = along(tab, slider, 0.9)
  tab.finger_down(slider, x, 12.0)
  top = tab.bounding_box(css("html")).y
  tab.finger_move(slider, x, -88.0)
  tab.finger_up()
  expect tab.bounding_box(css("html")).y < top
  for _ in 0..2 {
    expect readings(tab) == ["29°", "41.5 m", "square"]
    expect tab.is_disabled("Undo") and tab.is_disabled("Back to solved")
    tab.reload()
  }
}

// At exactly 45 degrees, Chromium scrolls the page and goes on moving the slider too.
test "a touch that scrolls leaves no trace, wherever it starts and whichever way it goes" {
  set_time_limit(120s)
  (right, down) = each((0.0, -96.0), (-40.0, 96.0), (-96.0, -96.0))
  tab = open_game(width: 390, height: 750, has_touch: true)
  go_to(tab, "The Horseshoe")
  make_cut(tab, Cut { side: :left, position: 600, fork: Fork { spread: 30 } })
  tab.type("Opening", "20")
  undone = ice(tab)
  tab.press("control+z")
  before = traces(tab)
  for start in ["Opening", "2nd opening", "Wedge", "Position", "Slant", "Heal"] {
    scroll_just_to(tab, start, bottom: 650)
    x = tab.bounding_box(start).width * 0.8
    tab.finger_down(start, x, 12.0)
    top = tab.bounding_box(css("html")).y
    tab.finger_move(start, x + right, 12.0 + down)
    tab.finger_up()
    expect tab.bounding_box(css("html")).y != top
    expect traces(tab) == before
  }

  tab.press("control+shift+z")
  expect ice(tab) == undone
}

// Another move in the middle of it.

test "healing a cut in the middle of a swing ends the drag" {
  tab = open_game()
  cut_first_valley(tab)
  start_drag(tab, (845.0, 250.0), (845.0, 410.0))
  tab.press("backspace")
  point_at(tab, 845.0, 450.0)
  tab.pointer_up()
  expect tab.count(css(".section")) == 1
  tab.click("Undo")
  expect readings(tab)[0] == "29°"
}

test "a slider that went from under the pointer works as usual when it comes back" {
  tab = open_first_crack(10)
  start_opening_drag(tab, 10.0, 20.0)
  tab.press("backspace")
  end_drag(tab, :mouse_up_far_away)
  tab.click("Undo")
  tab.type("Opening", "29")
  expect readings(tab)[0] == "29°" and score(tab, 1) == "1 cut, par 1"
}

test "B finishes a drag first, and so brings back its ice if that solves the valley" {
  (dragged, brought_back, undone) = each((60, "29", "60"), (33, "33", "10"))
  tab = open_first_crack(29)
  tab.type("Opening", "10")
  start_opening_drag(tab, 10.0, F64(dragged))
  tab.press("b")
  tab.pointer_up()
  expect tab.value("Opening") == brought_back and praise(tab) == "Solved on par, in 1 cut"
  tab.click("Undo")
  expect tab.value("Opening") == undone
}

test "B ends a swing on the map, and Undo still has the keyboard once the button is disabled" {
  tab = open_first_crack(29)
  tab.type("Opening", "0")
  start_drag(tab, (845.0, 250.0), (845.0, 300.0))
  swung = ice(tab)
  tab.press("b")
  point_at(tab, 845.0, 600.0)
  tab.pointer_up()
  expect tab.value("Opening") == "29"
  tab.click("Undo")
  tab.click("Back to solved")
  tab.press("control+z")
  expect ice(tab) == swung
}

// Drags cut 2's Position to 65 m in the solved Dogleg, presses a key, and drags on to 70 m.
fn drag_through(key: Str) -> BrowserTab {
  tab = open_game()
  go_to(tab, "The Dogleg")
  make_cut(tab, Cut { side: :left, position: 298, opening: 38 })
  make_cut(tab, Cut { side: :right, position: 598, opening: 37 })
  for position in [598.0, 650.0, 700.0] {
    tab.point_at("Position", along(tab, "Position", (position - 70.0) / 860.0), 12.0)
    if position == 598.0 { tab.pointer_down() }
    if position == 650.0 { tab.press(key) }
  }

  tab.pointer_up()
  tab
}

fn positions(tab: BrowserTab) -> Text {
  List
    .filled_by(tab.count(css("[role=tab]")), index => {
      tab.click("Cut {index + 1}")
      readings(tab)[1]
    })
    .join(", ")
}

test "once a key has finished a slider's drag, the rest of that drag does nothing" {
  set_time_limit(120s)
  (key, left, button) = each(
    ("b", "29.8 m, 59.8 m", "Undo"),
    ("backspace", "29.8 m", "Undo"),
    ("control+z", "29.8 m, 59.8 m", "Redo"),
  )

  tab = drag_through(key)
  expect positions(tab) == left
  tab.click(button)
  expect positions(tab) == "29.8 m, 65.0 m"
}

test "a key that makes no move leaves a slider's drag going, as one step" {
  set_time_limit(120s)
  tab = drag_through(each("h", "g", "tab"))
  expect positions(tab) == "29.8 m, 70.0 m"
  tab.click("Undo")
  expect positions(tab) == "29.8 m, 59.8 m"
}

test "the arrow keys go on working while a finished drag is still held" {
  tab = open_first_crack(10)
  point_at_opening(tab, 30.0)
  tab.pointer_down()
  for key in ["right", "right"] { tab.press(key) }
  point_at_opening(tab, 60.0)
  tab.pointer_up()
  expect tab.value("Opening") == "32"
  tab.click("Undo")
  expect tab.value("Opening") == "31"
}

test "whatever move comes in the middle of a slider's drag, the rest of it changes no cut" {
  set_time_limit(120s)

  // Each of these makes a move, or selects another cut.
  endings: List<Ending> = each(
    [Ending.key("b"), :key("backspace"), :key("control+z"), :key("control+shift+z")],
    [Ending.key("c"), :key("f"), :key("s"), :key("right")],
    [Ending.finger_on_tab, :finger_on_map, :key("end"), :other_tab_heals],
  )

  tab = open_game(has_touch: true)
  go_to(tab, "The Dogleg")
  play_solution(tab, levels[1].hinted_cuts)
  for turn, ending in endings {
    slider = ["Position", "Opening", "Slant"][turn % 3]
    tab.press("b")
    tab.click("Cut 2")
    tab.point_at(slider, along(tab, slider, 0.7), 12.0)
    tab.pointer_down()
    end_drag(tab, ending)
    left = (readings(tab), ice(tab), tab.stored(:local, "progress"))
    for share in [0.71, 0.3] { tab.point_at(slider, along(tab, slider, share), 12.0) }
    tab.pointer_up()
    expect (readings(tab), ice(tab), tab.stored(:local, "progress")) == left
  }
}

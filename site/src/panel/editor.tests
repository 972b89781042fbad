import test_tabs { BrowserTab, css, wait }
import ../player {
  along, coaching, cut_first_valley, go_to, make_cut, open_game, placement, point_at,
  point_at_opening, readings, score, start_drag, start_opening_drag,
}
import ../rules/cut { Cut }

with test_tabs

test "a cut can be made and shaped without a pointer" {
  tab = open_game()
  tab.click("Add a cut")
  expect readings(tab) == ["0°", "46.0 m", "square"] and tab.is_disabled("Add a cut")
  tab.type("Position", "415")
  tab.type("Opening", "29")
  tab.type("Slant", "-80")
  expect readings(tab) == ["29°", "41.5 m", "-45°"]
  expect placement(tab, 1) == "translate(545.00,290.00) rotate(29) translate(-415.00,-80.00)"
  tab.click("Other side")
  expect placement(tab, 1) == "translate(545.00,210.00) rotate(-29) translate(-415.00,0.00)"
  tab.click("Heal")
  expect tab.is_visible("The slab is whole.") and tab.is_enabled("Add a cut")
}

test "Add finds room for a cut when there's none left by the snout" {
  tab = open_game()
  go_to(tab, "The Dogleg")
  make_cut(tab, Cut { side: :left, position: 920 })
  tab.click("Add a cut")
  expect tab.texts(css(".tally")) == ["2 of 2 cuts"] and readings(tab)[1] == "90.0 m"
}

// The Serpent's hints show a fork here, whose wedge is 4 m wide.
test "Fork makes a narrower wedge where the usual one would crowd another cut" {
  tab = open_game()
  go_to(tab, "The Serpent")
  for position in [466, 511] { make_cut(tab, Cut { side: :right, position }) }
  tab.click("Fork")
  expect readings(tab) == ["0°", "0°", "5.0 m", "51.1 m", "square"]
}

test "a slider that's pushed too far comes back to where the cut stopped" {
  tab = open_game()
  tab.click("Add a cut")
  tab.type("Slant", "60")
  for _ in 0..2 {
    tab.type("Position", "850")
    expect tab.value("Position") == "790"
      and coaching(tab) == "That's too near the end of the slab."
  }
}

test "each move is one step to undo, and so is starting over" {
  tab = open_game()
  expect tab.is_disabled("Undo") and tab.is_disabled("Start over")
  tab.click("Add a cut")
  tab.type("Opening", "20")
  tab.click("Start over")
  tab.click("Undo")
  expect readings(tab)[0] == "20°"
  tab.click("Undo")
  tab.click("Undo")
  expect tab.is_visible("The slab is whole.") and tab.is_disabled("Undo")
  tab.click("Redo")
  expect readings(tab)[0] == "0°"
  tab.type("Opening", "5")
  expect tab.is_disabled("Redo")
}

test "a slider's whole drag is one step" {
  tab = open_game()
  tab.click("Add a cut")
  tab.point_at("Opening", 8.0, 12.0)
  tab.pointer_down()
  for x in [40.0, 80.0, 200.0] { tab.point_at("Opening", x, 12.0) }
  tab.pointer_up()
  expect readings(tab)[0] == "90°"
  tab.click("Undo")
  expect readings(tab)[0] == "0°"
}

test "a slider's drag is saved even if it ends against a stop" {
  tab = open_game()
  tab.click("Add a cut")
  tab.type("Slant", "60")
  tab.point_at("Position", 60.0, 12.0)
  tab.pointer_down()
  for x in [100.0, 190.0, 200.0] { tab.point_at("Position", x, 12.0) }
  tab.pointer_up()
  tab.reload()
  expect readings(tab)[1] == "79.0 m"
}

test "a slider's drag isn't saved if the touch is interrupted" {
  tab = open_game(has_touch: true)
  tab.click("Add a cut")
  tab.finger_down("Opening", 8.0, 12.0)
  for x in [40.0, 80.0, 200.0] { tab.finger_move("Opening", x, 12.0) }
  expect readings(tab)[0] == "90°"
  tab.cancel_touch()
  expect readings(tab)[0] == "0°"
  tab.reload()
  expect readings(tab)[0] == "0°"
}

fn open_solved_on_phone() -> BrowserTab {
  tab = open_game(width: 390, height: 750, has_touch: true)
  make_cut(tab, Cut { side: :left, position: 415, opening: 29 })
  tab.reload()
  tab
}

test "a swipe that starts on a slider scrolls the page, and leaves the cut alone" {
  set_time_limit(120s)
  (tab, slider) = (open_solved_on_phone(), each("Slant", "Opening", "Position"))
  x = along(tab, slider, 0.9)
  tab.finger_down(slider, x, 12.0)
  top = tab.bounding_box(css("html")).y
  tab.finger_move(slider, x, -88.0)
  tab.finger_up()
  expect tab.bounding_box(css("html")).y < top
  for _ in 0..2 {
    expect readings(tab) == ["29°", "41.5 m", "square"]
    expect tab.is_disabled("Undo") and tab.is_disabled("Back to solved")
    tab.reload()
  }
}

test "a tap on a track and a drag along it are moves, and an interrupted drag is called off" {
  set_time_limit(120s)
  tab = open_solved_on_phone()
  (thumb, sixty) = (along(tab, "Opening", 29.0 / 90.0), along(tab, "Opening", 60.0 / 90.0))
  for start in [sixty, thumb] {
    tab.finger_down("Opening", start, 12.0)
    if start != sixty { tab.finger_move("Opening", sixty, 12.0) }
    tab.finger_up()
    expect tab.value("Opening") == "60"
    tab.click("Undo")
    expect tab.value("Opening") == "29" and tab.is_disabled("Undo")
  }

  tab.finger_down("Opening", thumb, 12.0)
  tab.finger_move("Opening", sixty, 12.0)
  tab.cancel_touch()
  expect tab.value("Opening") == "29" and tab.is_disabled("Undo")
  tab.click("Redo")
  expect tab.value("Opening") == "60"
}

type Ending = mouse_up | finger_up | interrupted

// Another move may finish the drag partway, and the browser sees no change in a drag that ends
// where it began.
test "however a slider's drag goes and ends, the ice that it leaves is saved" {
  set_time_limit(120s)
  (ending, goes_back) = (each(Ending.mouse_up, :finger_up, :interrupted), each(false, true))
  is_finished_by_key = each(false, true)
  tab = open_game(has_touch: true)
  tab.click("Add a cut")
  if ending == :mouse_up {
    tab.point_at("Opening", 2.0, 12.0)
    tab.pointer_down()
  } else {
    tab.finger_down("Opening", 2.0, 12.0)
  }

  slide(tab, ending, [40.0, 80.0])
  if is_finished_by_key { tab.press("s") }
  partway = readings(tab)[0]
  expect partway != "0°"
  slide(tab, ending, if goes_back { [40.0, 1.0] } else { [120.0, 200.0] })
  match ending {
    :mouse_up => tab.pointer_up()
    :finger_up => tab.finger_up()
    :interrupted => tab.cancel_touch()
  }

  dragged = if ending == :interrupted or goes_back { "0°" } else { "90°" }
  left = if is_finished_by_key { partway } else { dragged }
  expect readings(tab)[0] == left
  tab.reload()
  expect readings(tab)[0] == left
}

fn slide(tab: BrowserTab, ending: Ending, path: [F64]) {
  for x in path {
    if ending == :mouse_up {
      tab.point_at("Opening", x, 12.0)
    } else {
      tab.finger_move("Opening", x, 12.0)
    }
  }
}

fn open_by_ten_degrees() -> BrowserTab {
  tab = open_game()
  cut_first_valley(tab)
  tab.type("Opening", "10")
  tab
}

test "Escape calls off a slider's drag, even one that had solved the valley" {
  tab = open_by_ten_degrees()
  start_opening_drag(tab, 10.0, 29.0)
  expect readings(tab)[0] == "29°"
  tab.press("escape")
  point_at_opening(tab, 60.0)
  tab.pointer_up()
  expect readings(tab)[0] == "10°" and tab.value("Opening") == "10"
  expect score(tab, 1) == "Par 1"
  tab.click("Undo")
  expect readings(tab)[0] == "0°"
  tab.click("Redo")
  expect readings(tab)[0] == "10°"
  tab.reload()
  expect readings(tab)[0] == "10°"
}

test "Escape leaves alone what the arrow keys have done" {
  tab = open_by_ten_degrees()
  tab.focus("Opening")
  for key in ["right", "right", "escape"] { tab.press(key) }
  expect readings(tab)[0] == "12°"
}

type Lapse = mouse_far_away | finger_still | interrupted | other_move | healed

test "however a called-off drag ends, it changes nothing, and the arrow keys then work" {
  set_time_limit(120s)
  lapse = Lapse.all[each(0..Lapse.all.size)]
  tab = open_game(has_touch: true)
  make_cut(tab, Cut { side: :left, position: 415, opening: 10 })
  if lapse is :finger_still | :interrupted {
    tab.finger_down("Opening", 80.0, 12.0)
  } else {
    tab.point_at("Opening", 80.0, 12.0)
    tab.pointer_down()
  }

  tab.press("escape")
  if lapse == :other_move { tab.press("s") }
  if lapse == :healed { tab.press("backspace") }
  match lapse {
    :finger_still => tab.finger_up()
    :interrupted => tab.cancel_touch()
    else => {
      point_at(tab, 100.0, 700.0)
      tab.pointer_up()
    }
  }

  if lapse == :healed { tab.press("control+z") }
  expect readings(tab)[0] == "10°" and tab.value("Opening") == "10"
  tab.press_in("Opening", "right")
  tab.press("escape")
  expect readings(tab)[0] == "11°"
}

// Drags cut 2's Position to 65 m in the solved Dogleg, presses a key, and drags on to 70 m.
fn drag_through(key: Str) -> BrowserTab {
  tab = open_game()
  go_to(tab, "The Dogleg")
  make_cut(tab, Cut { side: :left, position: 298, opening: 38 })
  make_cut(tab, Cut { side: :right, position: 598, opening: 37 })
  for position in [598.0, 650.0, 700.0] {
    tab.point_at("Position", along(tab, "Position", (position - 70.0) / 860.0), 12.0)
    if position == 598.0 { tab.pointer_down() }
    if position == 650.0 { tab.press(key) }
  }

  tab.pointer_up()
  tab
}

fn positions(tab: BrowserTab) -> Text {
  List
    .filled_by(tab.count(css("[role=tab]")), index => {
      tab.click("Cut {index + 1}")
      readings(tab)[1]
    })
    .join(", ")
}

test "once a key has finished a slider's drag, the rest of that drag does nothing" {
  set_time_limit(120s)
  (key, left, button) = each(
    ("b", "29.8 m, 59.8 m", "Undo"),
    ("backspace", "29.8 m", "Undo"),
    ("control+z", "29.8 m, 59.8 m", "Redo"),
  )

  tab = drag_through(key)
  expect positions(tab) == left
  tab.click(button)
  expect positions(tab) == "29.8 m, 65.0 m"
}

test "a key that makes no move leaves a slider's drag going, as one step" {
  set_time_limit(120s)
  tab = drag_through(each("h", "g", "tab"))
  expect positions(tab) == "29.8 m, 70.0 m"
  tab.click("Undo")
  expect positions(tab) == "29.8 m, 59.8 m"
}

test "the arrow keys go on working while a finished drag is still held" {
  tab = open_by_ten_degrees()
  point_at_opening(tab, 30.0)
  tab.pointer_down()
  for key in ["right", "right"] { tab.press(key) }
  point_at_opening(tab, 60.0)
  tab.pointer_up()
  expect tab.value("Opening") == "32"
  tab.click("Undo")
  expect tab.value("Opening") == "31"
}

test "a complaint gives way to the good news after a while" {
  tab = open_game()
  make_cut(tab, Cut { side: :left, position: 415, opening: 29 })
  tab.press("f")
  expect not tab.is_visible("Next valley")
  wait(4s)
  expect tab.is_visible("Next valley")
}

test "the keys obey the allowance too" {
  tab = open_game()
  tab.press("c")
  tab.press("c")
  expect coaching(tab).starts_with("You have no cuts left.")
  tab.press("f")
  expect coaching(tab) == "You have no forks left." and tab.count(css(".section")) == 2
  tab.press("backspace")
  tab.press("backspace")
  expect tab.count(css(".section")) == 1
  tab.press("control+z")
  expect tab.count(css(".section")) == 2
}

test "healing a cut in the middle of a swing ends the drag" {
  tab = open_game()
  cut_first_valley(tab)
  start_drag(tab, (845.0, 250.0), (845.0, 410.0))
  tab.press("backspace")
  point_at(tab, 845.0, 450.0)
  tab.pointer_up()
  expect tab.count(css(".section")) == 1
  tab.click("Undo")
  expect readings(tab)[0] == "29°"
}

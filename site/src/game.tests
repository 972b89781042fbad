// Nothing that the player makes is lost, and nothing that they call off is kept.
import random { Rng }
import test_tabs { BrowserTab, css }
import ./rules/cut { Fork }
import ./rules/levels { levels }
import ./player {
  along, cut_first_valley, go_to, ice, make_cut, open_game, play_solution, point_at, readings,
  scroll_just_to, start_drag, traces,
}

with test_tabs

test "a tab that was left open doesn't wipe the cuts that are made in another" {
  (idle, busy) = (open_game(), open_game())
  make_cut(busy, Cut { side: :left, position: 300, opening: 12 })
  idle.press("control+z")
  busy.reload()
  expect readings(busy) == ["12°", "30.0 m", "square"]
}

test "another tab's move ends Undo's steps here, but only if it's in the same valley" {
  (here, there) = (open_game(), open_game())
  here.click("Add a cut")
  go_to(there, "The Dogleg")
  there.click("Add a cut")
  expect here.is_enabled("Undo")
  go_to(there, "First Crack")
  there.click("Other side")
  expect here.is_disabled("Undo")
}

test "a drag ends if another tab heals the cut that it holds" {
  (here, there) = (open_game(), open_game())
  cut_first_valley(here)
  start_drag(here, (845.0, 250.0), (845.0, 410.0))
  there.click("Heal")
  point_at(here, 845.0, 450.0)
  here.pointer_up()
  expect here.is_visible("The slab is whole.")
}

test "cuts that couldn't be saved outlast another tab's save" {
  tab = open_game()
  tab.set_storage_full(true)
  make_cut(tab, Cut { side: :left, position: 300, opening: 12 })
  tab.set_storage_full(false)
  tab.store(:local, "progress", `{"current": 2}`)
  expect readings(tab) == ["12°", "30.0 m", "square"] and tab.is_enabled("Undo")
}

type Move = add | fork | switch_sides | heal | swing | start_over | undo | redo

fn make(tab: BrowserTab, move: Move) {
  match move {
    :add => tab.press("c")
    :fork => tab.press("f")
    :switch_sides => tab.press("s")
    :heal => tab.press("backspace")
    :swing => if tab.count(css(".reading")) > 0 { tab.press_in("Opening", "right") }
    :start_over => if tab.is_enabled("Start over") { tab.click("Start over") }
    :undo => tab.press("control+z")
    :redo => tab.press("control+shift+z")
  }
}

// Adding is the likeliest move, so that there's usually something to lose.
fn drawn_move(edit dice: Rng) -> Move {
  if dice.chance(0.3) { :add } else { Move.all[dice.below(Move.all.size)] }
}

fn open_serpent() -> BrowserTab {
  tab = open_game()
  go_to(tab, "The Serpent")
  tab
}

test "two tabs in one valley show the same ice, whichever of them moves" {
  var dice = random.new(each(0..3))
  tabs = [open_serpent(), open_game()]
  for _ in 0..20 {
    make(tabs[dice.below(2)], drawn_move(edit dice))
    expect ice(tabs[0]) == ice(tabs[1])
  }

  expect ice(open_game()) == ice(tabs[0])
}

test "Undo still works after choosing the valley that's already open" {
  tab = open_game()
  make_cut(tab, Cut { side: :left, position: 300, opening: 12 })
  tab.click("Start over")
  go_to(tab, "First Crack")
  tab.press("control+z")
  expect readings(tab) == ["12°", "30.0 m", "square"]
}

// These leave the ice as it is, and the player in the same valley.
type Glance = help | atlas | same_valley | hint | first_cut | escape

fn glance(tab: BrowserTab, at: Glance) {
  match at {
    :help | :atlas => {
      tab.click(if at == :help { "How to play" } else { "Valleys" })
      tab.click("Close")
    }
    :same_valley => go_to(tab, "The Serpent")
    :hint => tab.press("h")
    :first_cut => if tab.count(css(".reading")) > 0 { tab.click("Cut 1") }
    :escape => tab.press("escape")
  }
}

test "Undo goes back through every move, whatever was looked at in between" {
  at = Glance.all[each(0..Glance.all.size)]
  var dice = random.new(Int(at))
  tab = open_serpent()
  var seen: List<Text?> = [ice(tab)]
  for _ in 0..8 {
    move = drawn_move(edit dice)
    if move is :undo | :redo { continue }
    make(tab, move)
    if ice(tab) != seen[seen.size - 1] { seen.push(ice(tab)) }
    glance(tab, at)
  }

  expect seen.size > 2
  for earlier in seen.reversed() {
    expect ice(tab) == earlier
    make(tab, :undo)
  }
}

// Where a drag starts, where it is when Escape may be pressed, and where it ends.
data Gesture { target: Text, path: [(F64, F64); 3] }

// The Horseshoe has a cut at 30 m and a fork at 60 m, which is selected. These drag each slider,
// the first cut's hinge, the ice below it and the fork's diamond, and draw a third cut.
fn gestures() -> List<Gesture> {
  ["Opening", "2nd opening", "Wedge", "Position", "Slant"].map(slider => Gesture {
    target: slider,
    path: [(30.0, 12.0), (55.0, 12.0), (100.0, 12.0)],
  })
    + [
      Gesture { target: css(".board"), path: [(430.0, 260.0), (400.0, 260.0), (370.0, 260.0)] },
      Gesture { target: css(".board"), path: [(600.0, 220.0), (600.0, 260.0), (600.0, 300.0)] },
      Gesture { target: css(".board"), path: [(730.0, 164.0), (760.0, 164.0), (790.0, 164.0)] },
      Gesture { target: css(".board"), path: [(950.0, 130.0), (950.0, 200.0), (950.0, 240.0)] },
    ]
}

fn perform(tab: BrowserTab, gesture: Gesture, is_touch: Bool, calls_off: Bool = false) {
  for step, (x, y) in gesture.path {
    if step == 2 and calls_off { tab.press("escape") }
    if not is_touch {
      tab.point_at(gesture.target, x, y)
      if step == 0 { tab.pointer_down() }
    } else if step == 0 {
      tab.finger_down(gesture.target, x, y)
    } else {
      tab.finger_move(gesture.target, x, y)
    }
  }

  if is_touch { tab.finger_up() } else { tab.pointer_up() }
}

test "any drag that's called off leaves no trace, and the next one works as usual" {
  set_time_limit(120s)
  (is_touch, first) = (each(false, true), each(0, 3, 6))
  tab = open_game(has_touch: is_touch)
  go_to(tab, "The Horseshoe")
  make_cut(tab, Cut { side: :left, position: 300 })
  make_cut(tab, Cut { side: :left, position: 600, fork: Fork { spread: 30 } })
  for gesture in gestures()[first..first + 3] {
    still = ice(tab)
    perform(tab, gesture, is_touch)
    moved = ice(tab)
    expect moved != still
    make(tab, :undo)
    tab.click("Cut 2")

    before = traces(tab)
    perform(tab, gesture, is_touch, calls_off: true)
    expect traces(tab) == before
    make(tab, :redo)
    expect ice(tab) == moved
    make(tab, :undo)

    perform(tab, gesture, is_touch)
    expect ice(tab) == moved
    make(tab, :undo)
    expect ice(tab) == still
    tab.click("Cut 2")
  }
}

// At exactly 45 degrees, Chromium scrolls the page and goes on moving the slider too.
test "a touch that scrolls leaves no trace, wherever it starts and whichever way it goes" {
  set_time_limit(120s)
  (right, down) = each((0.0, -96.0), (-40.0, 96.0), (-96.0, -96.0))
  tab = open_game(width: 390, height: 750, has_touch: true)
  go_to(tab, "The Horseshoe")
  make_cut(tab, Cut { side: :left, position: 600, fork: Fork { spread: 30 } })
  tab.type("Opening", "20")
  undone = ice(tab)
  make(tab, :undo)
  before = traces(tab)
  for start in ["Opening", "2nd opening", "Wedge", "Position", "Slant", "Heal"] {
    scroll_just_to(tab, start, bottom: 650)
    x = tab.bounding_box(start).width * 0.8
    tab.finger_down(start, x, 12.0)
    top = tab.bounding_box(css("html")).y
    tab.finger_move(start, x + right, 12.0 + down)
    tab.finger_up()
    expect tab.bounding_box(css("html")).y != top
    expect traces(tab) == before
  }

  make(tab, :redo)
  expect ice(tab) == undone
}

// Each of these makes a move, or selects another cut.
type Intrusion = key(Text) | finger_on_tab | finger_on_map | other_tab

fn intrude(tab: BrowserTab, intrusion: Intrusion) {
  match intrusion {
    :key(name) => tab.press(name)
    :finger_on_tab => tab.tap("Cut 1")
    :finger_on_map => {
      tab.finger_down(css(".board"), 350.0, 265.0)
      tab.finger_up()
    }
    :other_tab => open_game().click("Heal")
  }
}

test "whatever move comes in the middle of a slider's drag, the rest of it changes no cut" {
  set_time_limit(120s)
  intrusions: List<Intrusion> = each(
    [Intrusion.key("b"), :key("backspace"), :key("control+z"), :key("control+shift+z")],
    [Intrusion.key("c"), :key("f"), :key("s"), :key("right")],
    [Intrusion.finger_on_tab, :finger_on_map, :key("end"), :other_tab],
  )

  tab = open_game(has_touch: true)
  go_to(tab, "The Dogleg")
  play_solution(tab, levels[1].solution)
  for turn, intrusion in intrusions {
    slider = ["Position", "Opening", "Slant"][turn % 3]
    tab.press("b")
    tab.click("Cut 2")
    tab.point_at(slider, along(tab, slider, 0.7), 12.0)
    tab.pointer_down()
    intrude(tab, intrusion)
    left = (readings(tab), ice(tab), tab.stored(:local, "progress"))
    for share in [0.71, 0.3] { tab.point_at(slider, along(tab, slider, share), 12.0) }
    tab.pointer_up()
    expect (readings(tab), ice(tab), tab.stored(:local, "progress")) == left
  }
}

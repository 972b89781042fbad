// What page tests do to the game, and read from it.
import random { Rng }
import test_tabs { BrowserTab, css, open_blank_tab, wait }
import ./rules/cut { Cut }

// In the usual window, the map is drawn smaller than its own units, and has room to spare above and
// below.
pub fn open_game(width: Int = 1244, height: Int = 800, has_touch: Bool = false) -> BrowserTab {
  tab = open_blank_tab()
  tab.resize(width, height)
  if has_touch { tab.add_touch_screen() }
  tab.visit("/")
  tab
}

pub fn open_with(save: Str) -> BrowserTab {
  tab = open_game()
  tab.store(:local, "progress", save, is_heard: false)
  tab.reload()
  tab
}

// The first valley, with a cut from the left at 41.5 m. An opening of 29 solves it, and 10 doesn't.
pub fn open_first_crack(opening: Int) -> BrowserTab {
  tab = open_game()
  make_cut(tab, Cut { side: :left, position: 415, opening })
  tab
}

pub fn go_to(tab: BrowserTab, name: Str) {
  tab.click("Valleys")
  tab.click(name)
}

pub fn point_at(tab: BrowserTab, x: F64, y: F64) { tab.point_at(css(".board"), x, y) }

pub fn start_drag(tab: BrowserTab, from: (F64, F64), to: (F64, F64)) {
  point_at(tab, from.0, from.1)
  tab.pointer_down()
  point_at(tab, to.0, to.1)
}

pub fn drag(tab: BrowserTab, from: (F64, F64), to: (F64, F64)) {
  start_drag(tab, from, to)
  tab.pointer_up()
}

// In the first valley, this cuts from the left at 41.5 m, and leaves a hinge at (545, 290).
pub fn cut_first_valley(tab: BrowserTab) { drag(tab, (545.0, 180.0), (545.0, 260.0)) }

// The thumb is 16 pixels wide, and this is where its middle is, that share of the way along.
pub fn along(tab: BrowserTab, slider: Str, share: F64) -> F64 {
  8.0 + (tab.bounding_box(slider).width - 16.0) * share
}

pub fn point_at_opening(tab: BrowserTab, degrees: F64) {
  tab.point_at("Opening", along(tab, "Opening", degrees / 90.0), 12.0)
}

// Takes hold of the Opening slider at one angle, and drags it to another without letting go.
pub fn start_opening_drag(tab: BrowserTab, from: F64, to: F64) {
  point_at_opening(tab, from)
  tab.pointer_down()
  point_at_opening(tab, to)
}

// Scrolls the panel from its top, until a control is just above that many pixels down the window.
pub fn scroll_just_to(tab: BrowserTab, control: Str, bottom: Int) {
  tab.scroll_by(control, 0.0, -2000.0)
  box = tab.bounding_box(control)
  tab.scroll_by("Valleys", 0.0, max(0.0, (box.y + box.height).ceil() - F64(bottom)))
}

// Makes a cut with the panel's buttons and sliders, below all the others.
pub fn make_cut(tab: BrowserTab, cut: Cut) {
  tab.click("Add a cut")
  if cut.side == :right { tab.click("Other side") }
  if cut.fork is some(fork) {
    tab.click("Fork")
    tab.type("Wedge", "{fork.spread}")
    tab.type("2nd opening", "{fork.opening}")
  }

  tab.type("Position", "{cut.position}")
  tab.type("Slant", "{cut.slant}")
  tab.type("Opening", "{cut.opening}")
}

pub fn play_solution(tab: BrowserTab, cuts: [Cut]) {
  for cut in cuts { make_cut(tab, cut) }
}

// Presses Do it, once the guide has had time to answer.
pub fn do_it(tab: BrowserTab) {
  _ = advice(tab)
  tab.click("Do it")
}

// The moves that tests draw at random.
pub type Move = add | fork | switch_sides | heal | swing | start_over | undo | redo

pub fn make(tab: BrowserTab, move: Move) {
  match move {
    :add => tab.press("c")
    :fork => tab.press("f")
    :switch_sides => tab.press("s")
    :heal => tab.press("backspace")
    :swing => if tab.count(css(".reading")) > 0 { tab.press_in("Opening", "right") }
    :start_over => if tab.is_enabled("Start over") { tab.click("Start over") }
    :undo => tab.press("control+z")
    :redo => tab.press("control+shift+z")
  }
}

// Adding is the likeliest move, so that there's usually something to lose.
pub fn drawn_move(edit dice: Rng) -> Move {
  if dice.chance(0.3) { :add } else { Move.all[dice.below(Move.all.size)] }
}

// The outline of the ice, as it's drawn.
pub fn ice(tab: BrowserTab) -> Text? { tab.attribute(css(".ice-shadow"), "d") }

// How the section with this index is drawn.
pub fn placement(tab: BrowserTab, index: Int) -> Text? {
  tab.attribute(css(".section:has(#section-{index})"), "transform")
}

// What the selected cut's sliders read, from the top.
pub fn readings(tab: BrowserTab) -> List<Text> { tab.texts(css(".reading")) }

// The selected cut's name, such as "Cut 1".
pub fn selected(tab: BrowserTab) -> Text { text_of(tab, "[role=tab][aria-selected=true]") }

// The line over the map.
pub fn coaching(tab: BrowserTab) -> Text { text_of(tab, ".coach") }

// This is empty unless the valley is solved.
pub fn praise(tab: BrowserTab) -> Text { text_of(tab, ".victory strong") }

// What the guide says, once it has had time to answer.
pub fn advice(tab: BrowserTab) -> Text {
  wait(100ms)
  text_of(tab, ".advice")
}

pub fn valley(tab: BrowserTab) -> Text { text_of(tab, "h2") }

fn text_of(tab: BrowserTab, selector: Str) -> Text { tab.texts(css(selector)).join("") }

pub fn is_marked(tab: BrowserTab) -> Bool { tab.is_visible("Guided, so no score") }

pub fn has_notice(tab: BrowserTab) -> Bool {
  tab.is_visible("Some saved progress couldn't be read.")
}

// What Valleys says of each valley.
pub fn scores(tab: BrowserTab) -> List<Text> {
  tab.click("Valleys")
  found = tab.texts(css(".score"))
  tab.click("Close")
  found
}

pub fn score(tab: BrowserTab, number: Int) -> Text { scores(tab)[number - 1] }

// The screen's text has each slider's value, and says which cut is selected.
pub fn traces(tab: BrowserTab) -> (Text, Text?, Text?) {
  (tab.screen(), ice(tab), tab.stored(:local, "progress"))
}

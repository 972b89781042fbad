// What page tests do to the map, and read from it.
import test_tabs { BrowserTab, css, open_blank_tab, wait }
import ./rules/cut { Cut }

// The map is drawn smaller than its own units here, and has room to spare above and below.
pub fn open_game() -> BrowserTab {
  tab = open_blank_tab()
  tab.resize(1244, 800)
  tab.visit("/")
  tab
}

pub fn open_touch_screen(width: Int = 1244, height: Int = 800) -> BrowserTab {
  tab = open_blank_tab()
  tab.resize(width, height)
  tab.add_touch_screen()
  tab.visit("/")
  tab
}

pub fn point_at(tab: BrowserTab, x: F64, y: F64) { tab.point_at(css(".board"), x, y) }

pub fn start_drag(tab: BrowserTab, from: (F64, F64), to: (F64, F64)) {
  point_at(tab, from.0, from.1)
  tab.pointer_down()
  point_at(tab, to.0, to.1)
}

pub fn drag(tab: BrowserTab, from: (F64, F64), to: (F64, F64)) {
  start_drag(tab, from, to)
  tab.pointer_up()
}

// The thumb is 16 pixels wide, and this is where its middle is, that share of the way along.
pub fn along(tab: BrowserTab, slider: Str, share: F64) -> F64 {
  8.0 + (tab.bounding_box(slider).width - 16.0) * share
}

pub fn point_at_opening(tab: BrowserTab, degrees: F64) {
  tab.point_at("Opening", along(tab, "Opening", degrees / 90.0), 12.0)
}

// Scrolls the panel from its top, until a control is just above that many pixels down the window.
pub fn scroll_just_to(tab: BrowserTab, control: Str, bottom: Int) {
  tab.scroll_by(control, 0.0, -2000.0)
  box = tab.bounding_box(control)
  tab.scroll_by("Valleys", 0.0, max(0.0, (box.y + box.height).ceil() - F64(bottom)))
}

// In the first valley, this cuts from the left at 41.5 m, and leaves a hinge at (545, 290).
pub fn cut_first_valley(tab: BrowserTab) { drag(tab, (545.0, 180.0), (545.0, 260.0)) }

// How the section with this index is drawn.
pub fn placement(tab: BrowserTab, index: Int) -> Text? {
  tab.attribute(css(".section:has(#section-{index})"), "transform")
}

// The screen's text has each slider's value, and says which cut is selected.
pub fn traces(tab: BrowserTab) -> (Text, Text?, Text?) {
  (tab.screen(), tab.attribute(css(".ice-shadow"), "d"), tab.stored(:local, "progress"))
}

pub fn coaching(tab: BrowserTab) -> Text { tab.texts(css(".coach")).join("") }

pub fn go_to(tab: BrowserTab, valley: Str) {
  tab.click("Valleys")
  tab.click(valley)
}

// Makes a cut with the panel's buttons and sliders, below all the others.
pub fn make_cut(tab: BrowserTab, cut: Cut) {
  tab.click("Add a cut")
  if cut.side == :right { tab.click("Other side") }
  if cut.fork is some(fork) {
    tab.click("Fork")
    tab.type("Wedge", "{fork.spread}")
    tab.type("2nd opening", "{fork.opening}")
  }

  tab.type("Position", "{cut.position}")
  tab.type("Slant", "{cut.slant}")
  tab.type("Opening", "{cut.opening}")
}

pub fn play_solution(tab: BrowserTab, cuts: [Cut]) {
  for cut in cuts { make_cut(tab, cut) }
}

pub fn open_with(save: Str) -> BrowserTab {
  tab = open_game()
  tab.store(:local, "progress", save, is_heard: false)
  tab.reload()
  tab
}

pub fn is_marked(tab: BrowserTab) -> Bool { tab.is_visible("Guided, so no score") }

// What Valleys says of the valley that has this number.
pub fn score(tab: BrowserTab, number: Int) -> Text {
  tab.click("Valleys")
  found = tab.texts(css(".score"))
  tab.click("Close")
  found[number - 1]
}

// What the guide says, once it has had time to answer.
pub fn advice(tab: BrowserTab) -> Text {
  wait(100ms)
  tab.texts(css(".advice")).join("")
}

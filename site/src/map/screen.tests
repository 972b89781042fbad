// The map, in windows of many shapes. All of this is measured on the screen, in pixels.
import test_tabs { BoundingBox, BrowserTab, css }
import ../player { coaching, open_game, placement, readings }

with test_tabs

// The first section holds a picture of the whole slab, as it lies straight.
fn slab(tab: BrowserTab) -> BoundingBox { tab.bounding_box(css(".frozen rect:first-child")) }

fn pixels_across(tab: BrowserTab) -> F64 {
  box = slab(tab)
  min(box.width, box.height)
}

// The mountains' edge is ragged by up to 3.3 m, so their box has to reach that far past the frame.
fn mountains_fill_frame(tab: BrowserTab) -> Bool {
  (frame, facets) = (tab.bounding_box(css(".terrain")), tab.bounding_boxes(css(".facets")))
  ragged = pixels_across(tab) * 3.3 / 8.0
  facets.any(it => it.x + ragged <= frame.x)
    and facets.any(it => it.y + ragged <= frame.y)
    and facets.any(it => it.x + it.width - ragged >= frame.x + frame.width)
    and facets.any(it => it.y + it.height - ragged >= frame.y + frame.height)
}

// Points so many meters down First Crack's 92 m slab, and so many across from its left side.
fn point_on_slab(tab: BrowserTab, down: F64, across: F64) {
  box = slab(tab)
  (x, y) = if box.width > box.height {
    (down / 92.0, across / 8.0)
  } else {
    (1.0 - across / 8.0, down / 92.0)
  }

  tab.point_at(css(".stage"), box.x + x * box.width, box.y + y * box.height)
}

fn drag_on_slab(tab: BrowserTab, from: (F64, F64), to: (F64, F64)) {
  point_on_slab(tab, from.0, from.1)
  tab.pointer_down()
  point_on_slab(tab, to.0, to.1)
  tab.pointer_up()
}

test "in a nearly square window the slab is wide enough, the mountains fill the frame, and it plays" {
  set_time_limit(120s)
  (width, height, least) =
    each((560, 540, 32.0), (683, 650, 40.0), (683, 684, 40.0), (960, 940, 40.0))
  tab = open_game(width: width, height: height)
  expect pixels_across(tab) >= least
  expect mountains_fill_frame(tab)
  drag_on_slab(tab, (41.5, -3.0), (41.5, 5.0))
  expect readings(tab) == ["0°", "41.5 m", "square"]

  // From the hinge, these points are 7.6 degrees above the slab's line and 21.4 below it.
  drag_on_slab(tab, (71.5, 4.0), (71.5, 19.75))
  expect tab.value("Opening") == "29" and coaching(tab).starts_with("Solved on par")
}

test "a wide window has the panel beside the map, and on a phone the ice flows down the screen" {
  tab = open_game(width: 1244, height: 800)
  expect pixels_across(tab) >= 60.0
  expect tab.bounding_box(css("aside")).x == tab.bounding_box(css(".stage")).width
  tab.resize(390, 664)
  expect pixels_across(tab) >= 27.0 and slab(tab).height > slab(tab).width
}

// The slab is never narrower than if the 344 pixel panel were beside the map in every wide window,
// and the map were turned, in 70% of the height less the coach's 48, in every tall one.
fn least_across(width: F64, height: F64) -> F64 {
  usual = if width < height {
    min(width / 10.0, (0.7 * height - 48.0) / 15.0)
  } else {
    min((width - 344.0) / 15.0, height / 10.0)
  }

  if width >= 683.0 and height >= 650.0 { return max(usual, 40.0) }
  if width >= 560.0 and height >= 540.0 { max(usual, 32.0) } else { usual }
}

test "a window of any shape shows the whole map, big enough and framed, and cuts where it's told" {
  set_time_limit(120s)
  width = each(560, 683, 925, 943, 944, 2300, 320, 470)
  tab = open_game(width: width, height: 800)
  for height in [188, 320, 540, 650, 783, 925, 944, 1400] {
    tab.resize(width, height)

    // The browser lays out in 64ths of a pixel.
    expect pixels_across(tab) >= least_across(F64(width), F64(height)) - 0.01
    expect mountains_fill_frame(tab) or 2 * max(width, height) > 5 * min(width, height)
    board = tab.bounding_box(css(".board"))
    expect board.x >= 0.0 and board.x + board.width <= F64(width)
    expect board.y >= 0.0 and board.y + board.height <= F64(height)
    drag_on_slab(tab, (30.0, 11.0), (30.0, 3.0))
    expect placement(tab, 1) == "translate(430.00,210.00) rotate(0) translate(-300.00,0.00)"
    tab.press("backspace")
  }
}

// The map, in windows of many shapes. All of this is measured on the screen, in pixels.
import test_tabs { BoundingBox, BrowserTab, css, open_blank_tab }
import ../player { coaching }

with test_tabs

fn open_window(width: Int, height: Int) -> BrowserTab {
  tab = open_blank_tab()
  tab.resize(width, height)
  tab.visit("/")
  tab
}

// The first section holds a picture of the whole slab, as it lies straight.
fn slab(tab: BrowserTab) -> BoundingBox { tab.bounding_box(css(".frozen rect:first-child")) }

fn pixels_across(tab: BrowserTab) -> F64 {
  box = slab(tab)
  min(box.width, box.height)
}

// The mountains' edge is ragged by up to 3.3 m, so their box has to reach that far past the frame.
fn mountains_fill_frame(tab: BrowserTab) -> Bool {
  (frame, facets) = (tab.bounding_box(css(".terrain")), tab.bounding_boxes(css(".facets")))
  ragged = pixels_across(tab) * 3.3 / 8.0
  facets.any(it => it.x + ragged <= frame.x)
    and facets.any(it => it.y + ragged <= frame.y)
    and facets.any(it => it.x + it.width - ragged >= frame.x + frame.width)
    and facets.any(it => it.y + it.height - ragged >= frame.y + frame.height)
}

// Points so many meters down First Crack's 92 m slab, and so many across from its left side.
fn point_on_slab(tab: BrowserTab, down: F64, across: F64) {
  box = slab(tab)
  (x, y) = if box.width > box.height {
    (down / 92.0, across / 8.0)
  } else {
    (1.0 - across / 8.0, down / 92.0)
  }

  tab.point_at(css(".stage"), box.x + x * box.width, box.y + y * box.height)
}

fn drag_on_slab(tab: BrowserTab, from: (F64, F64), to: (F64, F64)) {
  point_on_slab(tab, from.0, from.1)
  tab.pointer_down()
  point_on_slab(tab, to.0, to.1)
  tab.pointer_up()
}

test "in a nearly square window the slab is wide enough, the mountains fill the frame, and it plays" {
  set_time_limit(120s)
  (width, height, least) =
    each((560, 540, 32.0), (683, 650, 40.0), (683, 684, 40.0), (960, 940, 40.0))
  tab = open_window(width, height)
  expect pixels_across(tab) >= least
  expect mountains_fill_frame(tab)
  drag_on_slab(tab, (41.5, -3.0), (41.5, 5.0))
  expect tab.texts(css(".reading")) == ["0°", "41.5 m", "square"]

  // From the hinge, these points are 7.6 degrees above the slab's line and 21.4 below it.
  drag_on_slab(tab, (71.5, 4.0), (71.5, 19.75))
  expect tab.value("Opening") == "29" and coaching(tab).starts_with("Solved on par")
}

test "a wide window has the panel beside the map, and on a phone the ice flows down the screen" {
  tab = open_window(1244, 800)
  expect pixels_across(tab) >= 60.0
  expect tab.bounding_box(css("aside")).x == tab.bounding_box(css(".stage")).width
  tab.resize(390, 664)
  expect pixels_across(tab) >= 27.0 and slab(tab).height > slab(tab).width
}

// How the window is shared between the map and the panel. Sizes are in pixels.
import ../rules/cut { slab_width }
import ../rules/geometry { Point, point }
import ./camera { Camera }

// These three are style.css's, at the browser's usual size of text.
const panel_width = 344.0
const stage_share = 0.7
const coach_height = 48.0

// A slab that's this wide is no reason to rearrange the page.
const wide_enough = 40.0

// A window that's this many times as tall as it's wide is like a phone's. Its map is always turned,
// so that it doesn't flip over as the address bar comes and goes.
const phone_shape = 1.4

// A stacked layout has the panel below the map, and not beside it.
pub table Layout | camera: Camera | is_stacked: Bool {
  landscape      | :wide          | false
  square         | :wide          | true
  portrait       | :tall          | true
}

// The room that's left for the map.
pub fn Layout.frame(self, window: Point) -> Point {
  if @is_stacked {
    point(window.x, stage_share * window.y - coach_height)
  } else {
    point(window.x - panel_width, window.y)
  }
}

fn Layout.slab_pixels(self, window: Point) -> F64 { slab_width * @camera.scale(@frame(window)) }

pub fn layout_for(width: Int, height: Int) -> Layout {
  spec size = point(F64(width), F64(height))
  spec pixels = result.slab_pixels(size)
  claim if width >= 560 and height >= 540 { pixels >= 32.0 }
  claim if width >= 683 and height >= 650 { pixels >= 40.0 }

  // A window only leaves the layout of its own shape for a wider slab, and only if it needs one.
  spec own = if width < height { Layout.portrait } else { Layout.landscape }
  claim result == own or (own.slab_pixels(size) < 40.0 and own.slab_pixels(size) < pixels)

  window = point(F64(width), F64(height))
  usual = if width < height { Layout.portrait } else { Layout.landscape }
  if window.y >= phone_shape * window.x { return usual }
  if usual.slab_pixels(window) >= min(wide_enough, Layout.square.slab_pixels(window)) {
    usual
  } else {
    :square
  }
}

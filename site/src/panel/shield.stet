// Back to solved can bring back the sliders, which push it from under the pointer. So for a moment
// an unseen shield covers the spot that was pressed, and takes the second half of a double press.
import ../game

const double_press_time = 500ms

var pressed: PointerEvent? = none

pub action raise(click: PointerEvent) {
  restart if running

  // A key's click has no spot.
  @pressed = if click.click_count > 0 { click } else { none }
  await sleep(double_press_time)
  @pressed = none
}

// A tap goes to whatever is there when the finger lifts, so it's prevented from the start.
pub view Shield() {
  if @pressed is some(click) and not game.can_go_back {
    <div
      class="shield"
      class.wide={click.touch}
      style.left="{click.client_x}px"
      style.top="{click.client_y}px"
      on.touchstart.prevent={}
      on.mousedown.prevent={}
    ></div>
  }
}

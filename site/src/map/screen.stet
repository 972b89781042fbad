// The camera that suits the window, and a way to keep things upright under it.
import ../rules/geometry { Point }
import ./camera { Camera }

pub var camera = suitable_camera()

fn suitable_camera() -> Camera {
  (width, height) = Window.size()
  if width < height { :tall } else { :wide }
}

task follow_window {
  loop {
    await Window.wait_for(["resize"])
    @camera = suitable_camera()
  }
}

// Draws its children round a position on the map, the right way up for the player.
pub view Upright(at: Point, children: view(), ...g) {
  <g transform="translate({at.x.to_fixed(2)} {at.y.to_fixed(2)}) rotate({-@camera.degrees})" ...>
    children()
  </g>
}

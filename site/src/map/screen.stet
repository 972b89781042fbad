// The layout that suits the window, and a way to keep things upright under its camera.
import ../rules/geometry { Point, point }
import ./layout { layout_for }

var size = Window.size()
pub live layout = layout_for(@size.0, @size.1)
pub live camera = @layout.camera
pub live margin = @camera.margin(@layout.frame(point(F64(@size.0), F64(@size.1))))

task follow_window {
  loop {
    await Window.wait_for(["resize"])
    @size = Window.size()
  }
}

// Draws its children round a position on the map, the right way up for the player.
pub view Upright(at: Point, children: view(), ...g) {
  <g transform="translate({at.x.to_fixed(2)} {at.y.to_fixed(2)}) rotate({-@camera.degrees})" ...>
    children()
  </g>
}

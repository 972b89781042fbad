// How the map is fitted to the window. On a tall screen it's turned, so that the ice flows down.
import ../rules/geometry { Point, point }
import ../rules/level { map_height, map_width }

pub table Camera | width: F64 | height: F64 | degrees: Int {
  wide           | map_width  | map_height  | 0
  tall           | map_height | map_width   | 90
}

pub fn Camera.view_box(self) -> Text { "0 0 {@width} {@height}" }

pub fn Camera.transform(self) -> Text {
  if self == :tall { "translate({map_height} 0) rotate(90)" } else { "translate(0 0)" }
}

// Pixels to each unit of the map, in a frame of this size. The whole map shows, in the middle.
pub fn Camera.scale(self, frame: Point) -> F64 { min(frame.x / @width, frame.y / @height) }

// How far such a frame sees past the map's ends, and past its sides.
pub fn Camera.margin(self, frame: Point) -> Point {
  seen = (frame / @scale(frame) - point(@width, @height)) / 2.0
  if self == :tall { point(seen.y, seen.x) } else { seen }
}

expect Camera.wide.margin(point(800.0, 400.0)) == point(200.0, 0.0)
expect Camera.tall.margin(point(800.0, 600.0)) == point(0.0, 400.0)

pub fn Camera.position_at(self, pixel: Point, frame: Point) -> Point {
  seen = (pixel - frame / 2.0) / @scale(frame) + point(@width, @height) / 2.0
  if self == :tall { point(seen.y, map_height - seen.x) } else { seen }
}

expect Camera.wide.position_at(point(100.0, 50.0), point(800.0, 400.0)) == point(0.0, 100.0)
expect Camera.wide.position_at(point(600.0, 500.0), point(600.0, 600.0)) == point(1200.0, 800.0)
expect Camera.tall.position_at(point(400.0, 50.0), point(400.0, 600.0)) == point(100.0, 0.0)

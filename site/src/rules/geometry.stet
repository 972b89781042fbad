// Points, segments and convex polygons. Lengths are in decimeters, and y points down the screen.
import vectors { Vec2 }

pub type Point = Vec2<F64>

// Floats round, so two shapes that only touch can seem to overlap by this much. It's a tenth of a
// micron.
pub const hair = 1e-6

pub fn point(x: F64, y: F64) -> Point { Vec2 { x, y } }

pub fn distance(from: Point, to: Point) -> F64 { (to - from).length() }

pub data Segment { from: Point, to: Point }

pub fn Segment.length(self) -> F64 { distance(@from, @to) }

// Returns the point that's this fraction of the way along.
pub fn Segment.at(self, fraction: F64) -> Point { @from + (@to - @from) * fraction }

pub fn Segment.nearest_to(self, spot: Point) -> Point {
  span = @to - @from
  if span.length_squared() == 0.0 { return @from }
  @at(((spot - @from).dot(span) / span.length_squared()).clamp(0.0, 1.0))
}

pub fn Segment.distance_to(self, spot: Point) -> F64 { distance(@nearest_to(spot), spot) }

// How far a spot is to the right of the segment's line, which is inward for a polygon's edge.
pub fn Segment.depth_of(self, spot: Point) -> F64 { (@to - @from).cross(spot - @from) / @length() }

// A polygon is a list of its corners, in clockwise order on the screen.
pub fn edges(polygon: [Point]) -> List<Segment> {
  List.filled_by(polygon.size, i => Segment {
    from: polygon[i],
    to: polygon[(i + 1) % polygon.size],
  })
}

// The average of the corners, which is inside any convex polygon.
pub fn middle(polygon: [Point]) -> Point {
  var total = point(0.0, 0.0)
  for corner in polygon { total += corner }
  total / F64(polygon.size)
}

// Works for any polygon, convex or not, by counting the edges that cross a ray from the spot.
pub fn contains(polygon: [Point], spot: Point) -> Bool {
  crossings = edges(polygon).count(edge => {
    (edge.from.y > spot.y) != (edge.to.y > spot.y)
      and edge.at((spot.y - edge.from.y) / (edge.to.y - edge.from.y)).x > spot.x
  })

  crossings % 2 == 1
}

// Two convex polygons are apart just when one has an edge with all of the other on its outside.
// They may touch.
pub fn are_apart(first: [Point], second: [Point]) -> Bool {
  shuts_out(first, second) or shuts_out(second, first)
}

fn shuts_out(polygon: [Point], other: [Point]) -> Bool {
  edges(polygon).any(edge => other.all(corner => edge.depth_of(corner) <= hair))
}

// Returns the part of a segment that's inside a convex polygon, given by its edges.
pub fn Segment.clipped_to(self, sides: [Segment]) -> Segment? {
  var enters = 0.0, leaves = 1.0
  for side in sides {
    (start, end) = (side.depth_of(@from), side.depth_of(@to))
    if start < 0.0 and end < 0.0 { return none }
    if start < 0.0 { enters = max(enters, start / (start - end)) }
    if end < 0.0 { leaves = min(leaves, start / (start - end)) }
  }

  if enters > leaves { return none }
  Segment { from: @at(enters), to: @at(leaves) }
}

// The length of the path that goes through these points.
pub fn length_along(path: [Point]) -> F64 {
  var total = 0.0
  for i in 1..path.size { total += distance(path[i - 1], path[i]) }
  total
}

// Returns the point that's this far along a path, or its end if it's shorter than that.
pub fn point_along(path: [Point], length: F64) -> Point {
  var left = length
  for i in 1..path.size {
    leg = Segment { from: path[i - 1], to: path[i] }
    if left < leg.length() { return leg.at(left / leg.length()) }
    left -= leg.length()
  }

  path[path.size - 1]
}

// Where a piece of the slab lies in the valley. A pose can only turn and shift, so ice can't
// stretch.
import ./geometry { Point, point }

// No pose is set further out than a kilometer, which keeps rounding errors small enough to prove.
const reach = 1e4

// The slab's point `pivot` lies at `anchor` in the valley, and the slab is turned round it by
// `heading` degrees, clockwise.
pub type Pose {
  pub readonly pivot: Point,
  pub readonly anchor: Point,
  pub readonly heading: Int,
  direction: Point,
}
  claim is_in_reach(@pivot) and is_in_reach(@anchor)
  claim is_unit(@direction)

  // The rules turn the ice by `direction`, and the page draws it by `heading`, so they must agree.
  claim identical(@direction.x, F64(@heading).to_radians().cos())
  claim identical(@direction.y, F64(@heading).to_radians().sin())

pub fn is_in_reach(spot: Point) -> Bool { spot.x.abs() <= reach and spot.y.abs() <= reach }

fn is_unit(direction: Point) -> Bool {
  direction.x.abs() <= 2.0
    and direction.y.abs() <= 2.0
    and (direction.length_squared() - 1.0).abs() <= 1e-14
}

pub fn Pose.new(pivot: Point, anchor: Point, heading: Int) -> Pose {
  require is_in_reach(pivot) and is_in_reach(anchor)
  claim result.pivot == pivot and result.heading == heading
  claim result.place(pivot) == anchor

  radians = F64(heading).to_radians()
  direction = point(radians.cos(), radians.sin())

  // The prover knows little about sines and cosines, so this fact about them is checked here.
  if not is_unit(direction) { panic("a sine and a cosine should make a unit vector") }
  Pose { pivot, anchor, heading, direction }
}

// Returns where a point of the slab lies in the valley.
pub fn Pose.place(self, spot: Point) -> Point { @anchor + (spot - @pivot).rotate(@direction) }

// Returns the point of the slab that would lie at this position in the valley.
pub fn Pose.spot_at(self, position: Point) -> Point {
  @pivot + (position - @anchor).rotate(point(@direction.x, -@direction.y))
}

// Returns the pose of a piece that's joined to this one at `hinge`, and swung round it.
pub fn Pose.swung(self, hinge: Point, degrees: Int) -> Pose {
  claim result.pivot == hinge and result.heading == @heading + degrees
  claim result.place(hinge) == @place(hinge)

  Pose(hinge, @place(hinge), @heading + degrees)
}

// Any two points of the slab are as far apart in the valley as they were in the slab. The squares
// of the two distances differ by less than a square millimeter.
pub proof fn never_stretches(pose: Pose, first: Point, second: Point) {
  require is_in_reach(first) and is_in_reach(second)

  spec placed = pose.place(second) - pose.place(first)
  claim (placed.length_squared() - (second - first).length_squared()).abs() <= 1e-4

  turning_keeps_distance(pose.pivot, pose.anchor, pose.direction, first, second)
}

// This takes a pose's parts, which keeps its sine and cosine out of the search.
proof fn turning_keeps_distance(
  pivot: Point,
  anchor: Point,
  direction: Point,
  first: Point,
  second: Point,
) {
  require is_in_reach(pivot) and is_in_reach(anchor) and is_unit(direction)
  require is_in_reach(first) and is_in_reach(second)

  spec placed =
    (anchor + (second - pivot).rotate(direction)) - (anchor + (first - pivot).rotate(direction))
  claim (placed.length_squared() - (second - first).length_squared()).abs() <= 1e-4
}

// The slab's length lies along its heading, and its width a quarter turn clockwise from that, to a
// tenth of a micron. So a pose can't ignore its heading, or turn the ice the wrong way.
pub proof fn lies_on_its_heading(pose: Pose, spot: Point) {
  require is_in_reach(spot)

  spec radians = F64(pose.heading).to_radians()
  claim is_turned(spot - pose.pivot, pose.place(spot) - pose.anchor, radians.cos(), radians.sin())

  turning_follows_direction(pose.pivot, pose.anchor, pose.direction, spot)
}

spec fn is_turned(before: Point, after: Point, cos: F64, sin: F64) -> Bool {
  (after.x - (before.x * cos - before.y * sin)).abs() <= 1e-6
    and (after.y - (before.x * sin + before.y * cos)).abs() <= 1e-6
}

proof fn turning_follows_direction(pivot: Point, anchor: Point, direction: Point, spot: Point) {
  require is_in_reach(pivot) and is_in_reach(anchor) and is_unit(direction) and is_in_reach(spot)

  spec placed = anchor + (spot - pivot).rotate(direction)
  claim is_turned(spot - pivot, placed - anchor, direction.x, direction.y)
}

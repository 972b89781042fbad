import random
import ./drawn { drawn_convex, shared_area }
import ./pose { Pose }

fn square(left: F64, top: F64, size: F64) -> List<Point> {
  [
    point(left, top),
    point(left + size, top),
    point(left + size, top + size),
    point(left, top + size),
  ]
}

fn segment(x1: F64, y1: F64, x2: F64, y2: F64) -> Segment {
  Segment { from: point(x1, y1), to: point(x2, y2) }
}

test "squares are apart just when their spans are, across or down" (x: i8, y: i8, size: u8) {
  (left, top, side) = (F64(x), F64(y), F64(size) + 1.0)
  is_clear = left >= 50.0 or top >= 50.0 or left + side <= 0.0 or top + side <= 0.0
  expect are_apart(square(0.0, 0.0, 50.0), square(left, top, side)) == is_clear
}

test "shapes can be apart along an edge that only one of them has" {
  triangle = [point(15.0, 6.0), point(15.0, 15.0), point(6.0, 15.0)]
  expect are_apart(square(0.0, 0.0, 10.0), triangle)
  expect are_apart(triangle, square(0.0, 0.0, 10.0))
  expect not are_apart(square(0.0, 0.0, 11.0), triangle)
}

test "convex shapes are apart just when they share no area, however they're turned" (
  seed: u32,
  heading: i16,
) {
  var dice = random.new(seed)
  pose = Pose(point(0.0, 0.0), point(900.0, 700.0), heading)
  for _ in 0..10 {
    (first, second) = (drawn_convex(edit dice), drawn_convex(edit dice))
    is_clear = shared_area(first, second) < 1e-9
    expect are_apart(first, second) == is_clear
    expect are_apart(first.map(it => pose.place(it)), second.map(it => pose.place(it))) == is_clear
  }
}

test "a corner may go a tenth of a micron into an edge, however long that edge is" {
  size = each(2.0, 2000.0)
  for (depth, is_clear) in [(0.9e-6, true), (1.1e-6, false)] {
    spike = [point(1.0, depth), point(0.0, -5.0), point(2.0, -5.0)]
    expect are_apart(square(0.0, 0.0, size), spike) == is_clear
  }
}

test "shapes overlap if they cross with no corner inside, or if one holds the other" {
  bar: List<Point> = [point(-5.0, 4.0), point(15.0, 4.0), point(15.0, 6.0), point(-5.0, 6.0)]
  for other in [bar, square(4.0, 4.0, 1.0), square(0.0, 0.0, 10.0)] {
    expect not are_apart(square(0.0, 0.0, 10.0), other)
    expect not are_apart(other, square(0.0, 0.0, 10.0))
  }
}

test "a polygon with a notch doesn't contain the notch" {
  notched = [
    point(0.0, 0.0), point(5.0, 6.0), point(10.0, 0.0), point(10.0, 10.0), point(0.0, 10.0),
  ]
  expect contains(notched, point(1.0, 6.0)) and contains(notched, point(9.0, 3.0))
  expect not contains(notched, point(5.0, 3.0)) and not contains(notched, point(-1.0, 6.0))
}

test "clipping keeps the part of a segment that's inside" {
  sides = edges(square(0.0, 0.0, 8.0))
  expect segment(-4.0, 2.0, 12.0, 2.0).clipped_to(sides) == segment(0.0, 2.0, 8.0, 2.0)
  expect segment(1.0, 1.0, 2.0, 3.0).clipped_to(sides) == segment(1.0, 1.0, 2.0, 3.0)
  expect segment(-4.0, 2.0, 2.0, -4.0).clipped_to(sides) is none
  expect segment(9.0, 0.0, 9.0, 8.0).clipped_to(sides) is none
}

expect segment(0.0, 0.0, 10.0, 0.0).distance_to(point(5.0, 3.0)) == 3.0
expect segment(0.0, 0.0, 10.0, 0.0).distance_to(point(13.0, 4.0)) == 5.0
expect segment(1.0, 1.0, 1.0, 1.0).distance_to(point(4.0, 5.0)) == 5.0

test "a path is followed round its corners, and no further than its end" {
  path = [point(0.0, 0.0), point(4.0, 0.0), point(4.0, 0.0), point(4.0, 8.0)]
  expect length_along(path) == 12.0
  expect point_along(path, 6.0) == point(4.0, 2.0) and point_along(path, 99.0) == point(4.0, 8.0)
}

import random { Rng }
import ./drawn { drawn_glacier }
import ./geometry { middle, point }
import ./glacier { test_slab }

fn stroke_cut(cuts: [Cut], x1: F64, y1: F64, x2: F64, y2: F64) -> Cut? {
  cut_along(Glacier(test_slab(), cuts), Segment { from: point(x1, y1), to: point(x2, y2) })?.cut
}

test "a stroke cuts from the side that it comes from, along its own line" {
  expect stroke_cut([], 300.0, -20.0, 300.0, 10.0) == Cut { side: :left, position: 300 }
  expect stroke_cut([], 290.0, 100.0, 310.0, 60.0)
    == Cut { side: :right, position: 340, slant: -40 }
}

test "a wobble is made square, and a slant that's too steep is limited" {
  expect stroke_cut([], 300.0, 0.0, 305.0, 80.0) == Cut { side: :left, position: 300 }
  expect stroke_cut([], 300.0, 0.0, 180.0, 80.0) == Cut { side: :left, position: 210, slant: 90 }
}

test "a click, a miss and a stroke along the ice make no cut" {
  expect stroke_cut([], 300.0, -2.0, 300.0, 2.0) is none
  expect stroke_cut([], 300.0, -60.0, 300.0, -1.0) is none
  expect stroke_cut([], 300.0, 40.0, 500.0, 40.0) is none
}

// Below this cut the ice runs down the screen, from y = 80, with its left side at x = 280.
const right_angle = Cut { side: :left, position: 200, opening: 90 }

expect stroke_cut([right_angle], 300.0, 280.0, 250.0, 280.0) == Cut { side: :left, position: 400 }

test "a flat stroke out of a crevasse doesn't cut the ice behind it" {
  glacier = Glacier(test_slab(), [Cut { ..right_angle, position: 400 }])
  stroke = Segment { from: point(425.0, 70.0), to: point(410.0, 100.0) }
  plan = cut_along(glacier, stroke) else panic("the stroke meets the ice")
  expect glacier.refusal_of(plan.cut) == :crowded
}

test "a flat stroke that starts on the ice cuts where it starts" {
  expect stroke_cut([], 300.0, 64.0, 320.0, 74.0) == Cut { side: :left, position: 318, slant: -90 }
}

// The strokes start near a corner, so they come in by every kind of edge, or start on the ice.
test "a cut is made just where its preview was, and on the stroke that drew it" (seed: u32) {
  var dice = random.new(seed), made = 0
  glacier = drawn_glacier(edit dice, test_slab(), List.filled_by(2, _ => 200 + dice.below(600)), 90)
  corners = glacier.sections.flat_map(section => section.corners)
  while made < 10 {
    from = corners[dice.below(corners.size)] + (point(dice.float(), dice.float()) - 0.5) * 300.0
    stroke = Segment { from, to: from + (point(dice.float(), dice.float()) - 0.5) * 200.0 }
    plan = cut_along(glacier, stroke) else continue
    var cut_ice = copy glacier
    index = cut_ice.add(plan.cut) catch _ { continue }
    pose = cut_ice.pose_above(index)
    expect distance(pose.place(plan.cut.mouth()), plan.line.from) < 1e-9
    expect distance(pose.place(plan.cut.tip()), plan.line.to) < 1e-9

    // A cut's position is rounded to the decimeter.
    spots = List.filled_by(1001, step => stroke.at(F64(step) / 1000.0))
    expect spots.any(spot => plan.line.distance_to(spot) < 1.0)
    made += 1
  }
}

// Drags through each point in turn, with the first cut selected.
fn dragged(cuts: [Cut], path: [(F64, F64)]) -> (List<Cut>, Refusal?) {
  var glacier = Glacier(test_slab(), cuts), refusal: Refusal? = none
  var drag = Drag.begin(glacier, 0, point(path[0].0, path[0].1), 10.0)
  for (x, y) in path[1..] { refusal = drag.follow(edit glacier, point(x, y)) }
  (glacier.cuts, refusal)
}

const shut = Cut { side: :left, position: 200 }

test "a section swings through the angle that the pointer does" {
  expect dragged([shut], [(240.0, 40.0), (300.0, 80.0)]) == ([Cut { ..shut, opening: 45 }], none)
  mirrored = Cut { ..shut, side: :right }
  expect dragged([mirrored], [(240.0, 40.0), (300.0, 0.0)]).0 == [Cut { ..mirrored, opening: 45 }]
}

test "a crevasse won't close past shut, or flip when the pointer circles its hinge" {
  expect dragged([shut], [(240.0, 40.0), (200.0, 0.0)]) == ([shut], :shut)
  circling = [(240.0, 40.0), (300.0, 180.0), (100.0, 180.0), (100.0, 0.0)]
  expect dragged([shut], circling) == ([right_angle], :out_of_range)
}

test "the ice below a fork opens both its hinges, and the wedge opens only the first" {
  forked = shut.toggled_fork()
  ([both], _) = dragged([forked], [(250.0, 30.0), (300.0, 80.0)]) else panic("one cut")
  expect (both.opening, both.get(:second_opening)) == (23, 22)
  ([first], _) = dragged([forked], [(200.0, 50.0), (300.0, 80.0)]) else panic("one cut")
  expect (first.opening, first.get(:second_opening)) == (45, 0)
}

// Returns a drawn glacier, and a spot on one of its loose sections, which may be close by a corner.
fn drawn_grip(edit dice: Rng) -> (Glacier, Point) {
  loop {
    glacier = drawn_glacier(edit dice, test_slab(), List.filled_by(3, _ => dice.below(1000)), 90)
    corners = glacier.sections[dice.below(glacier.sections.size)].corners
    at = corners[dice.below(corners.size)].mix(middle(corners), dice.float() * dice.float())
    if Drag.begin(glacier, none, at, 11.0) is :swinging(_) { return (glacier, at) }
  }
}

test "a swing gives what one straight swing from its start would, whatever the path" (seed: u32) {
  var dice = random.new(seed)
  (start, at) = drawn_grip(edit dice)
  var glacier = copy start, drag = Drag.begin(start, none, at, 11.0)
  :swinging(Swing { cut, is_wedge, pivot, .. }) = copy drag else panic("it's a swing")
  for _ in 0..8 {
    degrees = dice.below(161) - 80
    angle = (at - pivot).y.atan2((at - pivot).x) + F64(degrees).to_radians()
    to = pivot + point(angle.cos(), angle.sin()) * F64(20 + dice.below(300))
    var straight = copy start
    further = degrees * start.cuts[cut].side.turn
    refusal = if is_wedge {
      straight.adjust(cut, :opening, start.cuts[cut].opening + further)
    } else {
      straight.swing(cut, start.cuts[cut].total_opening() + further)
    }

    expect drag.follow(edit glacier, to) == refusal and glacier.cuts == straight.cuts
  }
}

// The path may go right round the hinge, or over it.
test "a swing that ends where it began changes nothing, wherever it has been" (seed: u32) {
  var dice = random.new(seed)
  for _ in 0..10 {
    (start, at) = drawn_grip(edit dice)
    var glacier = copy start, drag = Drag.begin(start, none, at, 11.0)
    for _ in 0..dice.below(6) {
      _ = drag.follow(edit glacier, at + (point(dice.float(), dice.float()) - 0.5) * 400.0)
    }

    _ = drag.follow(edit glacier, at)
    expect glacier.cuts == start.cuts
  }
}

test "a swing out and back changes nothing, even round the hinge or from just beside it" {
  ajar = Cut { ..shut, opening: 10 }
  round_trip = [(300.0, 80.0), (200.0, 180.0), (100.0, 80.0), (200.0, -20.0), (300.0, 80.0)]
  expect dragged([ajar], round_trip) == ([ajar], none)
  expect dragged([ajar], [(211.0, 75.0), (300.0, 120.0), (211.0, 75.0)]) == ([ajar], none)
}

test "a hinge slides its cut, and the handle at the mouth slants it" {
  expect dragged([shut], [(203.0, 82.0), (253.0, 10.0)]).0 == [Cut { ..shut, position: 250 }]
  expect dragged([shut], [(200.0, -16.0), (236.0, -16.0)]).0 == [Cut { ..shut, slant: 30 }]
}

test "a cut slides up to the next one, and no further" {
  next = Cut { side: :right, position: 400 }
  expect dragged([shut, next], [(200.0, 80.0), (700.0, 80.0)])
    == ([Cut { ..shut, position: 380 }, next], :crowded)
}

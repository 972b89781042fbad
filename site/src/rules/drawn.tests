// Shapes and glaciers that are drawn by dice, and a plain way to measure where shapes overlap.
// That measure uses none of the geometry that it's there to check.
import random { Rng }
import ./cut { Cut, Fork, Knob, Side }
import ./footing { Pool }
import ./geometry { Point, point }
import ./glacier { Allowance, Glacier, Slab }
import ./level { Level }
import ./levels { level_at, levels }

// Twice the area of a triangle, which is positive if its corners go clockwise on the screen.
pub fn turning(a: Point, b: Point, c: Point) -> F64 {
  (b.x - a.x) * (c.y - a.y) - (b.y - a.y) * (c.x - a.x)
}

pub fn area_of(polygon: [Point]) -> F64 {
  var total = 0.0
  for i in 2..polygon.size {
    total += turning(polygon[0], polygon[i - 1], polygon[i]) / 2.0
  }

  total
}

// Trims a polygon of any shape along each edge of a convex one, and measures what's left.
pub fn shared_area(polygon: [Point], convex: [Point]) -> F64 {
  var left: List<Point> = polygon
  for i, from in convex { left = trimmed(left, from, convex[(i + 1) % convex.size]) }
  area_of(left)
}

fn trimmed(polygon: [Point], from: Point, to: Point) -> List<Point> {
  var kept = List<Point>()
  for i, corner in polygon {
    next = polygon[(i + 1) % polygon.size]
    (here, there) = (turning(from, to, corner), turning(from, to, next))
    if here >= 0.0 { kept.push(corner) }
    if (here >= 0.0) != (there >= 0.0) { kept.push(corner.mix(next, here / (here - there))) }
  }

  kept
}

test "the shared area of a notched square and a strip across its notch" {
  notched = [point(0.0, 0.0), point(4.0, 4.0), point(8.0, 0.0), point(8.0, 8.0), point(0.0, 8.0)]
  strip = [point(-1.0, 0.0), point(9.0, 0.0), point(9.0, 2.0), point(-1.0, 2.0)]
  expect area_of(notched) == 48.0 and shared_area(notched, strip).is_near(4.0, 1e-12)
}

const dodecagon = [
  (1, -3), (2, -2), (3, 0), (3, 1), (2, 2), (0, 3), (-1, 3), (-2, 2), (-3, 0), (-3, -1), (-2, -2),
  (0, -3),
]

// Some of a dodecagon's corners, sheared and shifted. They stay on a small grid of whole numbers,
// so that two shapes often just touch.
pub fn drawn_convex(edit dice: Rng) -> List<Point> {
  (shear, stretch) = (dice.below(3) - 1, 1 + dice.below(2))
  (right, down) = (dice.below(10), dice.below(10))
  var chosen = dice.sample(List.filled_by(dodecagon.size, i => i), 3 + dice.below(6))
  chosen.sort()
  chosen.map(i => {
    (x, y) = dodecagon[i]
    point(F64(stretch * x + shear * y + right), F64(y + down))
  })
}

// Half of the cuts are square, and a third are forked. A fork often has one hinge shut.
pub fn drawn_cut(edit dice: Rng, position: Int, widest: Int) -> Cut {
  side = if dice.chance(0.5) { Side.left } else { Side.right }
  slant = if dice.chance(0.5) { 0 } else { dice.below(181) - 90 }
  cut = Cut { side, position, slant, opening: dice.below(widest + 1) }
  if dice.chance(0.67) { return cut }
  fork = Fork { spread: 15 + dice.below(56), opening: dice.below(widest + 1) }
  match dice.below(4) {
    0 => Cut { ..cut, opening: 0, fork }
    1 => Cut { ..cut, fork: Fork { ..fork, opening: 0 } }
    else => Cut { ..cut, fork }
  }
}

// Tries a cut at each of these positions, with no limit on their number.
pub fn drawn_glacier(edit dice: Rng, slab: Slab, positions: [Int], widest: Int) -> Glacier {
  var glacier = Glacier.uncut(Slab { ..slab, allowance: Allowance { cuts: 99, forks: 99 } })
  for position in positions {
    _ = glacier.add(drawn_cut(edit dice, position, widest)) catch _ { continue }
  }

  glacier
}

// This is one of the valleys made by hand as often as it's an uncharted one.
pub fn drawn_level(edit dice: Rng) -> Level {
  level_at(1 + dice.below(if dice.chance(0.5) { levels.size } else { 9999 }))
}

// Moves a few of the solution's knobs a little, so that the ice only just fits or only just
// doesn't.
pub fn near_solution(edit dice: Rng, level: Level) -> Glacier {
  var glacier = Glacier(level.slab, level.hinted_cuts)
  for _ in 0..3 {
    (index, knob) = (dice.below(glacier.cuts.size), Knob.all[dice.below(Knob.all.size)])
    _ = glacier.adjust(index, knob, glacier.cuts[index].get(knob) + dice.below(17) - 8)
  }

  glacier
}

// A real valley's lakes, and a glacier whose cuts mostly go through them or beside them.
pub fn among_lakes(edit dice: Rng) -> (Glacier, List<Pool>) {
  if dice.chance(0.3) { return through_one_lake(edit dice) }
  var level = drawn_level(edit dice)
  while level.pools.is_empty() { level = drawn_level(edit dice) }
  positions = List.filled_by(1 + dice.below(8), _ => {
    pool = level.pools[dice.below(level.pools.size)]
    pool.center.x.to_int_clamped(80, 1900) + dice.below(121) - 60
  })

  widest = [15, 30, 60][dice.below(3)]
  (drawn_glacier(edit dice, level.slab, positions, widest), level.pools)
}

// The lake can wall off the ice between two of these cuts, so that the side on which she crosses
// one of them decides where she has to cross the next.
fn through_one_lake(edit dice: Rng) -> (Glacier, List<Pool>) {
  level = levels[if dice.chance(0.5) { 5 } else { 9 }]
  pool = level.pools[dice.below(level.pools.size)]
  first = pool.center.x.to_int_clamped(80, 1900) - dice.below(40)
  var glacier = drawn_glacier(edit dice, level.slab, [130], 60)
  for i in 0..2 + dice.below(2) {
    cut = drawn_cut(edit dice, first + 22 * i, 50)
    _ = glacier.add(Cut { ..cut, slant: dice.below(5) - 2, fork: none }) catch _ { continue }
  }

  (glacier, level.pools)
}

import random
import ./cut { Opening, Slant, slab_width }
import ./drawn { drawn_cut, drawn_glacier, shared_area }
import ./geometry { edges, point }

pub fn test_slab(cuts: Size = 6, forks: Size = 2) -> Slab {
  head = Pose(point(0.0, 0.0), point(0.0, 0.0), 0)
  Slab { head, length: 1000, allowance: Allowance { cuts, forks } }
}

fn square_cut(position: cut.Position, opening: Opening = 0) -> Cut {
  Cut { side: :left, position, opening }
}

test "cuts are kept in order, and one too many is refused" {
  var glacier = Glacier.uncut(test_slab(cuts: 2))
  expect glacier.add(square_cut(500)) == 0
  expect glacier.add(square_cut(200)) == 0
  expect glacier.add(square_cut(800)) fails Refusal.out_of_cuts
  glacier.remove(0)
  expect glacier.add(square_cut(800)) == 1
  expect glacier.cuts.map(it => it.position) == [500, 800]
}

test "forks have an allowance of their own" {
  var glacier = Glacier(test_slab(forks: 1), [square_cut(200).toggled_fork(), square_cut(500)])
  expect glacier.forks_left() == 0 and glacier.cuts_left() == 4
  expect glacier.section_above(1) == 2
  expect glacier.replace(1, square_cut(500).toggled_fork()) fails Refusal.out_of_forks
}

test "a cut can't cross another, or go through the camp or the flag" {
  var glacier = Glacier(test_slab(), [square_cut(500)])
  expect glacier.add(Cut { side: :left, position: 470, slant: 70 }) fails Refusal.crowded
  expect glacier.add(square_cut(69)) fails Refusal.near_end
  expect glacier.add(square_cut(931)) fails Refusal.near_end
  expect glacier.adjust(0, :position, 2000) == :near_end and glacier.cuts[0].position == 930
}

test "a swing stops where the ice meets itself" {
  hook = [square_cut(500, opening: 90), square_cut(600, opening: 90), square_cut(700)]
  var glacier = Glacier(test_slab(), hook)

  // The last section is 276 long beside its hinge, which is 100 from the first section's side, and
  // the sine of 21.2 degrees is 100 / 276.
  expect glacier.adjust(2, :opening, 90) == :overlap
  expect glacier.cuts[2].opening == 21
  expect glacier.adjust(2, :opening, -5) == :shut and glacier.cuts[2].opening == 0
}

test "a cut isn't healed if the ice would swing shut onto itself" {
  away = Cut { side: :right, position: 740, opening: 90 }
  hook = [square_cut(500, opening: 90), square_cut(600, opening: 90), square_cut(700, opening: 30)]
  var glacier = Glacier(test_slab(), hook + [away])
  expect glacier.remove(3) fails Refusal.overlap
}

type Place = Int where 0 <= it <= 1000
type Index = Int where 0 <= it <= 5

pub type Move =
  | add(side: Side, position: Place, slant: Slant, opening: Opening)
  | fork(Index)
  | remove(Index)
  | adjust(Index, Knob, Place)

// Makes each move that the rules allow.
pub fn played(slab: Slab, moves: [Move]) -> Glacier {
  var glacier = Glacier.uncut(slab)
  for move in moves {
    _ = play(edit glacier, move) catch _ { continue }
  }

  glacier
}

fn play(edit glacier: Glacier, move: Move) {
  count = glacier.cuts.size
  match move {
    :add(side, position, slant, opening) => _ = glacier.add(Cut { side, position, slant, opening })
    _ if count == 0 => return
    :fork(n) => glacier.replace(n % count, glacier.cuts[n % count].toggled_fork())
    :remove(n) => glacier.remove(n % count)
    :adjust(n, knob, value) => _ = glacier.adjust(n % count, knob, value)
  }
}

fn area(polygon: [Point]) -> F64 { edges(polygon).sum(edge => edge.from.cross(edge.to)) / 2.0 }

test "the sections are convex, and add up to the whole slab" (moves: List<Move>) {
  expect_whole_slab(played(test_slab(), moves))
}

test "the sections between tightly packed cuts are convex, and add up to the whole slab" (
  seed: u32,
) {
  var dice = random.new(seed)
  positions = List.filled_by(40, _ => 70 + dice.below(861))
  expect_whole_slab(drawn_glacier(edit dice, test_slab(), positions, 30))
}

fn expect_whole_slab(glacier: Glacier) {
  // Rounding off the snout takes a triangle of 96 and a trapezoid of 168 from each corner.
  whole = 1000.0 * slab_width - 2.0 * (96.0 + 168.0)
  expect glacier.sections.sum(section => area(section.corners)).is_near(whole, 1e-6)
  for section in glacier.sections {
    for edge in edges(section.corners) {
      expect edge.length() > 1.0 and section.corners.all(corner => edge.depth_of(corner) > -1e-9)
    }
  }
}

// This looks for overlap without `are_apart`, by trying points just inside each section's edges.
test "no point is in two sections" (moves: List<Move>) {
  glacier = played(test_slab(), moves)
  for section in glacier.sections {
    center = geometry.middle(section.corners)
    for edge in edges(section.corners) {
      for step in 0..8 {
        inside = edge.at(F64(step) / 8.0).mix(center, 0.001)
        expect glacier.sections.count(other => contains(other.corners, inside)) == 1
      }
    }
  }
}

// The cuts are mostly from one side, so that the ice curls round onto itself.
test "cuts are refused for overlap just when two of their sections would share some area" (
  seed: u32,
) {
  var dice = random.new(seed), cuts = List<Cut>()
  slab = test_slab(cuts: 99, forks: 99)
  for position in 200..800 by 10 {
    side = if dice.chance(0.9) { Side.left } else { Side.right }
    longer = cuts + [Cut { ..drawn_cut(edit dice, position, 90), side }]
    refusal = refusal_for(slab, longer)
    if refusal == :crowded { continue }
    expect (refusal == :overlap) == (most_shared(lay_out(slab.head, slab.length, longer)) > 1e-9)
    if refusal is none { cuts = longer }
  }
}

fn refusal_for(slab: Slab, cuts: [Cut]) -> Refusal? {
  _ = Glacier(slab, cuts) catch refusal { return refusal }
  none
}

fn most_shared(sections: [Section]) -> F64 {
  var most = 0.0
  for later, section in sections {
    for other in sections[..later] {
      most = max(most, shared_area(other.corners, section.corners))
    }
  }

  most
}

import random
import ./crevasse { crevasses }
import ./cut { Cut, Fork, Opening }
import ./drawn { among_lakes }
import ./footing { Pool, are_facing, is_firm }
import ./geometry { contains, point }
import ./glacier { Glacier, Move, played, test_slab }
import ./levels { level_at }
import ./survey { Survey }

fn hike_over(cuts: [Cut], pools: [Pool] = []) -> Hike {
  plan_hike(Ground(Glacier(test_slab(), cuts), pools))
}

fn widths(hike: Hike) -> List<F64> { hike.steps().map(step => step.leap.length().round_to(2)) }

fn opened(opening: Opening) -> Cut { Cut { side: :left, position: 300, opening } }

test "on whole ice the hiker walks straight to the flag" {
  hike = hike_over([])
  expect hike.is_open and hike.trail() == [point(36.0, 40.0), point(964.0, 40.0)]
}

// At a distance r from its hinge, a gap that's open by an angle a is 2 r sin(a / 2) wide.
test "a square cut can be crossed at 41 degrees, and not at 42" {
  expect hike_over([opened(41)]).is_open and widths(hike_over([opened(41)])) == [9.81]
  expect not hike_over([opened(42)]).is_open and widths(hike_over([opened(42)])) == [10.03]
}

test "a slanted cut gapes wider than a square one, at the same angle" {
  expect widths(hike_over([opened(30)])) == [7.25]
  expect widths(hike_over([Cut { ..opened(30), slant: 60 }])) == [9.06]
}

test "a fork's wedge makes one wide gap into two narrow ones" {
  expect not hike_over([opened(70)]).is_open
  hike = hike_over([opened(70).toggled_fork()])
  expect hike.is_open and widths(hike) == [9.72, 9.72]
}

test "when both of a fork's branches are too wide, they're blamed, and not its far wider stem" {
  hike = hike_over([opened(90).toggled_fork()])
  expect hike.blockers().map(step => step.crevasse) == [1, 2] and widths(hike) == [12.37, 12.37]
}

test "a pool by the hinge sends the hiker to where the gap is wider" {
  pools = [Pool { center: point(300.0, 66.0), radius: 15.5 }]
  expect widths(hike_over([opened(19)], pools: pools)) == [9.9]
  expect not hike_over([opened(20)], pools: pools).is_open
}

// In Meltwater, this cut meets the lake 40.89 from its hinge, where 14 degrees makes it 9.97 wide.
test "she crosses 5 cm from the water, even if the gap is narrow enough at the water's edge" {
  pools = level_at(6).pools
  (at_13, at_14) = (Cut { ..opened(13), position: 590 }, Cut { ..opened(14), position: 590 })
  expect hike_over([at_13], pools: pools).is_open
    and widths(hike_over([at_13], pools: pools)) == [9.37]
  expect not hike_over([at_14], pools: pools).is_open
  expect widths(hike_over([at_14], pools: pools)) == [10.09]
}

// In The Long Way Down, a lake covers this fork's open branch. Its stem is 55 before the hinge and
// ends 52 across from it, so it's 55 (1 - cos a) + 52 sin a wide, straight across from that end.
test "a fork's stem is crossed where it's narrowest, though its lips have slid past each other" {
  pools = level_at(10).pools
  cut = Cut { side: :left, position: 511, fork: Fork { spread: 55, opening: 10 } }
  expect hike_over([cut], pools: pools).is_open and widths(hike_over([cut], pools: pools)) == [9.87]
  wider = Cut { ..cut, fork: Fork { spread: 55, opening: 11 } }
  expect not hike_over([wider], pools: pools).is_open
}

test "every gap that's too wide is found, and the trail ends at the first" {
  hike = hike_over([
    Cut { side: :left, position: 200, opening: 10 },
    Cut { side: :right, position: 400, opening: 60 },
    Cut { side: :left, position: 600, opening: 20 },
    Cut { side: :left, position: 800, opening: 45 },
  ])

  expect hike.blockers().map(step => step.crevasse) == [1, 3]
  brink = hike.stops[hike.trail().size - 1]
  expect brink.section == 1 and distance(brink.spot, point(400.0, 14.0)) < 1e-9
}

const scattered_pools = List.filled_by(6, i => Pool {
  center: point(140.0 * F64(i + 1), [20.0, 40.0, 62.0][i % 3]),
  radius: 17.0,
})

test "a hike is blocked just when one of its steps is too wide" (moves: List<Move>) {
  hike = plan_hike(Ground(played(test_slab(), moves), scattered_pools))
  expect hike.stops.last()?.spot == point(964.0, 40.0)
  expect hike.is_open == not hike.steps().any(step => step.is_too_wide())
}

test "the hiker never gets her feet wet, or walks on the rubble" (moves: List<Move>) {
  stops = plan_hike(Ground(played(test_slab(), moves), scattered_pools)).stops
  for i in 1..stops.size {
    leg = Segment { from: stops[i - 1].spot, to: stops[i].spot }
    for step in 0..=50 {
      spot = leg.at(F64(step) / 50.0)
      expect is_firm(spot.mix(point(spot.x, 40.0), 1e-9), scattered_pools)
    }
  }
}

test "among real lakes, her walks stay dry, and her steps keep 5 cm from the water" (seed: u32) {
  var dice = random.new(seed)
  (ice, pools) = among_lakes(edit dice)
  stops = plan_hike(Ground(ice, pools)).stops
  for i in 1..stops.size {
    leg = Segment { from: stops[i - 1].spot, to: stops[i].spot }
    margin = if stops[i - 1].section == stops[i].section { 0.0 } else { 0.5 }
    for step in 0..=50 {
      spot = leg.at(F64(step) / 50.0)
      expect 14.0 - 1e-9 < spot.y < 66.0 + 1e-9
      expect pools.all(pool => distance(pool.center, spot) > pool.radius + margin - 1e-9)
    }
  }
}

test "she'd get through if she could cross just the lit gaps, and not if any one were left out" (
  seed: u32,
) {
  set_time_limit(120s)
  var dice = random.new(seed)
  for _ in 0..5 {
    (ice, pools) = among_lakes(edit dice)
    (hike, survey, all) = (plan_hike(Ground(ice, pools)), Survey(ice, pools), crevasses(ice))
    lit = hike.blocking.map(index => (all[index].upper, all[index].lower))
    expect hike.is_open == survey.is_passable(10.0) and hike.is_open == lit.is_empty()
    expect survey.is_passable(10.0, bridged: lit)
    for gap in lit {
      expect not survey.is_passable(10.0, bridged: lit.filter(it => it != gap))
    }

    // The page measures the lit gaps by the route's steps, and counts each gap once.
    expect Set.of(hike.blockers().map(step => step.crevasse)) == Set.of(hike.blocking)
    expect Set.of(lit).size == lit.size
  }
}

// Meltwater's last lake walls off the ice between these cuts. Her narrowest way is along the left,
// where both are too wide. But on the right, she can step across the first. The second is then
// crossed beyond the lake, 53.6 from its hinge.
test "a gap isn't lit if she could cross it elsewhere, once the others were bridged" {
  cuts = [
    Cut { side: :left, position: 840, opening: 20 },
    Cut { side: :right, position: 860, opening: 45 },
  ]

  hike = hike_over(cuts, pools: level_at(6).pools)
  expect hike.blocking == [1] and widths(hike) == [4.86, 41.03]
}

// Meltwater's last lake begins at 835. She crosses these cuts on opposite sides of the slab, so she
// has to get between the first one's lip and the water.
test "she gets past a lake that a lip just touches, and not one that it runs through" {
  (position, is_open) = each((834, true), (835, true), (836, false))
  cuts = [Cut { ..opened(35), position }, Cut { side: :right, position: 860, opening: 35 }]
  expect hike_over(cuts, pools: level_at(6).pools).is_open == is_open
}

test "if a lake bars the whole slab, she stays in camp and no gap is blamed" {
  hike = hike_over([opened(60)], pools: [Pool { center: point(600.0, 40.0), radius: 30.0 }])
  expect not hike.is_open and hike.blocking.is_empty() and hike.trail() == [point(36.0, 40.0)]
}

test "two wide gaps close together are both blamed, since a step crosses only one" {
  hike = hike_over([opened(45), Cut { side: :left, position: 320, opening: 45 }])
  expect hike.blockers().map(step => step.crevasse) == [0, 1]
}

test "a step never runs along a crevasse, to get past a pool" {
  puddle = [Pool { center: point(300.0, 40.0), radius: 3.0 }]
  ground = Ground(Glacier(test_slab(), [opened(0)]), puddle)
  for from in ground.footholds {
    for to in ground.footholds {
      if are_facing(from, to) { expect (from.spot.y < 40.0) == (to.spot.y < 40.0) }
    }
  }
}

// This knows nothing of footholds. It floods a grid on the slab, and passes from a cell to the next
// if the two are close enough together in the valley.
fn can_flood(ice: Glacier, longest_step: F64) -> Bool {
  var queue: List<(Int, Int)> = [(18, 20)], seen = Set.of(queue)
  while queue.pop() is some((column, row)) {
    if column == 482 { return true }
    here = cell_position(ice, column, row) else continue
    for next in [(column - 1, row), (column, row - 1), (column, row + 1), (column + 1, row)] {
      if seen.has(next) { continue }
      there = cell_position(ice, next.0, next.1) else continue
      if distance(here, there) > longest_step { continue }
      seen.add(next)
      queue.push(next)
    }
  }

  false
}

fn cell_position(ice: Glacier, column: Int, row: Int) -> Point? {
  spot = point(2.0 * F64(column) + 0.013, 2.0 * F64(row))
  if not is_firm(spot, scattered_pools) { return none }
  (try ice.sections.first_where(section => contains(section.outline, spot))).pose.place(spot)
}

// Cells are 2 apart, so the flood's answer is only certain when it has that much to spare, and a
// little more for a cell that falls short of the last firm ice.
test "the hiker gets through when a flood of the whole slab does" (moves: List<Move>) {
  set_time_limit(120s)
  ice = played(test_slab(), moves)
  is_open = plan_hike(Ground(ice, scattered_pools)).is_open
  expect is_open == Survey(ice, scattered_pools).is_passable(10.0)
  if is_open {
    expect can_flood(ice, stride + 4.0) or has_ledge(ice)
  } else {
    expect not can_flood(ice, stride - 2.0)
  }
}

// She can walk along a ledge between a lip and a pool that's too thin for the flood's cells.
fn has_ledge(ice: Glacier) -> Bool {
  crevasses(ice).any(crevasse => {
    scattered_pools.any(pool => 0.0 <= crevasse.line.distance_to(pool.center) - pool.radius < 2.83)
  })
}

// The lip passes 1.78 from the last pool, and she crosses 15.89 from the hinge.
test "she crosses by the hinge, and gets past a pool on a thin ledge" {
  cut = Cut { side: :left, position: 809, slant: 43, opening: 20 }
  hike = hike_over([cut], pools: scattered_pools)
  expect hike.is_open and widths(hike) == [5.52]
  expect not can_flood(Glacier(test_slab(), [cut]), stride + 4.0)
}

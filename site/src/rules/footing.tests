import random
import ./cut { Cut }
import ./drawn { among_lakes }
import ./glacier { Move, played, test_slab }

const across = Segment { from: point(100.0, 0.0), to: point(100.0, 80.0) }

fn spans(pools: [Pool]) -> List<(F64, F64)> {
  firm_stretches(across, pools).map(firm => (firm.from.y.round_to(6), firm.to.y.round_to(6)))
}

fn pool_at(y: F64, radius: F64) -> Pool { Pool { center: point(100.0, y), radius } }

expect spans([]) == [(14.0, 66.0)]
expect spans([pool_at(40.0, 9.5)]) == [(14.0, 30.0), (50.0, 66.0)]
expect spans([pool_at(60.0, 9.5), pool_at(45.0, 9.5), pool_at(45.0, 2.0)]) == [(14.0, 35.0)]
expect spans([pool_at(40.0, 30.0)]) == []
expect spans([pool_at(74.0, 2.5), pool_at(4.0, 2.5)]) == [(14.0, 66.0)]

test "a fork has a stem and two branches, and later cuts count its wedge" {
  cuts = [Cut { side: :left, position: 200 }.toggled_fork(), Cut { side: :right, position: 500 }]
  found = crevasses(Glacier(test_slab(), cuts))
  expect found.map(it => (it.upper, it.lower)) == [(0, 2), (0, 1), (1, 2), (2, 3)]
  expect found.map(it => it.line.to.x) == [200.0, 170.0, 230.0, 500.0]
}

test "every foothold is on firm ice, in the section that it names" (moves: List<Move>) {
  ice = played(test_slab(), moves)
  pools =
    List.filled_by(9, i => Pool { center: point(100.0 * F64(i + 1), 8.0 * F64(i)), radius: 20.0 })
  expect_firm_footholds(ice, pools)
}

test "every foothold among a real valley's lakes is on firm ice, in its own section" (seed: u32) {
  var dice = random.new(seed)
  (ice, pools) = among_lakes(edit dice)
  expect_firm_footholds(ice, pools)
}

fn expect_firm_footholds(ice: Glacier, pools: [Pool]) {
  for hold in Ground(ice, pools).footholds {
    expect is_firm(hold.spot.mix(point(hold.spot.x, 40.0), 1e-9), pools)
    sides = geometry.edges(ice.sections[hold.section].corners)
    expect sides.all(side => side.depth_of(hold.position) > -1e-9)
  }
}

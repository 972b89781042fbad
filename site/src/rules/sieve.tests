import random
import ./cut { Cut }
import ./drawn { among_lakes, drawn_glacier, drawn_level, near_solution }
import ./hike { plan_hike }
import ./level { judge }
import ./levels { level_at }

// If it let much through, the guide would be slow.
test "in a real valley, the sieve rules out just the ice that doesn't solve it" (seed: u32) {
  var dice = random.new(seed)
  level = drawn_level(edit dice)
  valley = level.valley()
  for _ in 0..5 {
    ice = near_solution(edit dice, level)
    expect is_ruled_out(ice, valley.rock_edges(), level.pools)
      != judge(ice, valley, level.pools).is_solved()
  }
}

test "with no rock, the sieve rules out just the ice that blocks the hiker" (seed: u32) {
  var dice = random.new(seed)
  for _ in 0..5 {
    (ice, pools) = among_lakes(edit dice)
    expect is_ruled_out(ice, [], pools) != plan_hike(Ground(ice, pools)).is_open
  }
}

// A lake can hide a cut's narrow end from her, so that it blocks her without being a chasm.
test "a chasm blocks her however it's opened, and without lakes nothing else does" (seed: u32) {
  var dice = random.new(seed)
  level = drawn_level(edit dice)
  var ice = drawn_glacier(edit dice, level.slab, [200 + dice.below(500)], 40)
  for _ in 0..20 {
    expect has_chasm(ice, []) != plan_hike(Ground(ice, [])).is_open
    expect not (has_chasm(ice, level.pools) and plan_hike(Ground(ice, level.pools)).is_open)
    _ = ice.swing(0, ice.cuts[0].total_opening() + 2)
  }
}

// The gap is 0.997 m at the water, and 1.01 m where she'd have to step.
test "a gap that's only just too wide is a chasm, and a degree less isn't" {
  level = level_at(6)
  opening = each(13, 14)
  ice = Glacier(level.slab, [Cut { side: :left, position: 590, opening }])
  expect has_chasm(ice, level.pools) == (opening == 14)
}

test "a narrow end that's behind a lake is no way across" {
  level = level_at(10)
  ice = Glacier(level.slab, [Cut { side: :left, position: 487, slant: -2, opening: 29 }])
  expect not has_chasm(ice, level.pools) and is_ruled_out(ice, [], level.pools)
}

test "an uncharted valley needs its cuts, and is solved by them" (number: u16) {
  level = uncharted(number)
  valley = level.valley()
  expect judge(Glacier(level.slab, level.hinted_cuts), valley, level.pools).is_solved()
  expect not judge(Glacier.uncut(level.slab), valley, level.pools).is_solved()
  expect level.par() >= 3 and level.course.all(reach => reach.length > 0.0)
}

test "a number always gives the same valley, and the next gives another" {
  expect uncharted(11).hinted_cuts == uncharted(11).hinted_cuts
  expect uncharted(11).hinted_cuts != uncharted(12).hinted_cuts
}

test "the dice find a valley for every number that a player can reach" {
  set_time_limit(120s)
  for number in 11..=9999 { expect uncharted(number).par() >= 3 }
}

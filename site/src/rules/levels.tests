import ./footing { Ground }
import ./glacier { Glacier, Move, played }
import ./hike { plan_hike }
import ./level { Verdict, judge, map_height, map_width }

fn verdict_on(level: Level, cuts: [Cut]) -> Verdict {
  judge(Glacier(level.slab, cuts), level.valley(), level.pools)
}

test "every level is solved by its hinted cuts, and not before" {
  level = levels[each(0..levels.size)]
  expect verdict_on(level, level.hinted_cuts).is_solved()
  expect not verdict_on(level, []).is_solved() and verdict_on(level, []).hike.is_open
}

test "the ice is on the map, both when it's straight and when it's solved" {
  level = levels[each(0..levels.size)]
  for section in Glacier.uncut(level.slab).sections
      + Glacier(level.slab, level.hinted_cuts).sections {
    expect section.corners.all(it => 0.0 < it.x < map_width and 0.0 < it.y < map_height)
  }
}

// Tries each cut from the outside of a level's only bend, with neither a slant nor a fork.
fn verdicts_on_square_cuts(level: Level) -> List<Verdict> {
  valley = level.valley()
  var verdicts = List<Verdict>()
  for position in 380..560 by 3 {
    for opening in 20..80 {
      cut = Cut { side: level.hinted_cuts[0].side, position, opening }
      verdicts.push(judge(Glacier(level.slab, [cut]), valley, level.pools))
    }
  }

  verdicts
}

test "one square cut doesn't solve the levels that teach something else" {
  set_time_limit(120s)
  name = each("Mind the Gap", "The Teeth", "The Wedge")
  level = levels.first_where(it => it.name == name) else panic("no such level")
  verdicts = verdicts_on_square_cuts(level)
  expect not verdicts.any(verdict => verdict.is_solved())
  expect verdicts.any(verdict => verdict.contact.is_clear()) == (name != "The Teeth")
}

type Index = Int where 0 <= it < 10

test "whatever stops the hiker, there's a crevasse to show for it" (
  index: Index,
  moves: List<Move>,
) {
  level = levels[index]
  hike = plan_hike(Ground(played(level.slab, moves), level.pools))
  expect hike.is_open != hike.steps().any(step => step.is_too_wide())
}

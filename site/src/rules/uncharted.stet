// The valleys that come after the ones made by hand. Each is carved round a glacier that was bent
// first, so it has a solution, and its number always gives the same valley.
import random { Rng }
import ./cut { Cut, Fork, Side, count_forks, slab_width }
import ./footing { Pool }
import ./geometry { Point, point }
import ./glacier { Allowance, Glacier }
import ./level { Level, judge, map_height, map_width, slab_at }
import ./valley { Pillar, Reach }

const slab_length = 1020
const bend_radius = 105.0

// The ice keeps this far from the edge of the map, which leaves room for the cirque and the coach.
const border = 84.0

const first_words = [
  "Raven", "Ibex", "Marmot", "Larch", "Gentian", "Chamois", "Lynx", "Juniper", "Ptarmigan",
  "Ermine", "Granite",
]

const second_words = ["Gorge", "Hollow", "Narrows", "Pass", "Ravine", "Glen", "Gulch"]

// The dice propose levels until one passes the same test that a player has to.
pub fn uncharted(number: Int) -> Level {
  var dice = random.new(number)
  loop {
    level = propose(edit dice) catch _ { continue }
    if is_playable(level) {
      name = "{first_words[number % first_words.size]} {second_words[number % second_words.size]}"
      return Level { ..level, name }
    }
  }
}

fn is_playable(level: Level) -> Bool {
  solved = Glacier(level.slab, level.hinted_cuts) catch _ { return false }
  (low, high) = extent(solved)
  high.x - low.x <= map_width - 2.0 * border
    and high.y - low.y <= map_height - 2.0 * border
    and judge(solved, level.valley(), level.pools).is_solved()
}

fn propose(edit dice: Rng) -> Level {
  heading = dice.below(61) - 30
  cuts = random_cuts(edit dice, heading)
  allowance = Allowance { cuts: cuts.size + 1, forks: count_forks(cuts) }

  // It's laid out once to measure it, and again in the middle of the map.
  (low, high) = extent(Glacier(slab_at(0.0, 0.0, heading, slab_length, allowance), cuts))
  head = (point(map_width, map_height) - low - high) / 2.0
  solved = Glacier(slab_at(head.x, head.y, heading, slab_length, allowance), cuts)
  Level {
    name: "",
    blurb: "Nobody has been down this valley before, but there's a way. There's always another after it.",
    slab: solved.slab,
    course: course_round(solved, F64(114 + dice.below(12))),
    pillars: random_pillars(edit dice, solved),
    pools: random_pools(edit dice, cuts),
    hinted_cuts: cuts,
  }
}

// The corners of a box round the slab, both as it's bent and as it starts.
fn extent(bent: Glacier) -> (Point, Point) {
  var low = bent.slab.head.anchor, high = bent.slab.head.anchor
  for section in bent.sections + Glacier.uncut(bent.slab).sections {
    for corner in section.corners { (low, high) = (low.min(corner), high.max(corner)) }
  }

  (low, high)
}

// The ice never heads back toward where it came from, so the valley can't cross itself.
fn random_cuts(edit dice: Rng, first_heading: Int) -> List<Cut> {
  var cuts = List<Cut>(), heading = first_heading, position = 200 + dice.below(60)
  while position < slab_length - 150 {
    (opening, is_forked) = (27 + dice.below(10), dice.chance(0.5))
    turn = if is_forked { 2 * opening } else { opening }
    wish = if dice.chance(0.5) { Side.left } else { Side.right }
    side = if (heading + turn * wish.turn).abs() <= 75 { wish } else { wish.opposite() }
    slant = if is_forked { 0 } else { 25 * (dice.below(5) - 2) }
    fork: Fork? = if is_forked { Fork { spread: 30, opening } } else { none }
    cuts.push(Cut { side, position, slant, opening, fork })
    heading += turn * side.turn
    position += 160 + dice.below(90)
  }

  cuts
}

// The valley runs along the middle of each section, and rounds the corner where two of those meet.
fn course_round(solved: Glacier, width: F64) -> List<Reach> {
  var course: List<Reach> = [Reach { length: 110.0, width }], covered = 110.0
  for cut in solved.cuts {
    half_turn = F64(cut.total_opening()).to_radians() / 2.0
    spread = F64(cut.get(:spread))

    // The bend starts this far above the cut's position, and ends as far below it.
    lead = (bend_radius - slab_width / 2.0) * half_turn.tan() + spread - spread / half_turn.cos()
    turn = F64(cut.total_opening() * cut.side.turn)
    course.push(Reach { length: F64(cut.position) - lead - covered, width })
    course.push(Reach { length: 2.0 * half_turn * bend_radius, turn, width: width + 8.0 })
    covered = F64(cut.position) + lead
  }

  last_heading = F64(solved.pose_above(solved.cuts.size).heading)
  course.push(Reach { length: F64(slab_length) - covered, width })
  course.push(Reach { length: 900.0, turn: -last_heading / 3.0, width: 190.0 })
  course
}

// A pillar may stand in the mouth of any crevasse.
fn random_pillars(edit dice: Rng, solved: Glacier) -> List<Pillar> {
  var pillars = List<Pillar>()
  for index, cut in solved.cuts {
    if dice.chance(0.6) { continue }
    center = solved.middle_of_mouth(index)
    pillars.push(Pillar {
      x: center.x,
      y: center.y,
      radius: if cut.is_forked() { 18.0 } else { 9.0 },
    })
  }

  pillars
}

// A lake may lie on the hinge's side of the slab, just above any cut or just below it.
fn random_pools(edit dice: Rng, cuts: [Cut]) -> List<Pool> {
  var pools = List<Pool>()
  for cut in cuts {
    if dice.chance(0.6) { continue }
    away = if dice.chance(0.5) { 1.0 } else { -1.0 }
    shore = cut.tip() + point(away * F64(cut.get(:spread) + 14), -22.0 * F64(cut.side.turn))
    pools.push(Pool { center: shore + point(away * 14.0, 0.0), radius: 14.0 })
    pools.push(Pool { center: shore + point(away * 33.0, 0.0), radius: 17.0 })
  }

  pools
}

import random
import ./cut { Cut }
import ./drawn { area_of, drawn_glacier, drawn_level, near_solution, shared_area, turning }
import ./glacier { Move, played, test_slab }

// The test slab lies from (0, 0) to (1000, 80), and this valley runs along it, 120 wide.
fn straight_valley(pillars: [Pillar] = []) -> Valley {
  course = [Reach { length: 100.0, width: 120.0 }, Reach { length: 1000.0, width: 120.0 }]
  Valley.carve(point(0.0, 40.0), 0, course, pillars)
}

test "a straight slab fits a straight valley" {
  contact = straight_valley().contact_with(Glacier.uncut(test_slab()))
  expect contact.is_clear() and contact.scrapes.is_empty()
}

test "a section is aground if it crosses a wall, or lies wholly beyond one" {
  cuts = [Cut { side: :left, position: 300, opening: 45 }, Cut { side: :left, position: 700 }]
  contact = straight_valley().contact_with(Glacier(test_slab(), cuts))
  expect contact.aground == [1, 2]
  expect not contact.scrapes.is_empty()
  expect contact.scrapes.all(scrape => 100.0 <= scrape.from.y <= 100.0 + raggedness)
}

test "ice can't cover a pillar, but a crevasse can gape round it" {
  valley = straight_valley([Pillar { x: 915.0, y: 14.0, radius: 4.0 }])
  expect valley.contact_with(Glacier.uncut(test_slab())).aground == [0]
  opened = Glacier(test_slab(), [Cut { side: :left, position: 908, opening: 12 }])
  expect valley.contact_with(opened).is_clear()
}

test "a positive turn bends the valley clockwise" {
  course = [Reach { length: 100.0 * pi, turn: 90.0, width: 100.0 }]
  end = Valley.carve(point(0.0, 0.0), 0, course, []).stream.last() else panic("no stream")
  expect geometry.distance(end, point(200.0, 200.0)) < 0.1
}

test "a section that isn't aground has no rock along its edges" (moves: List<Move>, turn: i8) {
  course = [Reach { length: 1100.0, turn: F64(turn), width: 300.0 }]
  valley = Valley.carve(point(0.0, 40.0), 0, course, [Pillar { x: 600.0, y: 90.0, radius: 30.0 }])
  ice = played(test_slab(), moves)
  contact = valley.contact_with(ice)
  for index, section in ice.sections {
    if contact.aground.has(index) { continue }
    for edge in edges(section.corners) {
      for step in 0..6 { expect not valley.is_rock(edge.at(F64(step) / 6.0)) }
    }
  }
}

fn area_on_rock(valley: Valley, corners: [Point]) -> F64 {
  beyond_walls = area_of(corners) - shared_area(valley.floor, corners)
  beyond_walls + valley.pillars.sum(pillar => shared_area(pillar, corners))
}

// The threshold is ten square microns, which is just above the areas' rounding.
fn expect_true_contact(valley: Valley, ice: Glacier) {
  contact = valley.contact_with(ice)
  on_rock = List
    .filled_by(ice.sections.size, i => i)
    .filter(i => area_on_rock(valley, ice.sections[i].corners) > 1e-9)
  expect contact.aground == on_rock and contact.is_clear() == on_rock.is_empty()

  rock_edges = ([valley.floor] + valley.pillars).flat_map(outline => edges(outline))
  for scrape in contact.scrapes {
    ends = [scrape.from, scrape.to]
    expect rock_edges.any(edge => ends.all(end => edge.distance_to(end) < 1e-9))
    expect on_rock.any(i => {
      edges(ice.sections[i].corners).all(side => ends.all(end => side.depth_of(end) > -1e-9))
    })
  }
}

test "in a real valley, a section is aground just when some of its area is on rock" (seed: u32) {
  var dice = random.new(seed)
  level = drawn_level(edit dice)
  positions = List.filled_by(6, _ => 70 + dice.below(level.slab.length - 140))
  expect_true_contact(level.valley(), near_solution(edit dice, level))
  expect_true_contact(level.valley(), drawn_glacier(edit dice, level.slab, positions, 40))
}

// The valley is too wide to reach, so this is all about pillars, which can be tiny or huge.
test "a pillar grounds a section that it's under, even if their edges never meet" (seed: u32) {
  var dice = random.new(seed)
  ice = drawn_glacier(edit dice, test_slab(), List.filled_by(8, _ => 70 + dice.below(861)), 20)
  pillars = List.filled_by(3, _ => {
    center = ice.sections[dice.below(ice.sections.size)].corners[0]
    radius = if dice.chance(0.8) { 1.0 + 9.0 * dice.float() } else { 150.0 }
    Pillar { x: center.x - 60.0 * dice.float(), y: center.y + 60.0 * dice.float(), radius }
  })

  floor = [point(-2e3, -2e3), point(2e3, -2e3), point(2e3, 2e3), point(-2e3, 2e3)]
  expect_true_contact(Valley { ..straight_valley(pillars), floor }, ice)
}

// Where walls crossed, there would be a rock's edge in the middle of the floor.
test "no real valley's walls cross each other" (seed: u32) {
  var dice = random.new(seed)
  walls = edges(drawn_level(edit dice).valley().floor)
  for later, wall in walls {
    expect not walls[..later].any(other => straddles(wall, other) and straddles(other, wall))
  }
}

fn straddles(line: Segment, other: Segment) -> Bool {
  turning(line.from, line.to, other.from) * turning(line.from, line.to, other.to) < 0.0
}

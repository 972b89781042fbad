import ./cut { Cut }
import ./glacier { Move, played, test_slab }

// The test slab lies from (0, 0) to (1000, 80), and this valley runs along it, 120 wide.
fn straight_valley(pillars: [Pillar] = []) -> Valley {
  course = [Reach { length: 100.0, width: 120.0 }, Reach { length: 1000.0, width: 120.0 }]
  Valley.carve(point(0.0, 40.0), 0, course, pillars)
}

test "a straight slab fits a straight valley" {
  contact = straight_valley().contact_with(Glacier.uncut(test_slab()))
  expect contact.is_clear() and contact.scrapes.is_empty()
}

test "a section is aground if it crosses a wall, or lies wholly beyond one" {
  cuts = [Cut { side: :left, position: 300, opening: 45 }, Cut { side: :left, position: 700 }]
  contact = straight_valley().contact_with(Glacier(test_slab(), cuts))
  expect contact.aground == [1, 2]
  expect not contact.scrapes.is_empty()
  expect contact.scrapes.all(scrape => 100.0 <= scrape.from.y <= 100.0 + raggedness)
}

test "ice can't cover a pillar, but a crevasse can gape round it" {
  valley = straight_valley([Pillar { x: 915.0, y: 14.0, radius: 4.0 }])
  expect valley.contact_with(Glacier.uncut(test_slab())).aground == [0]
  opened = Glacier(test_slab(), [Cut { side: :left, position: 908, opening: 12 }])
  expect valley.contact_with(opened).is_clear()
}

test "a positive turn bends the valley clockwise" {
  course = [Reach { length: 100.0 * pi, turn: 90.0, width: 100.0 }]
  end = Valley.carve(point(0.0, 0.0), 0, course, []).stream.last() else panic("no stream")
  expect geometry.distance(end, point(200.0, 200.0)) < 0.1
}

test "a section that isn't aground has no rock along its edges" (moves: List<Move>, turn: i8) {
  course = [Reach { length: 1100.0, turn: F64(turn), width: 300.0 }]
  valley = Valley.carve(point(0.0, 40.0), 0, course, [Pillar { x: 600.0, y: 90.0, radius: 30.0 }])
  ice = played(test_slab(), moves)
  contact = valley.contact_with(ice)
  for index, section in ice.sections {
    if contact.aground.has(index) { continue }
    for edge in edges(section.corners) {
      for step in 0..6 { expect not valley.is_rock(edge.at(F64(step) / 6.0)) }
    }
  }
}

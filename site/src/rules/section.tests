import ./cut { Fork }
import ./geometry { distance }

fn laid_out(cuts: [Cut]) -> List<Section> {
  lay_out(Pose(point(0.0, 0.0), point(0.0, 0.0), 0), 600, cuts)
}

fn has_corner(section: Section, x: F64, y: F64) -> Bool {
  section.corners.any(corner => distance(corner, point(x, y)) < 1e-9)
}

test "a cut from the left swings the ice below it to the right" {
  [upper, lower] = laid_out([Cut { side: :left, position: 200, opening: 90 }]) else panic("two")
  expect upper.corners == [point(200.0, 0.0), point(200.0, 80.0), point(0.0, 80.0), point(0.0, 0.0)]
  expect has_corner(lower, 200.0, 80.0) and has_corner(lower, 280.0, 80.0)
  expect has_corner(lower, 230.0, 480.0)
}

test "a slant moves the mouth of the gap, and not the snout" {
  cut = Cut { side: :right, position: 200, slant: 50, opening: 90 }
  [upper, lower] = laid_out([cut]) else panic("two")
  expect has_corner(upper, 250.0, 80.0) and has_corner(lower, 280.0, -50.0)
  expect has_corner(lower, 230.0, -400.0)
}

test "a fork frees a wedge, which has a hinge at each end of its base" {
  cut = Cut { side: :left, position: 200, fork: Fork { spread: 30, opening: 90 } }
  [_, wedge, lower] = laid_out([cut]) else panic("three")
  expect wedge.outline == [point(230.0, 80.0), point(170.0, 80.0), point(200.0, 28.0)]
  expect has_corner(wedge, 200.0, 28.0) and has_corner(lower, 282.0, 50.0)
  expect joints([cut]).map(it => it.knob) == [:opening, :second_opening]
}

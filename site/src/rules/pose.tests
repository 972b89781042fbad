import ./geometry { distance }

test "a quarter turn is clockwise on the screen, round the pivot" {
  pose = Pose(point(10.0, 0.0), point(100.0, 200.0), 90)
  expect distance(pose.place(point(15.0, 0.0)), point(100.0, 205.0)) < 1e-9
  expect distance(pose.place(point(10.0, 2.0)), point(98.0, 200.0)) < 1e-9
}

test "spot_at undoes place" (heading: i16, x: i8, y: i8) {
  pose = Pose(point(30.0, 80.0), point(-7.0, 500.0), heading)
  spot = point(F64(x), F64(y))
  expect distance(pose.spot_at(pose.place(spot)), spot) < 1e-9
}

test "a pose turns the slab's two axes by its heading, and never mirrors it" (heading: i16) {
  pose = Pose(point(30.0, 80.0), point(-7.0, 500.0), heading)
  for (spot, bearing) in [(point(40.0, 80.0), 0), (point(30.0, 90.0), 90)] {
    radians = F64(Int(heading) + bearing).to_radians()
    expected = point(-7.0 + 10.0 * radians.cos(), 500.0 + 10.0 * radians.sin())
    expect distance(pose.place(spot), expected) < 1e-9
  }
}

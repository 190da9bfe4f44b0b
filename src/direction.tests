fn between(azimuth: F64, elevation: F64, other_azimuth: F64, other_elevation: F64) -> F64 {
  other = Direction { azimuth: other_azimuth, elevation: other_elevation }
  degrees(Direction { azimuth, elevation }.point().angle_to(other.point()))
}

test "angles go the shortest way round the sphere" {
  expect between(30.0, 0.0, -30.0, 0.0) == 60.0
  expect between(170.0, 0.0, -170.0, 0.0) == 20.0
  expect between(-90.0, 0.0, 270.0, 0.0) == 0.0
  expect between(0.0, 0.0, 180.0, 0.0) == 180.0
  expect between(0.0, 0.0, 0.000001, 0.0) == 0.000001
  expect between(0.0, 90.0, 123.0, 90.0) == 0.0
  expect between(0.0, 60.0, 180.0, 60.0) == 60.0
  expect between(0.0, 45.0, 90.0, 45.0) == 60.0
  expect between(10.0, -30.0, 10.0, 45.0) == 75.0
}

test "an angle is the same both ways, and no detour is shorter" (
  a: Direction,
  b: Direction,
  c: Direction,
) {
  (from, to, by_way_of) = (a.point(), b.point(), c.point())
  expect from.angle_to(to) == to.angle_to(from)

  // Each angle is rounded, so the detour may seem one unit shorter.
  expect from.angle_to(to) <= from.angle_to(by_way_of) + by_way_of.angle_to(to) + 1
}

fn between(azimuth: F64, elevation: F64, other_azimuth: F64, other_elevation: F64) -> F64 {
  other = Direction { azimuth: other_azimuth, elevation: other_elevation }
  degrees(Direction { azimuth, elevation }.point().angle_to(other.point()))
}

test "angles go the shortest way round the sphere" {
  expect between(30.0, 0.0, -30.0, 0.0) == 60.0
  expect between(170.0, 0.0, -170.0, 0.0) == 20.0
  expect between(-90.0, 0.0, 270.0, 0.0) == 0.0
  expect between(0.0, 0.0, 180.0, 0.0) == 180.0
  expect between(0.0, 0.0, 0.000001, 0.0) == 0.000001
  expect between(0.0, 90.0, 123.0, 90.0) == 0.0
  expect between(0.0, 60.0, 180.0, 60.0) == 60.0
  expect between(0.0, 45.0, 90.0, 45.0) == 60.0
  expect between(10.0, -30.0, 10.0, 45.0) == 75.0
}

test "an angle is the same both ways, and no detour is shorter" (
  a: Direction,
  b: Direction,
  c: Direction,
) {
  (from, to, by_way_of) = (a.point(), b.point(), c.point())
  expect from.angle_to(to) == to.angle_to(from)

  // Each angle is rounded, so the detour may seem one unit shorter.
  expect from.angle_to(to) <= from.angle_to(by_way_of) + by_way_of.angle_to(to) + 1
}

// The spherical law of cosines, which is only precise away from 0 and 180 degrees.
test "an angle agrees with another formula" (a: Direction, b: Direction) {
  (up_a, up_b) = (a.elevation.to_radians(), b.elevation.to_radians())
  apart = (a.azimuth - b.azimuth).to_radians()
  cosine = up_a.sin() * up_b.sin() + up_a.cos() * up_b.cos() * apart.cos()
  expected = cosine.clamp(-1.0, 1.0).acos().to_degrees()
  expect (degrees(a.point().angle_to(b.point())) - expected).abs() <= 0.000_005
}

type Millionths = Int where -360_000_000 <= it <= 360_000_000

test "an angle along the horizon is exact" (a: Millionths, b: Millionths) {
  apart = (a - b).abs() % 360_000_000
  expect between(degrees(a), 0.0, degrees(b), 0.0) == degrees(min(apart, 360_000_000 - apart))
}

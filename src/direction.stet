// Directions from the middle of the audience, in degrees.

// Counterclockwise from the front, so 90 is left. Right is either -90 or 270.
pub type Azimuth = F64 where -360.0 <= it <= 360.0

// Up from the horizon, so 90 is overhead.
pub type Elevation = F64 where -90.0 <= it <= 90.0

pub data Direction { azimuth: Azimuth, elevation: Elevation }

// A direction as a point on the unit sphere.
pub type Point { x: F64, y: F64, z: F64 }

// Angles are whole millionths of a degree, so that totals can be compared exactly.
const units_per_degree = 1_000_000.0

// The direction is rounded first, so that angles along the horizon add up exactly. Otherwise their
// own rounding could decide a tie, and reverse two neighboring channels.
pub fn Direction.point(self) -> Point {
  (around, up) = (to_whole_units(@azimuth).to_radians(), to_whole_units(@elevation).to_radians())
  Point { x: around.cos() * up.cos(), y: around.sin() * up.cos(), z: up.sin() }
}

fn to_whole_units(angle: F64) -> F64 { (angle * units_per_degree).round() / units_per_degree }

pub fn degrees(angle: Int) -> F64 { F64(angle) / units_per_degree }

// The angle between two directions, by the shortest way round. It uses both the sine and the
// cosine, since the cosine alone loses precision near 0 and 180 degrees.
pub fn Point.angle_to(self, other: Point) -> u32 {
  x = @y * other.z - @z * other.y
  y = @z * other.x - @x * other.z
  z = @x * other.y - @y * other.x
  sine = (x * x + y * y + z * z).sqrt()
  cosine = @x * other.x + @y * other.y + @z * other.z
  angle = (sine.atan2(cosine).to_degrees() * units_per_degree).round()
  u32(angle.to_int(0, 180_000_000) else panic("an angle is 0 to 180 degrees"))
}

// What claims mean by a change of direction.
pub spec fn change(from: Direction, to: Direction) -> Int { from.point().angle_to(to.point()) }

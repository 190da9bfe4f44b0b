// Directions from the middle of the audience, in degrees.

// Counterclockwise from the front, so 90 is left. Right is either -90 or 270.
pub type Azimuth = F64 where -360.0 <= it <= 360.0

// Up from the horizon, so 90 is overhead.
pub type Elevation = F64 where -90.0 <= it <= 90.0

pub data Direction { azimuth: Azimuth, elevation: Elevation }

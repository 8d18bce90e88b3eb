// Viewing directions, and how a track's angles in a detector become one.

// Millionths of a degree. Directions are whole numbers, so that rounding noise can't decide which
// side of a bin's edge a track is on.
pub type Angle = Int where -90_000_000 <= it <= 90_000_000

const units_per_degree = 1e6

// Returns none unless `degrees` is from -90 to 90.
pub fn angle_of(degrees: F64) -> Angle? {
  if not (degrees.abs() <= 90.0) { return none }
  Angle.of(try (degrees * units_per_degree).round().to_int())
}

pub fn to_degrees(angle: Int) -> F64 { F64(angle) / units_per_degree }

// A line of sight, by how far it leans from the vertical toward the east and toward the north.
// Unlike azimuth and elevation, these have no pole overhead, where a pyramid's chambers usually
// are.
pub data Direction { east: Angle, north: Angle }

// How far a track leans from its detector's axis, toward the detector's x and y, in degrees.
pub data Lean { x: F64, y: F64 }

// Returns none for angles that no track through the detector's face could have.
pub fn Lean.of(x: F64, y: F64) -> Lean? {
  if x.abs() < 90.0 and y.abs() < 90.0 { Lean { x, y } } else { none }
}

// A clockwise turn in one plane.
data Turn { sin: F64, cos: F64 }

fn Turn.of(degrees: F64) -> Turn {
  Turn { sin: degrees.to_radians().sin(), cos: degrees.to_radians().cos() }
}

fn Turn.apply(self, right: F64, ahead: F64) -> (F64, F64) {
  (right * @cos + ahead * @sin, ahead * @cos - right * @sin)
}

// A detector starts with its axis up, x to the east and y to the north. It's rolled clockwise about
// its axis, then tilted toward the north, and then swung clockwise to its azimuth.
pub type Orientation { azimuth: Turn, tilt: Turn, roll: Turn }

pub fn Orientation.new(azimuth: F64, tilt: F64, roll: F64) -> Orientation {
  Orientation { azimuth: Turn.of(azimuth), tilt: Turn.of(tilt), roll: Turn.of(roll) }
}

// A line that rises by less than this for each unit along the detector's axis is level. Rounding
// leaves a level one a little to either side of zero.
const least_rise = 1e-12

// Returns the direction that a track came from, or none if that's not above the horizon.
pub fn Orientation.direction_of(self, lean: Lean) -> Direction? {
  (x, y) = @roll.apply(lean.x.to_radians().tan(), lean.y.to_radians().tan())
  (ahead, up) = @tilt.apply(y, 1.0)
  (east, north) = @azimuth.apply(x, ahead)
  if up < least_rise { return none }
  Direction { east: angle_from_vertical(east, up), north: angle_from_vertical(north, up) }
}

fn angle_from_vertical(sideways: F64, up: F64) -> Angle {
  angle_of(sideways.atan2(up).to_degrees()) else panic("a rising line leans by at most 90 degrees")
}

// The angle between two detectors' axes, in degrees. It's rounded as directions are, so that noise
// can't take it past the width of a bin.
pub fn Orientation.degrees_from(self, other: Orientation) -> F64 {
  cos_between_azimuths = @azimuth.cos * other.azimuth.cos + @azimuth.sin * other.azimuth.sin
  cos_between = @tilt.cos * other.tilt.cos + @tilt.sin * other.tilt.sin * cos_between_azimuths

  // Rounding can take the cosine just past 1.
  cos_between.clamp(-1.0, 1.0).acos().to_degrees().round_to(6)
}

// The angle between two detectors' x axes, from 0 to 90 degrees since they're taken as lines. It's
// rounded in the same way.
pub fn Orientation.x_degrees_from(self, other: Orientation) -> F64 {
  (a, b) = (@x_axis(), other.x_axis())
  cos_between = (a[0] * b[0] + a[1] * b[1] + a[2] * b[2]).abs()
  cos_between.clamp(0.0, 1.0).acos().to_degrees().round_to(6)
}

// A step of 1 along the detector's x axis, as how far it goes east, north and up.
fn Orientation.x_axis(self) -> [F64; 3] {
  (x, y) = @roll.apply(1.0, 0.0)
  (ahead, up) = @tilt.apply(y, 0.0)
  (east, north) = @azimuth.apply(x, ahead)
  [east, north, up]
}

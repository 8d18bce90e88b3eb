fn toward(east: Int, north: Int) -> Direction {
  Direction { east: east * 1_000_000, north: north * 1_000_000 }
}

fn seen(azimuth: Int, tilt: Int, roll: Int, x: Int, y: Int) -> Direction? {
  Orientation.new(F64(azimuth), F64(tilt), F64(roll)).direction_of(Lean { x: F64(x), y: F64(y) })
}

test seen {
  0, 0, 0, 10, 20  => toward(10, 20)
  90, 0, 0, 10, 20 => toward(20, -10)
  0, 0, 90, 10, 20 => toward(20, -10)
  0, 30, 0, 0, 5   => toward(0, 35)
  90, 30, 0, 0, 5  => toward(35, 0)
  180, 30, 0, 0, 0 => toward(0, -30)
  0, 30, 90, 5, 0  => toward(0, 25)
  0, 90, 0, 0, -10 => toward(0, 80)
  0, 90, 0, 0, 0   => none
  0, 80, 0, 0, 20  => none
}

test "an upright detector keeps a track exactly on a bin's edge" {
  for degrees in -89..=89 {
    expect seen(0, 0, 0, degrees, -degrees) == toward(degrees, -degrees)
  }
}

test "impossible angles are refused" {
  bad = each(90.0, -90.0, 400.0, F64.nan(), F64.infinity())
  expect Lean.of(bad, 0.0) is none
  expect Lean.of(0.0, bad) is none
  expect angle_of(each(90.1, F64.nan())) is none
}

type Bearing = Int where -360 <= it <= 360
type Tilt = Int where 0 <= it <= 90
type Slant = Int where -80 <= it <= 80

fn dot(a: [F64; 3], b: [F64; 3]) -> F64 { a[0] * b[0] + a[1] * b[1] + a[2] * b[2] }

// This works the other way from the code: it writes out the detector's axes, and projects a line of
// sight onto them.
test "a direction is found again however the detector is turned" (
  azimuth: Bearing,
  tilt: Tilt,
  roll: Bearing,
  east: Slant,
  north: Slant,
) {
  a = F64(azimuth).to_radians()
  t = F64(tilt).to_radians()
  r = F64(roll).to_radians()
  sight = [F64(east).to_radians().tan(), F64(north).to_radians().tan(), 1.0]
  along = dot(sight, [t.sin() * a.sin(), t.sin() * a.cos(), t.cos()])
  if along < 0.01 { return }  // The detector faces away from this direction.

  right = dot(sight, [a.cos(), -a.sin(), 0.0])
  ahead = dot(sight, [t.cos() * a.sin(), t.cos() * a.cos(), -t.sin()])
  lean = Lean {
    x: (right * r.cos() - ahead * r.sin()).atan2(along).to_degrees(),
    y: (right * r.sin() + ahead * r.cos()).atan2(along).to_degrees(),
  }

  expect Orientation.new(F64(azimuth), F64(tilt), F64(roll)).direction_of(lean)
    == toward(east, north)
}

test "the angle between two axes ignores roll" {
  leaning = Orientation.new(90.0, 10.0, 0.0)
  expect leaning.degrees_from(Orientation.new(90.0, 10.0, 45.0)).is_near(0.0, 1e-5)
  expect leaning.degrees_from(Orientation.new(270.0, 15.0, 0.0)).is_near(25.0, 1e-9)
}

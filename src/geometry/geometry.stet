// Positions on the Earth, and when two uncertain ones may be the same place.
pub module

// Six places are about 11 cm on the ground.
pub type Degrees = Decimal(6)
pub type Latitude = Degrees where -90 <= it <= 90
pub type Longitude = Degrees where -180 <= it <= 180
pub type Meters = Int where it >= 0
pub type Bearing = Int where 0 <= it < 360

pub data Point { latitude: Latitude, longitude: Longitude }

// A place where a beacon may be: anywhere within `radius` of `center`.
pub data Candidate { center: Point, radius: Meters }

// From south to north, and then from west to east.
pub Point is Ordered
pub Candidate is Ordered

const mean_earth_radius = 6_371_008.8

// Returns whether the two candidates lie within the sum of their error radii.
pub fn agree(a: Candidate, b: Candidate) -> Bool {
  distance(a.center, b.center) <= F64(a.radius) + F64(b.radius)
}

pub proof fn agreement_is_mutual(a: Candidate, b: Candidate) { claim agree(a, b) == agree(b, a) }

// Returns whether the two candidates lie within their error radii and this many meters more.
pub fn are_within(a: Candidate, b: Candidate, allowance: F64) -> Bool {
  distance(a.center, b.center) <= F64(a.radius) + F64(b.radius) + allowance
}

// Returns the great-circle distance in meters, by the haversine formula.
pub fn distance(a: Point, b: Point) -> F64 {
  // Rounding would leave a nanometer between two spellings of one place.
  if is_same_place(a, b) { return 0.0 }

  north = radians((b.latitude - a.latitude).abs())
  east = radians((b.longitude - a.longitude).abs())
  narrowing = radians(a.latitude).cos() * radians(b.latitude).cos()

  // For opposite points, rounding can take the sum just past 1, where asin has no value.
  haversine_of_angle = min(haversine(north) + narrowing * haversine(east), 1.0)
  2.0 * haversine_of_angle.sqrt().asin() * mean_earth_radius
}

// Returns the direction in which the great circle to `to` starts, in whole degrees from north.
pub fn bearing(from: Point, to: Point) -> Bearing {
  start = radians(from.latitude)
  end = radians(to.latitude)
  turn = radians(to.longitude - from.longitude)
  east = turn.sin() * end.cos()
  north = start.cos() * end.sin() - start.sin() * end.cos() * turn.cos()
  degrees = east.atan2(north).to_degrees().round().to_int() else panic("an angle is finite")
  degrees.floor_mod(360)
}

// A pole is at every longitude, and the date line is at both 180 and -180.
fn is_same_place(a: Point, b: Point) -> Bool {
  turn = (b.longitude - a.longitude).abs()
  a.latitude == b.latitude and (turn == 0 or turn == 360 or a.latitude.abs() == 90)
}

fn haversine(angle: F64) -> F64 { (angle / 2.0).sin().powi(2) }

fn radians(angle: Degrees) -> F64 { F64(angle).to_radians() }

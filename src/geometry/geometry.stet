// Positions on the Earth, and when two uncertain ones may be the same place.
pub module

// Six places are about 11 cm on the ground.
pub type Degrees = Decimal(6)
pub type Latitude = Degrees where -90 <= it <= 90
pub type Longitude = Degrees where -180 <= it <= 180
pub type Meters = Int where it >= 0

pub data Point { latitude: Latitude, longitude: Longitude }

// A place where a beacon may be: anywhere within `radius` of `center`.
pub data Candidate { center: Point, radius: Meters }

const mean_earth_radius = 6_371_008.8

// Returns whether the two candidates lie within the sum of their error radii.
pub fn agree(a: Candidate, b: Candidate) -> Bool {
  claim result == (distance(a.center, b.center) <= a.radius + b.radius)

  distance(a.center, b.center) - a.radius <= b.radius
}

// Returns the great-circle distance, by the haversine formula. It's rounded up, so that rounding
// never makes two candidates agree.
pub fn distance(a: Point, b: Point) -> Meters {
  north = radians(b.latitude - a.latitude)
  east = radians(b.longitude - a.longitude)
  narrowing = radians(a.latitude).cos() * radians(b.latitude).cos()

  // For opposite points, rounding can take the sum just past 1, where asin has no value.
  haversine_of_angle = min(haversine(north) + narrowing * haversine(east), 1.0)
  angle = 2.0 * haversine_of_angle.sqrt().asin()
  (angle * mean_earth_radius).ceil().to_int(0, Int.max_value())
    else panic("a distance on the Earth is finite and not negative")
}

fn haversine(angle: F64) -> F64 { (angle / 2.0).sin().powi(2) }

fn radians(angle: Degrees) -> F64 { F64(angle).to_radians() }

fn at(latitude: Latitude, longitude: Longitude) -> Point { Point { latitude, longitude } }

fn whole_meters(a: Point, b: Point) -> Int? { distance(a, b).ceil().to_int() }

// A degree of a great circle is 111,195.08 m.
test whole_meters {
  at(57, -3), at(57, -3)       => 0
  at(0, 0), at(1, 0)           => 111_196
  at(0, 0), at(0, 1)           => 111_196
  at(0, 179.5), at(0, -179.5)  => 111_196
  at(89.5, 10), at(89.5, -170) => 111_196
  at(60, 0), at(60, 0.01)      => 556
  at(90, 0), at(-90, 0)        => 20_015_115
  at(0, 0), at(0, 180)         => 20_015_115
}

fn unit_vector(point: Point) -> [F64; 3] {
  latitude = F64(point.latitude).to_radians()
  longitude = F64(point.longitude).to_radians()
  [latitude.cos() * longitude.cos(), latitude.cos() * longitude.sin(), latitude.sin()]
}

test "a distance matches the straight line through the Earth" (a: Point, b: Point) {
  [ax, ay, az] = unit_vector(a)
  [bx, by, bz] = unit_vector(b)
  chord = 6_371_008.8 * ((ax - bx).powi(2) + (ay - by).powi(2) + (az - bz).powi(2)).sqrt()
  chord_of_distance = 2.0 * 6_371_008.8 * (distance(a, b) / (2.0 * 6_371_008.8)).sin()
  expect (chord_of_distance - chord).abs() <= 0.001
}

test "opposite points are half the Earth apart" (point: Point) {
  longitude = if point.longitude > 0 { point.longitude - 180 } else { point.longitude + 180 }
  expect whole_meters(point, at(-point.latitude, longitude)) == 20_015_115
}

test bearing {
  at(0, 0), at(1, 0)           => 0
  at(0, 0), at(0, 1)           => 90
  at(0, 0), at(-1, 0)          => 180
  at(0, 0), at(0, -1)          => 270
  at(0, 0), at(1, -0.008)      => 0
  at(0, 0), at(1, -0.009)      => 359
  at(0, 179.5), at(0, -179.5)  => 90
  at(0, 180), at(-1, -180)     => 180
  at(60, 0), at(60, 90)        => 49
  at(89.5, 10), at(89.5, -170) => 0
  at(90, 10), at(89, 10)       => 180
}

test "candidates agree up to the sum of their radii, and not a meter further" {
  a = Candidate { center: at(0, 0), radius: 100_000 }
  expect agree(a, Candidate { center: at(1, 0), radius: 11_196 })
  expect not agree(a, Candidate { center: at(1, 0), radius: 11_195 })
  expect agree(a, Candidate { center: at(1, 0), radius: Int.max_value() })
}

test "agreement is mutual" (a: Candidate, b: Candidate) {
  expect agree(a, b) == agree(b, a) and agree(a, a)
}

// The poles and the date line, where a place has several spellings, and the points next to them.
const edge_latitudes: List<Latitude> = [-90, -89.999999, 0, 57, 89.999999, 90]
const edge_longitudes: List<Longitude> = [-180, -179.999999, 0, 50, 179.999999, 180]

// A place's one spelling: a pole has longitude 0, and the date line 180.
fn usual_spelling(point: Point) -> Point {
  if point.latitude == 90 or point.latitude == -90 { return at(point.latitude, 0) }
  at(point.latitude, if point.longitude == -180 { 180 } else { point.longitude })
}

fn expect_agreement_only_at_one_place(a: Point, b: Point) {
  (first, second) = (Candidate { center: a, radius: 0 }, Candidate { center: b, radius: 0 })
  is_one_place = usual_spelling(a) == usual_spelling(b)
  expect agree(first, second) == is_one_place and are_within(first, second, 0.0) == is_one_place
}

test "with no error, candidates at the map's edges agree just when they're at one place" {
  expect_agreement_only_at_one_place(
    at(each(edge_latitudes), each(edge_longitudes)),
    at(each(edge_latitudes), each(edge_longitudes)),
  )
}

test "with no error, any candidates agree just when they're at one place" (a: Point, b: Point) {
  for other in [b, at(a.latitude, b.longitude), at(a.latitude, -a.longitude)] {
    expect_agreement_only_at_one_place(a, other)
  }
}

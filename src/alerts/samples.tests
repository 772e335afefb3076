// Passes and candidates for tests.
import geometry { Candidate, Latitude, Longitude, Point }
import ./passes { Name, Pass, PassId }

pub fn at(latitude: Latitude, longitude: Longitude, kilometers: u16 = 5) -> Candidate {
  Candidate { center: Point { latitude, longitude }, radius: Int(kilometers) * 1000 }
}

// On the equator distances are easy to see, since a degree is about 111 km.
pub fn spot(longitude: Longitude, kilometers: u16 = 5) -> Candidate { at(0, longitude, kilometers) }

pub fn pass(name: Name, a: Candidate, b: Candidate, beacon: Name = "B1") -> Pass {
  Pass { id: PassId { beacon, name }, time: Moment.epoch(), a, b }
}

// A pass that was observed this long after those that `pass` makes.
pub fn pass_after(elapsed: Duration, name: Name, a: Candidate, b: Candidate) -> Pass {
  Pass { ..pass(name, a, b), time: Moment.epoch() + elapsed }
}

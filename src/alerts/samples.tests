// Passes for tests. Their candidates lie along the equator, so that distances are easy to see.
import geometry { Candidate, Longitude, Point }
import ./passes { Name, Pass, PassId }

// A degree is about 111 km.
pub fn spot(longitude: Longitude, kilometers: u16 = 5) -> Candidate {
  Candidate { center: Point { latitude: 0, longitude }, radius: Int(kilometers) * 1000 }
}

pub fn pass(name: Name, a: Candidate, b: Candidate, beacon: Name = "B1") -> Pass {
  Pass { id: PassId { beacon, name }, time: Moment.epoch(), a, b }
}

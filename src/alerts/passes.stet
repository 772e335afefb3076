// What one satellite pass says about one beacon.
pub module

import geometry { Candidate }

// A beacon's identifier or a pass's name. It has one spelling, so that a beacon can't get a second
// alert by a change of case or a stray space, and it's safe to print.
pub type Name = Text where is_name(it)

pub fn is_name(text: Str) -> Bool {
  not text.is_empty() and text.bytes.all(byte => byte is '!'..='~' and byte is not 'a'..='z')
}

// One pass may hear many beacons, so its name only identifies it together with the beacon.
pub data PassId { beacon: Name, name: Name }

// One of `a` and `b` is the true position, and the other is its mirror. Their order means nothing.
pub data Pass { id: PassId, time: Moment, a: Candidate, b: Candidate }

pub fn Pass.has(self, candidate: Candidate) -> Bool { candidate == @a or candidate == @b }

pub fn Pass.is_same_report(self, other: Pass) -> Bool {
  claim result
    == (other.id == @id
      and other.time == @time
      and ((other.a, other.b) == (@a, @b) or (other.b, other.a) == (@a, @b)))

  other == self or other == Pass { ..self, a: @b, b: @a }
}

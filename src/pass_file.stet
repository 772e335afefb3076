// Reads a pass file, which has a JSON object on each line. A line that was cut short is never valid
// JSON, so a file that's still being copied can't pass off half a number as the whole.
import geometry { Candidate, Degrees, Meters, Point }
import json { Json }
import alerts/passes { Name, Pass, PassId }

// A name in either case.
type Word = Text where passes.is_name(it.upper_ascii()), "must be printable ASCII, with no spaces"

data CandidateJson {
  lat: F64 where -90.0 <= it <= 90.0,
  lon: F64 where -180.0 <= it <= 180.0,
  radius_m: Meters,
}

data PassJson { beacon: Word, pass: Word, time: Moment, a: CandidateJson, b: CandidateJson }

PassJson is Json

pub data BadLine { number: Int, reason: Text }

// A bad line doesn't spoil the others, which may be about somebody else in distress.
pub data PassFile { passes: List<Pass> = [], bad_lines: List<BadLine> = [] }

pub fn parse(contents: [u8]) -> PassFile {
  var file = PassFile {}, number = 0
  for line in contents.split('\n') {
    number += 1
    if line.trim().is_empty() { continue }
    given = json.decode<PassJson>(line) catch e {
      file.bad_lines.push(BadLine { number, reason: "{e}" })
      continue
    }

    file.passes.push(given.to_pass())
  }

  file
}

fn PassJson.to_pass(self) -> Pass {
  id = PassId { beacon: @beacon.upper_ascii(), name: @pass.upper_ascii() }
  Pass { id, time: @time, a: @a.to_candidate(), b: @b.to_candidate() }
}

fn CandidateJson.to_candidate(self) -> Candidate {
  center = Point { latitude: to_degrees(@lat), longitude: to_degrees(@lon) }
  Candidate { center, radius: @radius_m }
}

fn to_degrees(angle: F64) -> Degrees {
  Degrees.from_float(angle, :half_even) else panic("an angle is at most 180 degrees")
}

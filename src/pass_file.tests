import time

const good = `{"beacon":"adcd02","pass":"s11-482","time":"2027-01-07T10:15:00+01:00",`
  + `"a":{"lat":57.12345678,"lon":-3.5,"radius_m":5000},"b":{"lat":-90,"lon":180,"radius_m":0}}`

test "a line is read, with its names in upper case and its angles to six places" {
  expected = Pass {
    id: PassId { beacon: "ADCD02", name: "S11-482" },
    time: time.parse("2027-01-07T09:15:00Z") else panic("that's a time"),
    a: Candidate { center: Point { latitude: 57.123457, longitude: -3.5 }, radius: 5000 },
    b: Candidate { center: Point { latitude: -90, longitude: 180 }, radius: 0 },
  }

  expect parse(good) == PassFile { passes: [expected] }
}

test "blank lines, CR LF and a byte-order mark are accepted" {
  file = parse("\u{feff}{good}\r\n\r\n{good}\n")
  expect file.passes.size == 2 and file.bad_lines.is_empty()
}

test "a bad line is reported by its number, and the others are kept" {
  file = parse(concat([good, "\n\n", [0xff], "\n", good]))
  expect file.passes.size == 2 and file.bad_lines.map(line => line.number) == [3]
}

test "a line that's cut short anywhere is refused" {
  file = parse(good[..each(1..good.size)])
  expect file.passes.is_empty() and file.bad_lines.size == 1
}

fn reason_after_replacing(from: Str, to: Str) -> Text {
  parse(good.replace(from, to)).bad_lines.map(line => line.reason).join("\n")
}

test reason_after_replacing {
  "adcd02", "ad cd"                  => `"beacon": must be printable ASCII, with no spaces`
  "adcd02", ""                       => `"beacon": must be printable ASCII, with no spaces`
  "s11-482", `\u001b`                => `"pass": must be printable ASCII, with no spaces`
  "57.12345678", "90.1"              => `"a.lat": must be -90.0 to 90.0`
  "-3.5", "-1e999"                   => `"a.lon": is out of range`
  "5000", "-1"                       => `"a.radius_m": must be at least 0`
  "5000", "0.5"                      => `"a.radius_m": must be a whole number`
  "+01:00", ""                       => `"time": must be a date and time, such as 2026-01-02T03:04:05Z`
  `"b":`, `"c":`                     => `"b": is needed`
  `"lon":-3.5`, `"lon":-3.5,"lon":4` => `"a.lon": appears twice`
}

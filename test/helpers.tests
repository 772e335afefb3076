// Helpers that write pass files, run commands and spell out what those should print.
import geometry { Degrees }
import server/scenarios { run_command }

// A line of a pass file, whose candidates are on the equator at these longitudes.
pub fn line(beacon: Str, pass: Str, a: Int, b: Int) -> Text {
  line_of(beacon, pass, at(0, Degrees(a)), at(0, Degrees(b)))
}

// A line of a pass file, with candidates from `at`, and a time of day on 7 January 2027.
pub fn line_of(beacon: Str, pass: Str, a: Str, b: Str, time: Str = "09:15") -> Text {
  """
    \{"beacon":"{beacon}","pass":"{pass}","time":"2027-01-07T{time}:00Z","a":{a},"b":{b}}

    """
}

pub fn at(latitude: Degrees, longitude: Degrees, radius: Int = 5000) -> Text {
  "\{\"lat\":{latitude},\"lon\":{longitude},\"radius_m\":{radius}}"
}

// Runs a command that has to succeed, and returns its standard output.
pub fn output_of(command: Str) -> Text {
  answer = run_command(command)
  expect answer.exit_code == 0
  answer.stdout
}

// Runs a command that only sets the scene. It has to succeed too.
pub fn set_up(command: Str) { _ = output_of(command) }

// The history of an alert, with the clock's times cut off after the hour.
pub fn history_by_hour(id: Int) -> Text {
  var text = ""
  for shown in output_of("history {id}").lines() {
    is_clocked = shown.starts_with("  closed at ") or shown.starts_with("  reopened at ")
    text.add("{if is_clocked { shown.cut(':').0 } else { shown }}\n")
  }

  text
}

// What `ingest` prints to acknowledge these new passes.
pub fn recorded(beacon: Str, passes: [Str], alert: Int = 1) -> Text {
  passes.map(pass => "pass {pass} of beacon {beacon}: recorded in alert {alert}\n").join("")
}

// How an open alert's summary or history reads once it's closed.
pub fn as_closed(shown: Str) -> Text { shown.replace("open", "closed") }

// The summary of an open alert whose beacon has one other alert, with this number.
pub fn with_see_also(summary: Str, closed: Int) -> Text {
  (heading, some(rest)) = summary.cut('\n') else panic("a summary has several lines")
  "{heading}\n  see also closed alert {closed} of this beacon\n{rest}"
}

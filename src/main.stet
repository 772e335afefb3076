// The command that a duty officer runs.
import alerts { Alerts }
import cli
import error
import io
import store
import system
import alerts/alert { Alert, AlertId }
import alerts/changes { Refusal }
import alerts/passes { Pass }
import alerts/tracking { Knots }
import server/wal
import store/log
import store/tally
import ./pass_file
import ./report

// Merges satellite passes of distress beacons into alerts.
data Options {
  data: cli.File?,  // the folder that keeps the alerts (default: data)
  command: Command,
}

type Command =
  | ingest(files: Files)                 // record the passes in these files
  | open                                 // list the open alerts
  | ambiguous                            // list the open alerts that no pass has settled
  | history(alert: AlertId)              // show each pass of one alert
  | track(alert: AlertId)                // follow a settled alert's beacon from pass to pass
  | speed(alert: AlertId, knots: Knots)  // set the top speed that an alert's track allows
  | close(alert: AlertId)                // close an alert that a rescue team has taken over
  | reopen(alert: AlertId)               // make a closed alert open again

type Files = List<cli.File> where it.size > 0

Options is cli.Cli { data as "--data FOLDER", command as "COMMAND" }

// What a command has to say: `output` for standard output, and a line for each thing it refused.
type Answer { output: Text = "", refusals: List<Text> = [] }

// A command writes at most one record, which the next won't refuse, and no other file but the
// tally.
claim before wal.BlockingLog.append(_, record) { log.is_fit_to_append(record) }
claim before wal.BlockingLog.append(_, _) { wal.BlockingLog.append never called }

// The tally never runs ahead of the log, so a crash can't look like damage.
claim before tally.save(_, count) { log.is_safe_count(count) }

claim never uses files except [
  files.read,
  io.make_folders,
  io.lock,
  wal.open_blocking,
  wal.BlockingLog.append,
  tally.save,
]

// Nothing but help is printed until the store has returned, and then just the command's answer.
claim before io.write_stdout(text) { last run returned answer and text == answer.output.bytes }
claim never uses Stdout except [io.write_stdout, cli.read, cli.report]

fn main() -> u8 {
  options = cli.read<Options>("beacons") catch e { return cli.report(e) }
  folder: Path = options.data?.path() else "data"
  answer = run(folder, options.command) catch e {
    return complain(3, match e {
      store.Problem(problem) => "{folder}: {problem.message}"
      error.Error(failure) => "{folder}: {failure.operator_message()}"
      io.Error(failure) => failure.unquoted()
    })
  }

  for refusal in answer.refusals { _ = complain(1, refusal) }
  io.write_stdout(answer.output) catch e { return complain(3, "the output is incomplete: {e}") }
  if answer.refusals.is_empty() { 0 } else { 1 }
}

fn complain(exit_code: u8, message: Str) -> u8 {
  io.report(exit_code, "beacons: {system.unquoted_line(message)}")
}

fn run(folder: Path, command: Command) -> Answer {
  // Each answer is made from the alerts that the store returned for this folder.
  claim if succeeds {
    match command {
      :ingest(files) => last ingest(used, given) returned answer
        and used == folder
        and identical(given, files)
        and result == answer
      :open =>
        last store.load(folder) returned stored and result.output == report.open_alerts(stored)
      :ambiguous =>
        last store.load(folder) returned stored and result.output == report.ambiguous_alerts(stored)
      :history(id) => last store.load(folder) returned stored
        and result.output
          == if stored.get(id) is some(alert) { report.history(alert, stored) } else { "" }
      :track(id) => last store.load(folder) returned stored
        and result.output
          == if stored.get(id) is some(alert) and alert.track() is some(track) {
            report.track_listing(alert, track, stored)
          } else {
            ""
          }
      :speed(id, knots) => last store.set_speed(folder, id, knots) returned outcome
        and result.output
          == if outcome.stored.get(id) is some(alert) and alert.is_open() {
            report.summary(alert, outcome.stored)
          } else {
            ""
          }
      :close(id) => last store.close(folder, id) returned outcome
        and result.output
          == if outcome.stored.get(id) is some(alert) {
            report.summary(alert, outcome.stored)
          } else {
            ""
          }
      :reopen(id) => last store.reopen(folder, id) returned outcome
        and result.output
          == if outcome.stored.get(id) is some(alert) and alert.is_open() {
            report.summary(alert, outcome.stored)
          } else {
            ""
          }
    }
  }

  claim if command is not :reopen(_) { store.reopen never called }

  match command {
    :ingest(files) => ingest(folder, files)
    :open => Answer { output: report.open_alerts(store.load(folder)) }
    :ambiguous => Answer { output: report.ambiguous_alerts(store.load(folder)) }
    :history(id) => show_one(store.load(folder), id, show_history)
    :track(id) => show_one(store.load(folder), id, show_track)
    :speed(id, knots) => show_outcome(store.set_speed(folder, id, knots), id)
    :close(id) => show_outcome(store.close(folder, id), id)
    :reopen(id) => show_outcome(store.reopen(folder, id), id)
  }
}

fn show_one(stored: Alerts, id: AlertId, show: fn(Alert, Alerts) -> Answer) -> Answer {
  alert = stored.get(id) else return refuse(id, :no_such_alert)
  show(alert, stored)
}

fn show_outcome(outcome: store.Outcome, id: AlertId) -> Answer {
  if outcome.refusal is some(refusal) { return refuse(id, refusal) }
  Answer { output: report.summary(outcome.stored.all[id - 1], outcome.stored) }
}

fn refuse(id: AlertId, refusal: Refusal) -> Answer {
  message = match refusal {
    :no_such_alert => "there's no alert {id}"
    :closed => "alert {id} is closed"
    :other_is_open(beacon, other) =>
      "alert {id} can't be reopened, since beacon {beacon} already has alert {other} open"
  }

  Answer { refusals: [message] }
}

fn show_history(alert: Alert, stored: Alerts) -> Answer {
  Answer { output: report.history(alert, stored) }
}

fn show_track(alert: Alert, stored: Alerts) -> Answer {
  track = alert.track()
    else return Answer { refusals: ["alert {alert.id} is ambiguous, so it has no track"] }
  Answer { output: report.track_listing(alert, track, stored) }
}

fn ingest(folder: Path, files: [cli.File]) -> Answer {
  // The store gets just the passes that were read, and the output is made from what it returned.
  claim if succeeds {
    read_passes.calls.size == files.size
      and last store.ingest(folder, fed) returned ingested
      and result.output == acknowledge(fed, ingested.0, ingested.1).output
      and (every pass in fed {
        any read_passes returned found { found.has(pass) }
      })
      and every read_passes returned found {
        every pass in found { ingested.0.has_pass(pass.id) }
      }
  }

  var unread = List<Text>(), fed = List<Pass>()
  for index, file in files {
    invariant read_passes.calls.size == index
    invariant every pass in fed {
      any read_passes returned found { found.has(pass) }
    }

    invariant every read_passes returned found {
      every pass in found { fed.has(pass) }
    }

    fed.append(read_passes(file, edit unread))
  }

  (stored, are_new) = store.ingest(folder, fed)
  answer = acknowledge(fed, stored, are_new)
  Answer { output: answer.output, refusals: unread + answer.refusals }
}

// Acknowledges each pass, and then shows the alerts that they belong to.
fn acknowledge(fed: [Pass], stored: Alerts, are_new: [Bool]) -> Answer {
  proved require are_new.size == fed.size and every pass in fed { stored.has_pass(pass.id) }

  var answer = Answer {}, touched = Set<AlertId>()
  for index, pass in fed {
    (id, first_report) = stored.find_pass(pass.id) else panic("an ingested pass is in an alert")
    _ = touched.add(id)
    subject = "pass {pass.id.name} of beacon {pass.id.beacon}"
    if are_new[index] {
      answer.output.add("{subject}: recorded in alert {id}\n")
    } else if pass.is_same_report(first_report) {
      answer.output.add("{subject}: already in alert {id}\n")
    } else {
      answer.refusals.push("{subject}: alert {id} has it with other data, which stands")
    }
  }

  for id in touched {
    answer.output.add(report.summary(stored.all[id - 1], stored))
  }

  answer
}

fn read_passes(file: cli.File, edit refusals: List<Text>) -> List<Pass> {
  contents = io.read(file.path()) catch e {
    refusals.push(e.unquoted())
    return []
  }

  parsed = pass_file.parse(contents)
  for line in parsed.bad_lines { refusals.push("{file.text()}:{line.number}: {line.reason}") }
  parsed.passes
}

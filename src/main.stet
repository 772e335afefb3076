// The command that a duty officer runs.
import cli
import error
import io
import store
import system
import alerts/alert { AlertId }
import alerts/passes { Pass }
import alerts/tracking { Knots }
import server/wal
import store/log
import store/tally
import ./pass_file
import ./report { Answer }

// Merges satellite passes of distress beacons into alerts.
data Options {
  data: cli.File?,  // the folder that keeps the alerts (default: data)
  command: Command,
}

type Command =
  | ingest(files: Files)                 // record the passes in these files
  | open                                 // list the open alerts
  | ambiguous                            // list the open alerts that no pass has settled
  | history(alert: AlertId)              // show each pass of one alert
  | track(alert: AlertId)                // follow a settled alert's beacon from pass to pass
  | speed(alert: AlertId, knots: Knots)  // set the top speed that an alert's track allows
  | close(alert: AlertId)                // close an alert that a rescue team has taken over
  | reopen(alert: AlertId)               // make a closed alert open again

type Files = List<cli.File> where it.size > 0

Options is cli.Cli { data as "--data FOLDER", command as "COMMAND" }

// A command writes at most one record, which the next won't refuse, and no other file but the
// tally.
claim before wal.BlockingLog.append(_, record) { log.is_fit_to_append(record) }
claim before wal.BlockingLog.append(_, _) { wal.BlockingLog.append never called }

// The tally never runs ahead of the log, so a crash can't look like damage.
claim before tally.save(_, count) { log.is_safe_count(count) }

claim never uses files except [
  files.read,
  io.make_folders,
  io.lock,
  wal.open_blocking,
  wal.BlockingLog.append,
  tally.save,
]

// Nothing but help is printed until the store has returned, and then just the command's answer.
claim before io.write_stdout(text) { last run returned answer and text == answer.output.bytes }
claim never uses Stdout except [io.write_stdout, cli.read, cli.report]

fn main() -> u8 {
  options = cli.read<Options>("beacons") catch e { return cli.report(e) }
  folder: Path = options.data?.path() else "data"
  answer = run(folder, options.command) catch e {
    return complain(3, match e {
      store.Problem(problem) => "{folder}: {problem.message}"
      error.Error(failure) => "{folder}: {failure.operator_message()}"
      io.Error(failure) => failure.unquoted()
    })
  }

  for refusal in answer.refusals { _ = complain(1, refusal) }
  io.write_stdout(answer.output) catch e { return complain(3, "the output is incomplete: {e}") }
  if answer.refusals.is_empty() { 0 } else { 1 }
}

fn complain(exit_code: u8, message: Str) -> u8 {
  io.report(exit_code, "beacons: {system.unquoted_line(message)}")
}

fn run(folder: Path, command: Command) -> Answer {
  // Each answer is made from the alerts that the store returned for this folder.
  claim if succeeds {
    match command {
      :ingest(files) => last ingest(used, given) returned answer
        and used == folder
        and identical(given, files)
        and result == answer
      :open =>
        last store.load(folder) returned stored and result.output == report.open_alerts(stored)
      :ambiguous =>
        last store.load(folder) returned stored and result.output == report.ambiguous_alerts(stored)
      :history(id) => last store.load(folder) returned stored
        and result.output
          == if stored.get(id) is some(alert) { report.history(alert, stored) } else { "" }
      :track(id) => last store.load(folder) returned stored
        and result.output
          == if stored.get(id) is some(alert) and alert.track() is some(track) {
            report.track_listing(alert, track, stored)
          } else {
            ""
          }
      :speed(id, knots) => last store.set_speed(folder, id, knots) returned outcome
        and result.output
          == if outcome.stored.get(id) is some(alert) and alert.is_open() {
            report.summary(alert, outcome.stored)
          } else {
            ""
          }
      :close(id) => last store.close(folder, id) returned outcome
        and result.output
          == if outcome.stored.get(id) is some(alert) {
            report.summary(alert, outcome.stored)
          } else {
            ""
          }
      :reopen(id) => last store.reopen(folder, id) returned outcome
        and result.output
          == if outcome.stored.get(id) is some(alert) and alert.is_open() {
            report.summary(alert, outcome.stored)
          } else {
            ""
          }
    }
  }

  claim if command is not :reopen(_) { store.reopen never called }

  match command {
    :ingest(files) => ingest(folder, files)
    :open => Answer { output: report.open_alerts(store.load(folder)) }
    :ambiguous => Answer { output: report.ambiguous_alerts(store.load(folder)) }
    :history(id) => report.answer_history(store.load(folder), id)
    :track(id) => report.answer_track(store.load(folder), id)
    :speed(id, knots) => report.answer_change(store.set_speed(folder, id, knots), id)
    :close(id) => report.answer_change(store.close(folder, id), id)
    :reopen(id) => report.answer_change(store.reopen(folder, id), id)
  }
}

fn ingest(folder: Path, files: [cli.File]) -> Answer {
  // The store gets just the passes that were read, and the output is made from what it returned.
  claim if succeeds {
    read_passes.calls.size == files.size
      and last store.ingest(folder, fed) returned ingested
      and result.output == report.acknowledge(fed, ingested.0, ingested.1).output
      and (every pass in fed {
        any read_passes returned found { found.has(pass) }
      })
      and every read_passes returned found {
        every pass in found { ingested.0.has_pass(pass.id) }
      }
  }

  var unread = List<Text>(), fed = List<Pass>()
  for index, file in files {
    invariant read_passes.calls.size == index
    invariant every pass in fed {
      any read_passes returned found { found.has(pass) }
    }

    invariant every read_passes returned found {
      every pass in found { fed.has(pass) }
    }

    fed.append(read_passes(file, edit unread))
  }

  (stored, are_new) = store.ingest(folder, fed)
  answer = report.acknowledge(fed, stored, are_new)
  Answer { output: answer.output, refusals: unread + answer.refusals }
}

fn read_passes(file: cli.File, edit refusals: List<Text>) -> List<Pass> {
  contents = io.read(file.path()) catch e {
    refusals.push(e.unquoted())
    return []
  }

  parsed = pass_file.parse(contents)
  for line in parsed.bad_lines { refusals.push(report.bad_line(file.text(), line)) }
  parsed.passes
}

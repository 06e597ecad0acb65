// teapool SEASON [EVENTS] [--json] [--handover]
//
// It saves nothing: each run declares the season, and then replays its events in order.
import cli
import io
import json { Json }
import system
import ./layout
import ./report { Event, Report }
import ./teapool/teapool { Season }

// Revises a tea cooperative's declared payout, and carries the differences into later payments.
data Options {
  season: cli.File,   // the season's records, as JSON
  events: cli.File?,  // what has happened since its declaration, as JSON
  as_json: Bool,      // print JSON in place of tables
  handover: Bool,     // print only the last handover that the season made, as JSON
}

Options is cli.Cli { season as "SEASON", events as "EVENTS", as_json as "--json" }

// The ways that a run can fail. Each one holds the message for the user.
type Failure = refused(Text) | read_failed(Text) | write_failed(Text)

fn read_json<T: Json + Owned>(file: cli.File) -> T {
  contents = io.read(file.path()) catch e { fail Failure.read_failed("{e}") }

  // A misspelled field would otherwise take its default, and change what's paid.
  json.decode_strict<T>(contents) catch e { fail Failure.refused("{file.path().display()}: {e}") }
}

fn render(answer: Report, options: Options) -> Text {
  if options.handover {
    handover = answer.last_handover()
      else fail Failure.refused("the season hasn't been closed, so it has no handover")
    return json.encode(handover) + "\n"
  }

  if options.as_json { json.encode(answer) + "\n" } else { layout.text(answer) }
}

fn run(options: Options) {
  season = read_json<Season>(options.season)
  events = if options.events is some(file) { read_json<List<Event>>(file) } else { [] }
  answer = Report(season, events) catch e { fail Failure.refused("{e.place}: {e.why}") }

  output = render(answer, options)
  io.with_stdout(add => add(output)) catch e {
    fail Failure.write_failed("the output is incomplete: {e.text()}")
  }
}

fn report_error(exit_code: u8, message: Str) -> u8 {
  io.report(exit_code, "teapool: {system.unquoted_line(message)}")
}

fn main() -> u8 {
  options = cli.read<Options>("teapool") catch e { return cli.report(e) }
  run(options) catch failure {
    return match failure {
      :refused(message) => report_error(1, message)
      :read_failed(message) => report_error(2, message)
      :write_failed(message) => report_error(3, message)
    }
  }

  0
}

// The command line. This is the only module that reads or prints.
import cli
import io
import ./auction
import ./catch_up { CatchUp }
import ./conflict { Conflict }
import ./entry { Entry }
import ./feed
import ./lot { Lot }
import ./message
import ./notes
import ./problem { BadLine, Place }
import ./recording { Line }
import ./shortfall { Shortfall }
import ./stops
import ./warning { Warning }

// Decodes the feed of a falling-price fish auction clock. Pools the messages of every FILE into
// one feed, or reads standard input if there's none.
type Command =
  | notes(NotesOptions)    // print each buyer's sale note
  | stops(FileOptions)     // print the price and the remaining boxes at every stop
  | catch_up(JoinOptions)  // print the messages that a display needs to join in the middle of a lot
  | merge(FileOptions)     // print the pooled feed, for the archive

data FileOptions { files: List<cli.File> }

// A buyer's name may begin with a dash, and `cli.AnyText` lets `--buyer` take one that does. Keep
// the `where` on the whole record, because on the buyer's own type it makes cli refuse such a name.
data NotesOptions {
  files: List<cli.File>,
  buyer: cli.AnyText?,  // print only this buyer's note
}
  where if buyer is some(name) { message.is_name(name.text()) } else { true },
    "--buyer must be one word, other than ?, with no control characters"

data JoinOptions {
  files: List<cli.File>,
  at: message.Number?,  // join just after message N, and not at the end of the feed
}

Command is cli.Cli
FileOptions is cli.Cli { files as "FILE" }
NotesOptions is cli.Cli { files as "FILE", buyer as "--buyer NAME" }
JoinOptions is cli.Cli { files as "FILE", at as "--at N" }

fn Command.files(self) -> [cli.File] {
  match self {
    :notes(options) => options.files
    :stops(options) | :merge(options) => options.files
    :catch_up(options) => options.files
  }
}

const exit_incomplete: u8 = 1
const exit_refused: u8 = 2
const exit_output_lost: u8 = 3
const exit_reader_gone: u8 = 141  // What a shell reports for a closed pipe.

data Outcome { output: Text, warnings: List<Warning> }

fn read_feed(files: [cli.File]) -> List<Entry> {
  if files.is_empty() { return feed.parse(io.stdin().read_all()) }

  var lines = List<Line>()
  for index, file in files {
    lines.append(recording.parse(io.reader(file.path()).read_all(), index))
  }

  feed.pool(lines)
}

fn report_on<E>(
  files: [cli.File],
  report: fn([Entry], [Lot], Shortfall) -> Text fails E,
) -> Outcome {
  entries = read_feed(files)
  lots = auction.decode(entries)
  shortfall = Shortfall(entries, lots)
  Outcome { output: report(entries, lots, shortfall), warnings: shortfall.warnings() }
}

fn run(command: Command) -> Outcome {
  // No warning is printed while the feed can still be refused.
  claim io.print_error never called

  match command {
    :notes(options) => report_on(options.files, (_, lots, shortfall) => {
      match options.buyer {
        some(name) => notes.report_for(lots, name.text(), shortfall)
        none => notes.report(lots, shortfall)
      }
    })
    :stops(options) => report_on(options.files, (_, lots, _) => stops.report(lots))
    :merge(options) => report_on(options.files, (entries, _, _) => feed.encode(entries))
    :catch_up(options) => {
      replay = CatchUp(read_feed(options.files), options.at)
      Outcome { output: replay.encode(), warnings: replay.warnings() }
    }
  }
}

fn describe_place(place: Place, files: [cli.File]) -> Text {
  line = "line {place.line_number}"
  if files.size > 1 { "{files[place.file]}, {line}" } else { line }
}

fn describe_line(line: Line, files: [cli.File]) -> Text {
  span = line.message.span
  noun = if span.size() == 1 { "message" } else { "messages" }
  "{noun} {span} ({describe_place(line.place, files)})"
}

fn describe_conflict(found: Conflict, files: [cli.File]) -> Text {
  (one, other) = (describe_line(found.one, files), describe_line(found.other, files))
  "conflict between {one} and {other}: {found.reason.message}"
}

fn warn(text: Str) { io.print_error("fishclock: {text}") }

// Returns an exit code if the output couldn't be written. Even a closed pipe doesn't end the
// program here, since the warnings are still to come.
fn write_output(output: Str) -> u8? {
  io.write_stdout(output) catch e {
    if e.reason is :closed { return exit_reader_gone }
    warn("the output is incomplete: {e}")
    return exit_output_lost
  }

  none
}

// Prints the output and its warnings, and returns the exit code. A late beginning is reported
// above the output, where the earlier lots would have been.
fn print(outcome: Outcome) -> u8 {
  for warning in outcome.warnings {
    if warning is :begins_late(_) { warn(warning.text()) }
  }

  write_failure = write_output(outcome.output)
  for warning in outcome.warnings {
    if warning is not :begins_late(_) { warn(warning.text()) }
  }

  if write_failure is some(exit_code) { return exit_code }
  if outcome.warnings.any(warning => warning.means_incomplete()) { exit_incomplete } else { 0 }
}

fn main() -> u8 {
  command = cli.read<Command>("fishclock") catch e { return cli.report(e) }
  outcome = run(command) catch e {
    warn(match e {
      io.Error(error) => "{error}"
      BadLine(bad) => "{describe_place(bad.place, command.files())}: {bad.problem.message}"
      Conflict(found) => describe_conflict(found, command.files())
      catch_up.Unavailable(reason) => reason.message
      notes.TooMuchMoney(_) => "a buyer's total is too large to work out"
    })

    return exit_refused
  }

  print(outcome)
}

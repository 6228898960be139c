// The command line. This is the only module that reads or prints.
import cli
import io
import ./auction
import ./catch_up { CatchUp }
import ./caveats { Caveats }
import ./conflict { Conflict }
import ./feed
import ./gap { Gap }
import ./lot { Lot, gaps_in, late_start }
import ./message { Span }
import ./notes
import ./problem { BadLine, Place }
import ./recording { Line }
import ./stops

// Decodes the feed of a falling-price fish auction clock. Pools the messages of every FILE into
// one feed, or reads standard input if there's none.
type Command =
  | notes(Counter)  // print each buyer's sale note
  | stops(Source)   // print the price and the remaining boxes at every stop
  | catch_up(Join)  // print the messages that a display needs to join in the middle of a lot
  | merge(Source)   // print the pooled feed, for the archive

data Source { files: List<cli.File> }

// A name in the feed may begin with a dash. The rule is on the record, since a narrowed AnyText
// doesn't accept one.
data Counter {
  files: List<cli.File>,
  buyer: cli.AnyText?,  // print only this buyer's note
}
  where if buyer is some(name) { message.is_name(name.text()) } else { true },
    "--buyer must be one word, other than ?, with no control characters"

data Join {
  files: List<cli.File>,
  at: message.Number?,  // join just after message N, and not at the end of the feed
}

Command is cli.Cli
Source is cli.Cli { files as "FILE" }
Counter is cli.Cli { files as "FILE", buyer as "--buyer NAME" }
Join is cli.Cli { files as "FILE", at as "--at N" }

fn Command.files(self) -> [cli.File] {
  match self {
    :notes(counter) => counter.files
    :stops(source) | :merge(source) => source.files
    :catch_up(join) => join.files
  }
}

const exit_messages_lost: u8 = 1
const exit_refused: u8 = 2
const exit_output_lost: u8 = 3
const exit_reader_gone: u8 = 141  // What a shell reports for a closed pipe.

// A feed may begin late, as a catch-up does, or stop short of its end, as in mid-morning. Each is
// worth a warning, but neither is a loss.
data Outcome {
  output: Text,
  losses: List<Text>,
  late_start: message.Number? = none,
  no_end_after: message.Number? = none,
}

fn describe_losses(gaps: [(Span, Gap)]) -> List<Text> {
  gaps.map(((span, gap)) => {
    loss = if span.size() == 1 { "message {span} was lost" } else { "messages {span} were lost" }
    if gap.may_hold_whole_sale() { "{loss}, so whole sales may be missing" } else { loss }
  })
}

fn describe_omissions(replay: CatchUp) -> List<Text> {
  var omissions = describe_losses(replay.gaps)
  if replay.skipped_range is some(span) {
    omissions.push("messages {span} are one range of ticks, so the catch-up ends before them")
  }

  if not replay.missing_fields.is_empty() {
    fields = replay.missing_fields.join(", ")
    omissions.push("the catch-up's lot leaves out what isn't known: {fields}")
  }

  omissions
}

fn no_end_after(entries: [feed.Entry]) -> message.Number? {
  last = try entries.last()
  if last.message.signal is :end { none } else { last.message.span.last }
}

fn read_feed(files: [cli.File]) -> List<feed.Entry> {
  if files.is_empty() { return feed.parse(io.stdin().read_all()) }

  var lines = List<Line>()
  for index, file in files {
    lines.append(recording.parse(io.reader(file.path()).read_all(), index))
  }

  feed.pool(lines)
}

fn report_on<E>(files: [cli.File], report: fn([feed.Entry], [Lot]) -> Text fails E) -> Outcome {
  entries = read_feed(files)
  lots = auction.decode(entries)
  var losses = describe_losses(gaps_in(lots))
  if entries.last() is some(last) and last.message.signal is :stop(_) {
    losses.push("the feed ends before the take for sale {last.message.span}")
  }

  Outcome {
    output: report(entries, lots),
    losses,
    late_start: late_start(lots),
    no_end_after: no_end_after(entries),
  }
}

fn run(command: Command) -> Outcome {
  // No warning is printed while the feed can still be refused.
  claim io.print_error never called

  match command {
    :notes(counter) => report_on(counter.files, (entries, lots) => {
      caveats = Caveats(entries, lots)
      match counter.buyer {
        some(name) => notes.report_for(lots, name.text(), caveats)
        none => notes.report(lots, caveats)
      }
    })
    :stops(source) => report_on(source.files, (_, lots) => stops.report(lots))
    :merge(source) => report_on(source.files, (entries, _) => feed.encode(entries))
    :catch_up(join) => {
      replay = CatchUp(read_feed(join.files), join.at)
      Outcome { output: replay.encode(), losses: describe_omissions(replay) }
    }
  }
}

fn describe_place(place: Place, files: [cli.File]) -> Text {
  line = "line {place.line_number}"
  if files.size > 1 { "{files[place.file]}, {line}" } else { line }
}

fn describe_line(line: Line, files: [cli.File]) -> Text {
  span = line.message.span
  noun = if span.size() == 1 { "message" } else { "messages" }
  "{noun} {span} ({describe_place(line.place, files)})"
}

fn describe_conflict(found: Conflict, files: [cli.File]) -> Text {
  (one, other) = (describe_line(found.one, files), describe_line(found.other, files))
  "conflict between {one} and {other}: {found.reason.message}"
}

fn warn(text: Str) { io.print_error("fishclock: {text}") }

// Returns an exit code if the output couldn't be written. Even a closed pipe doesn't end the
// program here, since the warnings are still to come.
fn write_output(output: Str) -> u8? {
  io.write_stdout(output) catch e {
    if e.reason is :closed { return exit_reader_gone }
    warn("the output is incomplete: {e}")
    return exit_output_lost
  }

  none
}

fn main() -> u8 {
  command = cli.read<Command>("fishclock") catch e { return cli.report(e) }
  outcome = run(command) catch e {
    warn(match e {
      io.Error(error) => "{error}"
      BadLine(bad) => "{describe_place(bad.place, command.files())}: {bad.problem.message}"
      Conflict(found) => describe_conflict(found, command.files())
      catch_up.Unavailable(reason) => reason.message
      notes.TooMuchMoney(_) => "a buyer's total is too large to work out"
    })

    return exit_refused
  }

  if outcome.late_start is some(number) {
    warn("the feed begins at message {number}, so earlier lots aren't shown")
  }

  write_failure = write_output(outcome.output)
  for loss in outcome.losses { warn(loss) }
  if outcome.no_end_after is some(number) {
    warn("the feed has no end, so messages after {number} may be missing")
  }

  if write_failure is some(exit_code) { return exit_code }
  if outcome.losses.is_empty() { 0 } else { exit_messages_lost }
}

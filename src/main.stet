// The command line. This is the only module that reads or prints.
import cli
import io
import ./auction
import ./feed
import ./lot { Lot }
import ./notes
import ./problem { BadLine }
import ./stops

// Decodes the feed of a falling-price fish auction clock. Reads standard input if there's no FILE.
type Command =
  | notes(Source)  // print each buyer's sale note
  | stops(Source)  // print the price and the remaining boxes at every stop

data Source { file: cli.File? }

Command is cli.Cli
Source is cli.Cli { file as "FILE" }

const exit_messages_lost: u8 = 1
const exit_refused: u8 = 2
const exit_output_lost: u8 = 3

data Outcome { output: Text, losses: List<Text> }

fn describe_losses(lots: [Lot]) -> List<Text> {
  var losses = List<Text>()
  for lot in lots {
    for event in lot.events {
      :lost(span, gap) = event.what else continue
      loss = if span.size() == 1 { "message {span} was lost" } else { "messages {span} were lost" }
      losses.push(
        if gap.may_hold_whole_sale() { "{loss}, so whole sales may be missing" } else { loss }
      )
    }
  }

  losses
}

fn run(command: Command) -> Outcome {
  source = match command {
    :notes(named) | :stops(named) => named
  }

  entries = feed.parse(io.reader_or_stdin(source.file?.path()).read_all())
  lots = auction.decode(entries)
  output = match command {
    :notes(_) => notes.report(lots)
    :stops(_) => stops.report(lots)
  }

  Outcome { output, losses: describe_losses(lots) }
}

fn warn(text: Str) { io.print_error("fishclock: {text}") }

fn main() -> u8 {
  command = cli.read<Command>("fishclock") catch e { return cli.report(e) }
  outcome = run(command) catch e {
    warn(match e {
      io.Error(error) => "{error}"
      BadLine(bad) => "line {bad.line_number}: {bad.problem.message}"
      notes.TooMuchMoney(_) => "a buyer's total is too large to work out"
    })

    return exit_refused
  }

  io.with_stdout(add => add(outcome.output)) catch e {
    warn("the output is incomplete: {e}")
    return exit_output_lost
  }

  for loss in outcome.losses { warn(loss) }
  if outcome.losses.is_empty() { 0 } else { exit_messages_lost }
}

// The command line. This is the only module that reads or prints.
import cli
import io
import ./auction
import ./feed
import ./notes
import ./problem { BadLine }
import ./stops

// Decodes the feed of a falling-price fish auction clock. Reads standard input if there's no FILE.
type Command =
  | notes(Source)  // print each buyer's sale note
  | stops(Source)  // print the price and the remaining boxes at every stop

data Source { file: cli.File? }

Command is cli.Cli
Source is cli.Cli { file as "FILE" }

const exit_refused: u8 = 2
const exit_output_lost: u8 = 3

fn run(command: Command) -> Text {
  source = match command {
    :notes(named) | :stops(named) => named
  }

  entries = feed.parse(io.reader_or_stdin(source.file?.path()).read_all())
  lots = auction.decode(entries)
  match command {
    :notes(_) => notes.report(lots)
    :stops(_) => stops.report(lots)
  }
}

fn warn(text: Str) { io.print_error("fishclock: {text}") }

fn main() -> u8 {
  command = cli.read<Command>("fishclock") catch e { return cli.report(e) }
  output = run(command) catch e {
    warn(match e {
      io.Error(error) => "{error}"
      BadLine(bad) => "line {bad.line_number}: {bad.problem.message}"
      notes.TooMuchMoney(_) => "a buyer's total is too large to work out"
    })

    return exit_refused
  }

  io.with_stdout(add => add(output)) catch e {
    warn("the output is incomplete: {e}")
    return exit_output_lost
  }

  0
}

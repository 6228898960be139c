// Samples and helpers for the tests that run the real main on a simulated machine.
import random
import server/scenarios { CommandResult, run_command, write_file }
import ../helpers { as_feed, feed_of, first_lot }
import ../main
import ../witness { Silence }

pub const morning: Str = embed "../../examples/morning.feed"

pub fn morning_without(first: Int, last: Int) -> Text {
  lines = morning.lines()
  (lines[..first - 1] + lines[last..]).join("\n") + "\n"
}

pub const joining_at_17 = """
  16 lot 8 species=haddock grade=A vessel=Tern boxes=6 price=41.00 step=0.25
  17 start

  """

pub const sale_to_anna = "2 start, 3 tick 12, 4 stop anna, 5 take 4"

pub const three_ticks = "2 start, 3 tick, 4 tick, 5 tick, 6 stop anna, 7 take 4, 8 end"

pub const anna_billed = """
  Sale note for anna
  sale  lot  species  grade  vessel  boxes  price  amount  status
     4    7  cod      A      Tern        4  57.00  228.00  confirmed
  Total due: 228.00

  """

pub fn with_tool(scene: fn()) {
  scenarios.run(main.main, autostart: false, files: [("morning", morning)], scene)
}

// Writes a recording of these messages, which have commas between them.
pub fn record(name: Str, messages: Str) { write_file(name, feed_of(messages)) }

// Shuffles the lines into the files x, y and z. Each goes in once or twice.
pub fn scatter(lines: [Text], seed: u64) {
  var rng = random.new(seed), files: List<List<Text>> = [[], [], []]
  for line in lines {
    for _ in 0..rng.between(1, 2) { files[rng.below(3)].push(line) }
  }

  for index, name in ["x", "y", "z"] {
    rng.shuffle(edit files[index])
    write_file(name, as_feed(files[index]))
  }
}

// Runs `notes` on the first lot's message, and then these messages, which have commas between them.
pub fn notes_after(messages: Str) -> CommandResult {
  run_command("notes", input: feed_of("{first_lot}, {messages}"))
}

pub fn refused(reason: Str) -> CommandResult {
  CommandResult { exit_code: 2, stderr: "fishclock: {reason}\n" }
}

pub fn no_end_warning(last: Int) -> Text {
  "fishclock: the feed has no end, so messages after {last} may be missing\n"
}

pub fn warning_for(silence: Silence) -> Text {
  (first, last) = (silence.first, silence.last)
  loss = if first == last {
    "message {first} was lost"
  } else {
    "messages {first}-{last} were lost"
  }

  if silence.could_hide_sale() { "{loss}, so whole sales may be missing" } else { loss }
}

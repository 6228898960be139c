// These tests run the real main on a simulated machine.
import server/scenarios { CommandResult, run_command, start_command }

const morning: Str = embed "../examples/morning.feed"

fn with_tool(scene: fn()) {
  scenarios.run(main, autostart: false, files: [("morning", morning)], scene)
}

fn refused(reason: Str) -> CommandResult {
  CommandResult { exit_code: 2, stderr: "fishclock: {reason}\n" }
}

test "notes prints a note for each buyer" with scenarios {
  stdout = """
    Sale note for anna
    sale  lot  species  grade  vessel  boxes  price  amount  status
       4    7  cod      A      Tern        4  57.00  228.00  confirmed
      19    8  haddock  A      Tern        6  40.25  241.50  confirmed
    Total due: 469.50

    Sale note for bram
    sale  lot  species  grade  vessel  boxes  price  amount  status
       9    7  cod      A      Tern        6  56.50       -  void
      14    7  cod      A      Tern        5  56.00  280.00  confirmed
    Total due: 280.00

    """
  with_tool(() => {
    expect run_command("notes morning") == CommandResult { stdout }
    expect run_command("notes", input: morning) == CommandResult { stdout }
    expect run_command("notes", input: "") == CommandResult {}
  })
}

test "bad input prints only the reason" with scenarios {
  with_tool(() => {
    expect run_command("notes x") == refused("\"x\": no such file or folder")
    expect run_command("notes", input: morning.replace("take 5", "take 7"))
      == refused("line 15: the lot has fewer boxes left than that")
    expect run_command("").exit_code == 2
    expect run_command("--help").stdout.contains("usage")
  })
}

test "an amount or a total that doesn't fit is refused" with scenarios {
  // Anna buys four boxes and then six, so at the second price only her total is too large.
  price = each("90000000000000000", "10000000000000000")
  input = morning.replace("60.00", price).replace("41.00", price)
  with_tool(() => {
    expect run_command("notes", input: input) == refused("a buyer's total is too large to work out")
  })
}

test "damaged input is decoded or refused, without a panic" (position: u16, new_byte: u8?) {
  var input = copy morning.bytes
  index = Int(position) % input.size
  if new_byte is some(byte) { input[index] = byte } else { input.truncate(index) }
  lots = auction.decode(feed.parse(input)) catch _ { return }
  _ = notes.report(lots)
}

test "a reader that goes away ends the tool with 141" with scenarios {
  with_tool(() => {
    process = start_command("notes morning")
    process.close_output()
    expect process.wait_for_exit(1m) == 141
  })
}

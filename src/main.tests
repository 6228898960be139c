// The command as a whole: its reports on a whole feed, bad input, and output that isn't read. The
// other tests that run the real main are in end_to_end/, with a file for each subject.
import server/scenarios { CommandResult, run_command, start_command, write_file }
import ./decoding { notes_unless_refused }
import ./harbor { Action, Outage }
import ./helpers { first_lot }
import ./witness { after_outages }
import ./end_to_end/scene {
  joining_at_17, morning, morning_without, no_end_warning, record, refused, sale_to_anna, with_tool,
}

test "notes prints a note for each buyer" with scenarios {
  stdout = """
    Sale note for anna
    sale  lot  species  grade  vessel  boxes  price  amount  status
       4    7  cod      A      Tern        4  57.00  228.00  confirmed
      19    8  haddock  A      Tern        6  40.25  241.50  confirmed
    Total due: 469.50

    Sale note for bram
    sale  lot  species  grade  vessel  boxes  price  amount  status
       9    7  cod      A      Tern        6  56.50       -  void
      14    7  cod      A      Tern        5  56.00  280.00  confirmed
    Total due: 280.00

    """
  with_tool(() => {
    expect run_command("notes morning") == CommandResult { stdout }
    expect run_command("notes", input: morning) == CommandResult { stdout }
    expect run_command("notes", input: "") == CommandResult {}
  })
}

test "stops prints the price and the boxes at every stop" with scenarios {
  stdout = """
    message  lot  event     start  step  ticks  price  buyer  boxes  sold  remaining
          1    7  lot                                            10     0         10
          4    7  sale      60.00  0.25     12  57.00  anna       4     4          6
          9    7  sale      58.00  0.25      6  56.50  bram       6    10          0
         11    7  void 9                               bram       6     4          6
         14    7  sale      58.00  0.25      8  56.00  bram       5     9          1
         16    8  lot                                             6     0          6
         19    8  sale      41.00  0.25      3  40.25  anna       6     6          0
         21    9  lot                                             6     0          6
         24    9  no buyer  41.00  0.25     40  31.00                   0          6

    """
  input = morning.replace("21 end", "21 lot 9\n22 start\n23 tick 40\n24 stop\n25 end")
  with_tool(() => {
    expect run_command("stops", input: input) == CommandResult { stdout }
  })
}

test "stops shows a round with no buyer, a void and a sale at 0.00" with scenarios {
  stdout = """
    message  lot  event     start  step  ticks  price  buyer  boxes  sold  remaining
          1    7  lot                                            10     0         10
          4    7  sale      60.00  0.25     12  57.00  anna       4     4          6
          8    7  no buyer  58.00  0.25      8  56.00                   4          6
          9    7  void 4                               anna       4     0         10
         12    7  sale       1.00  0.25      4   0.00  bram      10    10          0

    """
  unsold = "6 start 58.00, 7 tick 8, 8 stop"
  given_away = "10 start 1.00, 11 tick 4, 12 stop bram, 13 take 10"
  with_tool(() => {
    record("office", "{first_lot}, {sale_to_anna}, {unsold}, 9 void 4, {given_away}, 14 end")
    expect run_command("stops office") == CommandResult { stdout }
  })
}

test "bad input prints only the reason" with scenarios {
  with_tool(() => {
    expect run_command("notes x") == refused("\"x\": no such file or folder")
    expect run_command("notes", input: morning.replace("take 5", "take 7"))
      == refused("line 15: the lot has too few boxes left for this sale")
    expect run_command("").exit_code == 2
    expect run_command("--help").stdout.contains("usage")
  })
}

test "a garbled line refuses the feed, wherever it is" with scenarios {
  var lines = morning.lines()
  index = each(0..lines.size)
  lines[index] = "~~~"
  reason = "expected a message number from 1 up, or a range such as 3-9 before a tick"
  with_tool(() => {
    expect run_command("notes", input: lines.join("\n") + "\n")
      == refused("line {index + 1}: {reason}")
  })
}

test "an amount or a total that doesn't fit is refused" with scenarios {
  // Anna buys four boxes and then six, so at the second price only her total is too large.
  price = each("90000000000000000", "10000000000000000")
  input = morning.replace("60.00", price).replace("41.00", price)
  with_tool(() => {
    expect run_command("notes", input: input) == refused("a buyer's total is too large to work out")
  })
}

test "a feed that begins late and is refused prints only the reason" with scenarios {
  input = joining_at_17.replace("41.00", "90000000000000000") + "18 stop anna\n19 take 6\n"
  with_tool(() => {
    expect run_command("notes", input: input) == refused("a buyer's total is too large to work out")
  })
}

test "damaged input is decoded or refused, without a panic" (position: u16, new_byte: u8?) {
  var input = copy morning.bytes
  index = Int(position) % input.size
  if new_byte is some(byte) { input[index] = byte } else { input.truncate(index) }
  if notes_unless_refused(input) is none { return }
  _ = stops.report(auction.decode(feed.parse(input)))
}

test "a reader that goes away ends the tool with 141" with scenarios {
  with_tool(() => {
    process = start_command("notes morning")
    process.close_output()
    expect process.wait_for_exit(1m) == 141
  })
}

test "a reader that goes away doesn't hide that the feed has no end" with scenarios {
  with_tool(() => {
    write_file("cut", morning_without(6, 21))
    process = start_command("notes cut")
    process.close_output()
    expect process.wait_for_exit(1m) == 141
    expect process.stderr() == no_end_warning(5)
  })
}

test "the warnings are the same whether or not the output is read" (
  actions: [Action; 4],
  outages: List<Outage>,
  has_end: Bool,
) with scenarios {
  with_tool(() => {
    write_file("feed", after_outages(actions, outages, has_end).feed())
    for command in ["notes feed", "stops feed", "catch-up feed", "merge feed"] {
      process = start_command(command)
      process.close_output()
      expect process.wait_for_exit(1m) is not none
      expect process.stderr() == run_command(command).stderr
    }
  })
}

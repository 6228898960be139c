// `notes --buyer`: one buyer's note.
import server/scenarios { CommandResult, run_command, write_file }
import ../harbor { Action, Harbor }
import ../helpers { first_lot }
import ../recorders { Recorder }
import ./scene {
  anna_billed, morning, morning_without, record, refused, sale_to_anna, scatter, with_tool,
}

// What the clerk would cut out of the full printout.
fn cut_out_note(printout: Str, buyer: Str) -> Text? {
  for lines in printout.lines().split_where(line => line.is_empty()) {
    if lines.first() == "Sale note for {buyer}" { return lines.join("\n") + "\n" }
  }

  none
}

// Works out the caveats from the full printout of a feed that isn't empty, and from its warnings.
fn note_without_sales(buyer: Str, full: CommandResult) -> Text {
  unnamed = cut_out_note(full.stdout, "an unknown buyer") else ""
  var reasons = List<Text>()
  if full.stderr.contains("the feed begins at") { reasons.push("the feed begins late") }
  if full.stderr.contains("whole sales may be missing") or unnamed.contains("unresolved") {
    reasons.push("a sale may be missing")
  }

  if full.stderr.contains("the feed has no end") { reasons.push("the feed has no end") }
  if reasons.is_empty() {
    return "Sale note for {buyer}\nNo purchases.\nTotal due: 0.00\n"
  }

  "Sale note for {buyer}\nNo purchases found.\nTotal due: 0.00\nNot final: {reasons.join(", ")}\n"
}

test "--buyer prints just that buyer's note" with scenarios {
  stdout = """
    Sale note for bram
    sale  lot  species  grade  vessel  boxes  price  amount  status
       9    7  cod      A      Tern        6  56.50       -  void
      14    7  cod      A      Tern        5  56.00  280.00  confirmed
    Total due: 280.00

    """
  with_tool(() => {
    expect run_command("notes --buyer bram", input: morning) == CommandResult { stdout }
    expect run_command("notes --buyer bram morning") == CommandResult { stdout }
    expect run_command("notes --buyer anna --buyer bram morning") == CommandResult { stdout }
  })
}

test "one buyer's note has their unresolved sales" with scenarios {
  stdout = """
    Sale note for anna
    sale  lot  species  grade  vessel  boxes  price  amount  status
       4    7  cod      A      Tern        4      ?       ?  unresolved: price
      19    8  haddock  A      Tern        6  40.25  241.50  confirmed
    Total due: 241.50, not counting 1 unresolved sale

    """
  with_tool(() => {
    expect run_command("notes --buyer anna", input: morning_without(3, 3))
      == CommandResult { exit_code: 1, stdout, stderr: "fishclock: message 3 was lost\n" }
  })
}

test "a buyer with no sales gets a note, and the feed's warnings" with scenarios {
  stdout = "Sale note for cees\nNo purchases.\nTotal due: 0.00\n"
  with_tool(() => {
    expect run_command("notes --buyer cees", input: morning) == CommandResult { stdout }
    expect run_command("notes --buyer cees", input: morning_without(3, 3))
      == CommandResult { exit_code: 1, stdout, stderr: "fishclock: message 3 was lost\n" }
  })
}

test "a buyer whose sales were all voided gets the usual table" with scenarios {
  stdout = """
    Sale note for anna
    sale  lot  species  grade  vessel  boxes  price  amount  status
       4    7  cod      A      Tern        4  57.00       -  void
    Total due: 0.00

    """
  sale_to_bram = "7 start, 8 stop bram, 9 take 10"
  with_tool(() => {
    record(
      "office",
      "{first_lot}, 2 start, 4 stop anna, 5 take 4, 6 void 4, {sale_to_bram}, 10 end",
    )
    record("resent", "3 tick 12")
    expect run_command("notes office resent --buyer anna") == CommandResult { stdout }
  })
}

test "my note keeps a vessel that is spelled like another buyer" with scenarios {
  with_tool(() => {
    record("office", "{first_lot}, {sale_to_anna}, 6 start, 7 stop Tern, 8 take 1, 9 end")
    expect run_command("notes --buyer anna office") == CommandResult { stdout: anna_billed }
  })
}

test "--buyer matches the feed's spelling exactly" with scenarios {
  stdout = """
    Sale note for anna
    sale  lot  species  grade  vessel  boxes  price  amount  status
       7    7  cod      A      Tern        3  59.50  178.50  confirmed
    Total due: 178.50

    """
  sales = [
    "2 start, 3 stop Anna, 4 take 1",
    "5 start, 6 tick 2, 7 stop anna, 8 take 3",
    "9 start, 10 stop annabel, 11 take 2",
  ]
  with_tool(() => {
    record("office", "{first_lot}, {sales.join(", ")}, 12 end")
    expect run_command("notes --buyer anna office") == CommandResult { stdout }
  })
}

test "spellings that merely look alike are separate buyers" with scenarios {
  other = each("A\u{30a}se", "Åse\u{200b}")
  sales = "{sale_to_anna.replace("anna", "Åse")}, 6 start, 7 stop {other}, 8 take 1"
  with_tool(() => {
    record("office", "{first_lot}, {sales}, 9 end")
    expect run_command("notes --buyer Åse office")
      == CommandResult { stdout: anna_billed.replace("anna", "Åse") }
  })
}

test "--buyer takes any name that a feed can hold" with scenarios {
  name = each("Åse", "-x", "--help", "--", "#9", "??", "a=b")
  with_tool(() => {
    record("office", "{first_lot}, {sale_to_anna.replace("anna", name)}, 6 end")
    expect run_command("notes --buyer '{name}' office")
      == CommandResult { stdout: anna_billed.replace("anna", name) }
  })
}

test "a name that no feed can hold is a bad command line" with scenarios {
  name =
    each("?", "", " ", "anna ", "an unknown buyer", "a\tb", "a\nb", "a\u{1b}[2J", "de\u{a0}Wit")
  reason = "--buyer must be one word, other than ?, with no control characters (see --help)"
  with_tool(() => {
    expect run_command("notes --buyer '{name}'", input: morning) == refused(reason)
    expect run_command("notes --buyer '{name}'", input: morning_without(4, 4)) == refused(reason)
  })
}

test "a no-break space after a buyer's name refuses the feed" with scenarios {
  input = morning.replace("19 stop anna", "19 stop anna\u{a0}")
  with_tool(() => {
    expect run_command("notes --buyer anna", input: input)
      == refused("line 19: a name can't be empty, be ?, or hold white space or control characters")
  })
}

test "only notes takes --buyer" with scenarios {
  with_tool(() => {
    expect run_command("{each("stops", "catch-up", "merge")} morning --buyer anna")
      == refused("unknown option --buyer (see --help)")
  })
}

test "a contradiction in another buyer's sale refuses my note" with scenarios {
  oversold = "5 lot 8, 6 start, 7 stop bram, 8 take 11"
  with_tool(() => {
    record("office", "{first_lot}, 2 start, 3 stop anna, 4 take 4, {oversold}, 9 end")
    write_file("empty", "")
    reason = "line 8: the lot has too few boxes left for this sale"
    expect run_command("notes --buyer anna office") == refused(reason)
    expect run_command("notes --buyer anna empty office") == refused("office, {reason}")
  })
}

test "anyone's amount or total that doesn't fit refuses my note" with scenarios {
  // Only Anna buys at these prices. At the second, each of her amounts fits, but not their total.
  price = each("90000000000000000", "10000000000000000")
  input = morning.replace("60.00", price).replace("41.00", price)
  with_tool(() => {
    expect run_command("notes --buyer {each("anna", "bram", "cees")}", input: input)
      == refused("a buyer's total is too large to work out")
  })
}

test "--buyer gives my note from the full printout, warns or refuses alike, and names no rival" (
  actions: [Action; 8],
  has_end: Bool,
  recorders: [Recorder; 3],
  seed: u64,
) with scenarios {
  truth = Harbor(actions, has_end)
  with_tool(() => {
    scatter(recorders.flat_map(recorder => recorder.lines(truth)), seed)
    full = run_command("notes x y z")
    for buyer in harbor.buyers {
      mine = run_command("notes --buyer {buyer} x y z")
      if full.exit_code == 2 {
        expect mine == full
      } else {
        stdout = cut_out_note(full.stdout, buyer) else note_without_sales(buyer, full)
        expect mine == CommandResult { ..full, stdout }
      }

      for rival in harbor.buyers.filter(other => other != buyer) {
        expect not mine.stdout.contains(rival) and not mine.stderr.contains(rival)
      }
    }
  })
}

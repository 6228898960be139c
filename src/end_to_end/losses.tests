// What `notes` and `stops` make of lost messages.
import server/scenarios { CommandResult, run_command }
import ../auction
import ../feed
import ../harbor { Action, Outage }
import ../helpers { unpadded }
import ../shortfall { Shortfall }
import ../witness { after_outages }
import ./scene {
  anna_billed, morning_without, notes_after, refused, sale_to_anna, warning_for, with_tool,
}

const not_ended = "Not final: the feed has no end"

// Each row drops messages from the morning's feed, and gives a line of the notes that follows.
table Loss        | first: Int | last: Int | line: Str {
  tick            | 3          | 3         | "4 7 cod A Tern 4 ? ? unresolved: price"
  tick_total      | 3          | 3         | "Total due: 241.50, not counting 1 unresolved sale"
  tick_next_round | 3          | 3         | "14 7 cod A Tern 5 56.00 280.00 confirmed"
  start           | 2          | 2         | "4 7 cod A Tern 4 ? ? unresolved: price"
  stop            | 4          | 4         | "4 7 cod A Tern 4 57.00 ? unresolved: buyer"
  stop_heading    | 4          | 4         | "Sale note for an unknown buyer"
  boxes           | 5          | 5         | "4 7 cod A Tern ? 57.00 ? unresolved: boxes"
  void            | 11         | 11        | "9 7 cod A Tern 6 56.50 ? unresolved: may be void"
  lot             | 16         | 16        | "19 ? ? ? ? 6 ? ? unresolved: lot details, price"
  inherited       | 1          | 1         | "19 8 haddock ? ? 6 ? ? unresolved: lot details, price"
  whole_round     | 6          | 10        | "14 7 cod A Tern 5 56.00 280.00 confirmed"
}

test "a sale is unresolved if it depends on a lost message" with scenarios {
  loss = each(Loss.all)
  with_tool(() => {
    ran = run_command("notes", input: morning_without(loss.first, loss.last))
    expect ran.exit_code == 1
    expect unpadded(ran.stdout).has(loss.line)
  })
}

test "a void that was heard stays a void after a loss" with scenarios {
  with_tool(() => {
    ran = notes_after("2 start, 3 stop anna, 4 take 2, 5 void 3, 7 lot 8")
    expect unpadded(ran.stdout)[2..]
      == ["3 7 cod A Tern 2 60.00 - void", "Total due: 0.00", not_ended]
  })
}

test "a sale stays confirmed after a gap that is too short to hold its void" with scenarios {
  with_tool(() => {
    ran = notes_after("2 start, 3 stop anna, 4 take 2, 5 start, 6 tick, 9 tick, 10 stop, 11 lot 8")
    expect unpadded(ran.stdout)[2..]
      == ["3 7 cod A Tern 2 60.00 120.00 confirmed", "Total due: 120.00", not_ended]
  })
}

test "a sale stays confirmed if all that's unknown is a field that it doesn't use" with scenarios {
  lot = "3 lot 9 species=ling grade=B vessel=Skua step=1 {each("price=50", "boxes=5")}"
  with_tool(() => {
    ran = notes_after("{lot}, 4 start 40, 5 tick, 6 stop anna, 7 take 2")
    expect unpadded(ran.stdout)[2..]
      == ["6 9 ling B Skua 2 39.00 78.00 confirmed", "Total due: 78.00", not_ended]
  })
}

test "a void can't name a gap that is too short to hold a sale" with scenarios {
  with_tool(() => {
    expect notes_after("3 void 2") == refused("line 2: the void names no buyer's stop in this lot")
  })
}

test "a gap between lots hides one only if their numbers don't follow on" with scenarios {
  stdout = """
    Sale note for anna
    sale  lot  species  grade  vessel  boxes  price  amount  status
       6    8  cod      A      Tern        1  59.50   59.50  confirmed
      13   11  ?        ?      ?           2  49.00       ?  unresolved: lot details
    Total due: 59.50, not counting 1 unresolved sale

    """
  stderr = "fishclock: message 2 was lost\nfishclock: message 9 was lost\n"
  lots = [
    "3 lot 8 boxes=5, 4 start, 5 tick 2, 6 stop anna, 7 take 1",
    "8 lot 9",
    "10 lot 11 price=50.00 step=1.00, 11 start, 12 tick, 13 stop anna, 14 take 2",
  ]
  with_tool(() => {
    expect notes_after("{lots.join(", ")}, 15 end")
      == CommandResult { exit_code: 1, stdout, stderr }
  })
}

test "notes are in the order of their names' bytes, with the unknown buyer's last" with scenarios {
  stdout = """
    Sale note for Bram
    sale  lot  species  grade  vessel  boxes  price  amount  status
      11    7  cod      A      Tern        5  58.00  290.00  confirmed
    Total due: 290.00
    Not final: a sale may be missing

    Sale note for anna
    sale  lot  species  grade  vessel  boxes  price  amount  status
       3    7  cod      A      Tern        2  60.00  120.00  confirmed
    Total due: 120.00
    Not final: a sale may be missing

    Sale note for an unknown buyer
    sale  lot  species  grade  vessel  boxes  price  amount  status
       7    7  cod      A      Tern        3  59.00       ?  unresolved: buyer
    Total due: 0.00, not counting 1 unresolved sale

    """
  sales = [
    "2 start, 3 stop anna, 4 take 2",
    "5 start, 6 tick 4, 8 take 3",
    "9 start, 10 tick 8, 11 stop Bram, 12 take 5",
  ]
  with_tool(() => {
    expect notes_after("{sales.join(", ")}, 13 end")
      == CommandResult { exit_code: 1, stdout, stderr: "fishclock: message 7 was lost\n" }
  })
}

test "a sale is unresolved if its void may have been lost just before the end" with scenarios {
  stdout = """
    Sale note for anna
    sale  lot  species  grade  vessel  boxes  price  amount  status
       4    7  cod      A      Tern        4  57.00       ?  unresolved: may be void
    Total due: 0.00, not counting 1 unresolved sale

    """
  with_tool(() => {
    expect notes_after("{sale_to_anna}, 7 end")
      == CommandResult { exit_code: 1, stdout, stderr: "fishclock: message 6 was lost\n" }
  })
}

test "a gap before the end leaves an earlier lot's sale confirmed" with scenarios {
  stdout = "{anna_billed}Not final: a sale may be missing\n"
  stderr = "fishclock: messages 7-9 were lost, so whole sales may be missing\n"
  with_tool(() => {
    expect notes_after("{sale_to_anna}, 6 lot 8, 10 end")
      == CommandResult { exit_code: 1, stdout, stderr }
  })
}

test "stops has a row for a gap before the end, and none for the end" with scenarios {
  stdout = """
    message  lot  event   start  step  ticks  price  buyer  boxes  sold  remaining
          1    7  lot                                          10     0         10
          4    7  sale    60.00  0.25     12  57.00  anna       ?     ?          ?
          5    7  lost 5                                              ?          ?

    """
  with_tool(() => {
    expect run_command("stops", input: morning_without(5, 21) + "6 end\n")
      == CommandResult { exit_code: 1, stdout, stderr: "fishclock: message 5 was lost\n" }
  })
}

test "lost messages are reported" with scenarios {
  with_tool(() => {
    expect run_command("notes", input: morning_without(3, 3)).stderr
      == "fishclock: message 3 was lost\n"
    ran = run_command("stops", input: morning_without(6, 10))
    expect ran.stderr == "fishclock: messages 6-10 were lost, so whole sales may be missing\n"
    expect ran.stdout.lines()[3].words().list() == ["6", "7", "lost", "6-10", "?", "?"]
  })
}

test "each gap gets one warning, which says if it could hide a sale" (
  actions: List<Action>,
  outages: List<Outage>,
) {
  witness = after_outages(actions, outages, has_end: each(false, true))
  expected = witness.silences.map(silence => warning_for(silence))
  entries = feed.parse(witness.feed())
  warnings = Shortfall(entries, auction.decode(entries)).warnings()
  losses = warnings.filter(warning => warning is :lost(_, _))
  expect losses.map(warning => warning.text()) == expected
}

// Feeds that begin late or have no end, and notes that aren't final.
import server/scenarios { CommandResult, run_command }
import ../harbor { Action, Harbor, Outage }
import ../helpers { first_lot }
import ../witness { Witness }
import ./scene {
  anna_billed, joining_at_17, morning_without, no_end_warning, notes_after, refused, sale_to_anna,
  with_tool,
}

fn expect_warning_unless_whole(witness: Witness, command: Str) {
  ran = run_command(command, input: witness.feed())
  expect ran.stderr.is_empty()
    == (witness.heard.is_empty() or witness.heard == witness.truth.numbers())

  last = witness.heard.last() else return
  expect ran.stderr.ends_with(no_end_warning(last)) == (witness.turn(last) != :end)
  expect ran.exit_code
    == if witness.silences.is_empty() and witness.turn(last) != :stop { 0 } else { 1 }
}

test "a whole feed gets no warning, and blank lines and comments may follow its end"
    with scenarios {
  with_tool(() => {
    expect notes_after("{sale_to_anna}, 6 end, , # closed") == CommandResult { stdout: anna_billed }
  })
}

test "a feed that begins just one message late gets a warning" with scenarios {
  stderr =
    "fishclock: the feed begins at message 2, so earlier lots aren't shown\n" + no_end_warning(2)
  with_tool(() => {
    expect run_command("notes", input: "2{first_lot[1..]}\n") == CommandResult { stderr }
  })
}

test "a feed that begins with a catch-up has lost nothing" with scenarios {
  stderr =
    "fishclock: the feed begins at message 16, so earlier lots aren't shown\n" + no_end_warning(17)
  with_tool(() => {
    expect run_command("notes", input: joining_at_17) == CommandResult { stderr }
  })
}

test "an end may be the only message" with scenarios {
  with_tool(() => {
    expect run_command("notes", input: "1 end\n") == CommandResult {}
    expect run_command("notes", input: "2 end\n")
      == CommandResult { exit_code: 1, stderr: "fishclock: message 1 was lost\n" }
    expect run_command("catch-up", input: "1 end\n")
      == refused("no lot has been described by that point in the feed")
  })
}

test "an end in a round is refused, and so is a message after the end" with scenarios {
  with_tool(() => {
    expect notes_after("2 start, 3 tick 12, 4 end")
      == refused("line 4: the clock is running, so expected tick or stop")
    expect notes_after("{sale_to_anna}, 6 end, 9 void 4")
      == refused("line 7: no message can come after the end")
  })
}

test "a feed with no end is billed as it stands, with a warning" with scenarios {
  stdout = "{anna_billed}Not final: the feed has no end\n"
  with_tool(() => {
    expect notes_after(sale_to_anna) == CommandResult { stdout, stderr: no_end_warning(5) }
  })
}

test "the last number heard may be the end of a range of ticks" with scenarios {
  with_tool(() => {
    expect notes_after("2 start, 3-9 tick 12") == CommandResult { stderr: no_end_warning(9) }
  })
}

test "a feed that ends between a stop and its take is incomplete" with scenarios {
  with_tool(() => {
    ran = run_command("notes", input: morning_without(20, 21))
    expect ran.exit_code == 1
    expect ran.stdout.contains("unresolved: boxes")
    expect ran.stderr
      == "fishclock: the feed ends before the take for sale 19\n" + no_end_warning(19)
  })
}

test "a sale that is cut off before its take keeps its price" with scenarios {
  stdout = """
    Sale note for anna
    sale  lot  species  grade  vessel  boxes  price  amount  status
       4    7  cod      A      Tern        ?  59.50       ?  unresolved: boxes
    Total due: 0.00, not counting 1 unresolved sale
    Not final: the feed has no end

    """
  stderr = "fishclock: the feed ends before the take for sale 4\n" + no_end_warning(4)
  with_tool(() => {
    expect notes_after("2 start, 3 tick 2, 4 stop anna")
      == CommandResult { exit_code: 1, stdout, stderr }
  })
}

test "a report has no warning just if its feed is empty or whole, wherever that was cut off" (
  actions: [Action; 4],
  outages: List<Outage>,
) with scenarios {
  truth = Harbor(actions, has_end: true)
  with_tool(() => {
    for heard in [truth.numbers(), truth.numbers_heard(outages)] {
      for count in 0..=heard.size {
        for command in ["notes", "stops", "merge"] {
          expect_warning_unless_whole(Witness(truth, heard[..count]), command)
        }
      }
    }
  })
}

test "a note says that a sale with an unknown buyer may be missing from it" with scenarios {
  stdout = """
    Sale note for anna
    sale  lot  species  grade  vessel  boxes  price  amount  status
      19    8  haddock  A      Tern        6  40.25  241.50  confirmed
    Total due: 241.50
    Not final: a sale may be missing

    """
  with_tool(() => {
    expect run_command("notes --buyer anna", input: morning_without(4, 4))
      == CommandResult { exit_code: 1, stdout, stderr: "fishclock: message 4 was lost\n" }
  })
}

test "a note gives every reason that it isn't final, in order" with scenarios {
  stdout = """
    Sale note for bram
    No purchases found.
    Total due: 0.00
    Not final: the feed begins late, a sale may be missing, the feed has no end

    """
  stderr = "fishclock: the feed begins at message 16, so earlier lots aren't shown\n"
    + "fishclock: message 19 was lost\n"
    + no_end_warning(20)
  with_tool(() => {
    expect run_command("notes --buyer bram", input: "{joining_at_17}18 tick 3\n20 take 6\n")
      == CommandResult { exit_code: 1, stdout, stderr }
  })
}

test "a note from an empty feed isn't final" with scenarios {
  stdout = """
    Sale note for anna
    No purchases found.
    Total due: 0.00
    Not final: the feed has no end

    """
  with_tool(() => {
    expect run_command("notes --buyer anna", input: "") == CommandResult { stdout }
  })
}

test "a note isn't final while a void may still come" with scenarios {
  with_tool(() => {
    ran = run_command("notes {each("", "--buyer bram")}", input: morning_without(11, 21))
    expect ran.stdout.ends_with("Total due: 339.00\nNot final: the feed has no end\n")
  })
}

test "a note is final if the sale whose buyer was lost is known to be void" with scenarios {
  stdout = "Sale note for cees\nNo purchases.\nTotal due: 0.00\n"
  with_tool(() => {
    expect run_command("notes --buyer cees", input: morning_without(9, 9))
      == CommandResult { exit_code: 1, stdout, stderr: "fishclock: message 9 was lost\n" }
  })
}

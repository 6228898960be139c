// Several recordings as one feed, and `merge`.
import server/scenarios { CommandResult, run_command, write_file }
import ../harbor { Action, Harbor }
import ../helpers { as_feed, first_lot }
import ../recorders { Recorder }
import ./scene {
  anna_billed, joining_at_17, morning, morning_without, no_end_warning, notes_after, record,
  refused, sale_to_anna, scatter, three_ticks, with_tool,
}

test "a resent message settles a sale, even from below the end" with scenarios {
  with_tool(() => {
    expect notes_after("2 start, 4 stop anna, 5 take 4, 6 end, 3 tick 12, 5 take 4")
      == CommandResult { stdout: anna_billed }
  })
}

test "a second recording supplies what the first one lost" with scenarios {
  stdout = """
    Sale note for anna
    sale  lot  species  grade  vessel  boxes  price  amount  status
       4    7  cod      A      Tern        4  57.00       -  void
    Total due: 0.00

    """
  with_tool(() => {
    record("office", "{first_lot}, 2 start, 4 stop anna, 5 take 4, 7 end")
    record("quay", "3 tick 12, 4 stop anna, 6 void 4")
    write_file("empty", "")
    expect run_command("notes office quay") == CommandResult { stdout }
    expect run_command("notes quay empty office quay") == CommandResult { stdout }
  })
}

test "a display's log settles a lot and a price" with scenarios {
  stdout = """
    Sale note for bram
    sale  lot  species  grade  vessel  boxes  price  amount  status
       8    9  hake     B      Gull        5  38.50  192.50  confirmed
    Total due: 192.50

    """
  rest = "4 start, 5 tick, 7 tick 2, 8 stop bram, 9 take 5, 10 end"
  lot = "3 lot 9 species=hake grade=B vessel=Gull boxes=6 price=40.00 step=0.25"
  with_tool(() => {
    record("office", "{first_lot}, 3 lot 9 boxes=6, {rest}")
    record("display", "{lot}, 4 start, 5-7 tick 6, 8 stop bram")
    expect run_command("notes office display")
      == CommandResult { exit_code: 1, stdout, stderr: "fishclock: message 2 was lost\n" }
  })
}

test "two catch-ups may overlap where each of their ticks was heard" with scenarios {
  stdout = """
    Sale note for anna
    sale  lot  species  grade  vessel  boxes  price  amount  status
       6    7  cod      A      Tern        4  59.25  237.00  confirmed
    Total due: 237.00

    """
  with_tool(() => {
    record("office", "{first_lot}, {three_ticks}")
    record("east", "{first_lot}, 2 start, 3-4 tick 2")
    record("west", "{first_lot}, 2 start, 4-5 tick 2")
    expect run_command("notes office east west") == CommandResult { stdout }
  })
}

test "a range is set aside even if another has taken the place of one of its ticks" with scenarios {
  stdout = "{first_lot}\n2 start\n3-4 tick 2\n5 tick 3\n6 stop\n7 end\n"
  with_tool(() => {
    record("office", "{first_lot}, 2 start, 4 tick, 5 tick 3, 6 stop, 7 end")
    record("east", "3-4 tick 2")
    record("west", "4-5 tick 4")
    expect run_command("merge office east west") == CommandResult { stdout }
  })
}

test "a conflict gives its message and both lines, even after --at" with scenarios {
  command = each("notes", "stops", "merge", "catch-up --at 2")
  with_tool(() => {
    expect run_command(command, input: "{morning}5 take 3\n")
      == refused("conflict between message 5 (line 5) and message 5 (line 22): the copies differ")
  })
}

test "a conflict between recordings names both files" with scenarios {
  places = "message 5 (office, line 5) and message 5 (quay, line 2)"
  with_tool(() => {
    record("office", "{first_lot}, {sale_to_anna}, 6 end")
    record("quay", "4 stop anna, 5 take 3")
    expect run_command("notes office quay")
      == refused("conflict between {places}: the copies differ")
  })
}

test "a range must leave a tick for each number that wasn't heard" with scenarios {
  places = "messages 3-5 (display, line 3) and message 5 (office, line 4)"
  with_tool(() => {
    record("office", "{first_lot}, 2 start, 3 tick 4, 5 tick 2, 6 stop, 7 end")
    record("display", "{first_lot}, 2 start, 3-5 tick 6")
    expect run_command("stops office display")
      == refused("conflict between {places}: the ticks inside the range don't fit its count")
  })
}

test "a range whose ticks were all heard must add up to them" with scenarios {
  places = "messages 4-5 (west, line 1) and message 5 (office, line 5)"
  with_tool(() => {
    record("office", "{first_lot}, {three_ticks}")
    record("east", "3-4 tick 2")
    record("west", "4-5 tick 3")
    expect run_command("notes office east west")
      == refused("conflict between {places}: the ticks inside the range don't fit its count")
  })
}

test "a copy that changes an inherited field is a contradiction, and no conflict" with scenarios {
  files = each("office display", "display office")
  reason = "the lot changes a field that another copy of this message leaves unchanged"
  with_tool(() => {
    record("office", "{first_lot}, 2 lot 8, 3 start, 4 stop anna, 5 take 4, 6 end")
    record("display", "2 lot 8 price=70")
    expect run_command("notes {files}") == refused("display, line 1: {reason}")
    expect run_command("catch-up {files} --at 2") == refused("display, line 1: {reason}")
    expect run_command("catch-up {files} --at 1") == CommandResult { stdout: "{first_lot}\n" }
  })
}

test "one bad file refuses them all, and is named" with scenarios {
  command = "{each("notes", "stops", "merge", "catch-up")} {each("morning quay", "quay morning")}"
  with_tool(() => {
    expect run_command(command) == refused("\"quay\": no such file or folder")
    record("quay", "# resent, 5 take none")
    expect run_command(command) == refused("quay, line 2: expected a whole number from 1 up")
    write_file("quay", "5 take 4")
    expect run_command(command)
      == refused("quay, line 1: the last line has no line ending, so it may have been cut short")
    record("quay", "\u{feff}5 take 4, 22 lot 9")
    expect run_command(command) == refused("quay, line 2: no message can come after the end")
  })
}

test "merge prints each message once, in order, and joins no ticks" with scenarios {
  stdout = """
    {first_lot}
    2 start 55.50
    3 tick
    4 tick 5
    5 stop anna
    6 take 4
    7 lot 8 grade=B boxes=6
    9 end

    """
  lot = "1 lot 7 step=0.25 price=60 boxes=10 vessel=Tern grade=A species=cod"
  rest = "2 start 55.5, 4 tick 5, 3 tick 1, , 7 lot 8 boxes=6 grade=B, 9 end"
  with_tool(() => {
    record("display", "{first_lot}, 2 start 55.50, 3-4 tick 6, 5 stop anna, 6 take 4")
    record("office", "# the office's recorder, {lot}, {rest}")
    expect run_command("merge display office")
      == CommandResult { exit_code: 1, stdout, stderr: "fishclock: message 8 was lost\n" }
  })
}

const office_sample: Str = embed "../../examples/office.feed"
const quay_sample: Str = embed "../../examples/quay.feed"

test "the two sample recordings merge into the whole morning" with scenarios {
  with_tool(() => {
    write_file("office", office_sample)
    write_file("quay", quay_sample)
    expect run_command("merge office quay") == CommandResult { stdout: morning }
  })
}

test "merge keeps a display's fields, and a range that isn't covered" with scenarios {
  lot = "2 lot 8 species=hake grade=A vessel=Tern boxes=10 price=60.00 step=0.25"
  stdout = "{first_lot}\n{lot}\n3 start\n4-6 tick 4\n7 stop\n"
  with_tool(() => {
    record("office", "{first_lot}, 2 lot 8 species=hake, 3 start, 5 tick 2, 7 stop")
    record("display", "{lot}, 3 start, 4-6 tick 4")
    expect run_command("merge office display")
      == CommandResult { stdout, stderr: no_end_warning(7) }
  })
}

test "merge warns and refuses just as stops does" with scenarios {
  too_dear = morning.replace("60.00", "90000000000000000.00")
  with_tool(() => {
    for input in ["", "1 end\n", joining_at_17, morning_without(20, 21), too_dear] {
      expect run_command("merge", input: input)
        == CommandResult { ..run_command("stops", input: input), stdout: input }
    }

    expect run_command("merge", input: morning.replace("take 5", "take 7"))
      == refused("line 15: the lot has too few boxes left for this sale")
  })
}

test "recordings that hold every message between them give the whole feed's notes" (
  actions: List<Action>,
  has_end: Bool,
  seed: u64,
) with scenarios {
  lines = Harbor(actions, has_end).lines
  with_tool(() => {
    scatter(lines, seed)
    expect run_command("notes x y z") == run_command("notes", input: as_feed(lines))
  })
}

test "neither order, nor repeats, nor merging first changes an answer" (
  actions: [Action; 5],
  has_end: Bool,
  recorders: [Recorder; 3],
  at: u8,
  seed: u64,
) with scenarios {
  truth = Harbor(actions, has_end)
  lines = recorders.flat_map(recorder => recorder.lines(truth))
  join = "catch-up --at {1 + Int(at) % truth.lines.size}"
  with_tool(() => {
    scatter(lines, seed)
    archive = run_command("merge x y z")
    expect archive == CommandResult { ..run_command("stops x y z"), stdout: archive.stdout }
    for command in ["notes", "stops", "merge", "catch-up", join] {
      in_order = run_command(command, input: as_feed(lines))
      shuffled = run_command("{command} z x y z")
      expect (shuffled.exit_code, shuffled.stdout) == (in_order.exit_code, in_order.stdout)
      if archive.exit_code != 2 {
        expect run_command(command, input: archive.stdout) == shuffled
      }
    }
  })
}

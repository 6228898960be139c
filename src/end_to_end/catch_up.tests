// `catch-up`: what it prints for a display, and what it warns of.
import server/scenarios { CommandResult, run_command, write_file }
import ../harbor { Action, Harbor, Outage }
import ../helpers { as_feed, first_lot }
import ../message
import ../recorders { Recorder, lot_in_full, without_mistaken }
import ../witness { after_outages }
import ./scene {
  joining_at_17, morning_without, record, refused, three_ticks, warning_for, with_tool,
}

const joining_at_8 = """
  1 lot 7 species=cod grade=A vessel=Tern boxes=10 price=60.00 step=0.25
  2 start
  3 tick 12
  4 stop anna
  5 take 4
  6 start 58.00
  7-8 tick 6

  """

fn fields_warning(fields: Str) -> Text {
  "fishclock: the catch-up's lot leaves out what isn't known: {fields}\n"
}

// Whether the lines describe a lot in full, and have each number once from there up to `at`.
fn is_whole_catch_up(truth: Harbor, lines: [Str], at: Int) -> Bool {
  spans = lines.map(line => message.parse(line).span)
  lines[0] == lot_in_full(truth, spans[0].first)
    and spans.last()?.last == at
    and every i in 1..spans.size { spans[i].first == spans[i - 1].last + 1 }
}

test "catch-up describes the lot in full, and merges its ticks" with scenarios {
  with_tool(() => {
    expect run_command("catch-up morning --at 8") == CommandResult { stdout: joining_at_8 }
    expect run_command("catch-up morning --at 17") == CommandResult { stdout: joining_at_17 }
    expect run_command("catch-up morning") == run_command("catch-up morning --at 21")
    expect run_command("catch-up morning --at 22") == refused("the feed ends before that message")
    expect run_command("catch-up", input: "9 tick\n")
      == refused("no lot has been described by that point in the feed")
  })
}

test "a catch-up that reaches the end prints it last" with scenarios {
  opening = morning_without(3, 21)
  closing = "5 stop anna\n6 take 4\n7 end\n"
  with_tool(() => {
    expect run_command("catch-up", input: "{opening}3 tick\n4 tick 5\n{closing}")
      == CommandResult { stdout: "{opening}3-4 tick 6\n{closing}" }
  })
}

test "a catch-up is made from the pooled feed" with scenarios {
  stdout = """
    2 lot 8 species=hake grade=A vessel=Tern boxes=10 price=60.00 step=0.25
    3 start
    4-6 tick 6

    """
  with_tool(() => {
    record("office", "2 lot 8 species=hake, 3 start, 4 tick, 6 tick 2, 7 stop anna")
    record("resent", "5 tick 3, {first_lot}")
    expect run_command("catch-up office resent --at 6") == CommandResult { stdout }
  })
}

test "catch-up passes on the gaps in its own lot" with scenarios {
  input = morning_without(3, 3)
  with_tool(() => {
    expect run_command("catch-up --at 17", input: input) == CommandResult { stdout: joining_at_17 }
    expect run_command("catch-up --at 8", input: input) == CommandResult {
      exit_code: 1,
      stdout: joining_at_8.replace("3 tick 12\n", ""),
      stderr: "fishclock: message 3 was lost\n",
    }
  })
}

test "catch-up reports each gap since its lot opened, even if that may have hidden a lot"
    with scenarios {
  input = "{first_lot}\n3 start\n4 stop\n6 start\n7 stop anna\n"
  stderr = "fishclock: message 2 was lost\nfishclock: message 5 was lost\n"
  with_tool(() => {
    expect run_command("catch-up", input: input)
      == CommandResult { exit_code: 1, stdout: input, stderr }
  })
}

test "catch-up reports a gap that the display joins in" with scenarios {
  with_tool(() => {
    expect run_command("catch-up --at 11", input: morning_without(9, 11)) == CommandResult {
      exit_code: 1,
      stdout: joining_at_8,
      stderr: "fishclock: messages 9-11 were lost, so whole sales may be missing\n",
    }
  })
}

test "catch-up reports the whole of a gap that goes on after the join" with scenarios {
  with_tool(() => {
    record("office", "{first_lot}, 2 start, 3 tick, 4 tick 2, 8 start, 9 stop, 10 end")
    expect run_command("catch-up office --at 6") == CommandResult {
      exit_code: 1,
      stdout: "{first_lot}\n2 start\n3-4 tick 3\n",
      stderr: "fishclock: messages 5-7 were lost, so whole sales may be missing\n",
    }
  })
}

test "a catch-up warns if the display joins inside a range" with scenarios {
  stdout = "{first_lot}\n2 start\n"
  stderr = "fishclock: messages 3-5 are one range of ticks, so the catch-up ends before them\n"
  with_tool(() => {
    record("office", "{first_lot}, {three_ticks.replace("5 tick, ", "")}")
    record("display", "{first_lot}, 2 start, 3-5 tick 3")
    expect run_command("catch-up office display --at {each(3, 4)}")
      == CommandResult { exit_code: 1, stdout, stderr }
    expect run_command("catch-up office display --at 2") == CommandResult { stdout }
    expect run_command("catch-up office display --at 5")
      == CommandResult { stdout: "{stdout}3-5 tick 3\n" }
  })
}

test "a catch-up reports both a range that it can't split and the gap before it" with scenarios {
  stderr = "fishclock: message 3 was lost\n"
    + "fishclock: messages 4-6 are one range of ticks, so the catch-up ends before them\n"
  with_tool(() => {
    record("display", "{first_lot}, 2 start, 4-6 tick 3")
    expect run_command("catch-up display --at 4")
      == CommandResult { exit_code: 1, stdout: "{first_lot}\n2 start\n", stderr }
  })
}

test "catch-up names the fields that its lot lacks" with scenarios {
  with_tool(() => {
    expect run_command("catch-up --at 18", input: morning_without(1, 1)) == CommandResult {
      exit_code: 1,
      stdout: "16 lot 8 species=haddock boxes=6 price=41.00\n17 start\n18 tick 3\n",
      stderr: fields_warning("grade, vessel, step"),
    }

    expect run_command("catch-up", input: "2 lot 8\n") == CommandResult {
      exit_code: 1,
      stdout: "2 lot 8\n",
      stderr: fields_warning("species, grade, vessel, boxes, price, step"),
    }
  })
}

test "a catch-up warns of a gap, then of a range, and then of missing fields" with scenarios {
  stderr = "fishclock: message 4 was lost\n"
    + "fishclock: messages 5-7 are one range of ticks, so the catch-up ends before them\n"
    + fields_warning("grade, vessel, boxes, price, step")
  with_tool(() => {
    record("display", "2 lot 8 species=hake, 3 start, 5-7 tick 3")
    expect run_command("catch-up display --at 6")
      == CommandResult { exit_code: 1, stdout: "2 lot 8 species=hake\n3 start\n", stderr }
  })
}

test "catch-up warns of just the gaps between its lot and the join, and the fields it lacks" (
  actions: [Action; 6],
  outages: List<Outage>,
) with scenarios {
  witness = after_outages(actions, outages, has_end: each(false, true))
  with_tool(() => {
    for at in witness.truth.numbers() {
      opening = witness.lots_heard().last_where(number => number <= at) else continue
      missed = witness.silences.filter(silence => opening < silence.first <= at)
      var warnings = missed.map(silence => "fishclock: {warning_for(silence)}\n")
      unknown = ["species", "grade", "vessel", "boxes", "price", "step"].filter(
        field => not witness.knows(" {field}=", opening)
      )
      if not unknown.is_empty() { warnings.push(fields_warning(unknown.join(", "))) }
      ran = run_command("catch-up --at {at}", input: witness.feed())
      expect ran.stderr == warnings.join("")
      expect ran.exit_code == if warnings.is_empty() { 0 } else { 1 }
    }
  })
}

test "a catch-up exits with 0 just if it has all that the display needs" (
  actions: [Action; 4],
  recorders: [Recorder; 2],
) with scenarios {
  truth = Harbor(actions, has_end: true, sends_each_tick: true)
  honest = without_mistaken(recorders)
  with_tool(() => {
    write_file("feed", as_feed(honest.flat_map(recorder => recorder.lines(truth))))
    for at in truth.numbers() {
      ran = run_command("catch-up feed --at {at}")
      if ran.exit_code == 2 { continue }

      is_whole = is_whole_catch_up(truth, ran.stdout.lines(), at)
      expect ran.exit_code == if is_whole { 0 } else { 1 }
      expect ran.stderr.is_empty() == is_whole
    }
  })
}

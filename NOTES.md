# Notes

## Open questions
None.

## Rules that must always hold
1. I pay the round's starting price less one step for each tick, to the cent, and never below zero.
2. A lot's sold and remaining boxes add up to its total. No box is sold twice.
3. A lot keeps everything from the lot before it that its message doesn't mention.
4. A void must name a sale that can have happened, or the feed is refused. It gives back exactly that
   sale's boxes, once, and stays a void whatever is lost afterwards. I'm never billed for that sale if
   the void was heard, nor if the feed has its `end`, whichever messages were lost.
5. Nothing on my note is a guess. A sale that a lost message could have changed is marked unresolved,
   and is left out of my total. Any other sale that wasn't voided stays confirmed, and in my total.
6. If my note has no "Not final" line, every sale of mine that wasn't voided is on it, whichever
   messages were lost.
7. `notes`, `stops` and `merge` are silent on standard error only if the feed is empty, or every
   message from 1 to its `end` was heard.
8. A display that joins with the catch-up messages shows, from that lot on, just what it would have
   shown had it listened all along. The exception is a join inside a range of ticks, which gets a
   warning and exit code 1. A catch-up that exits with 0 gives the whole lot description, and accounts
   for every message from there to the join.
9. If recordings of a morning, without ranges, hold every message between them, I get exactly the
   notes of the whole feed. Displays' true logs beside them never change or stop my note.
10. The order of files and lines, and giving any of them twice, never changes the standard output or
    the exit code. Given the output of `merge`, every command answers as it does for the files.
11. Copies that differ are refused as a conflict. The program never chooses between them.
12. Once the feed has its `end`, adding a recording never changes a confirmed sale. Either it stays
    on my note as it was, or the files are refused.
13. With `notes --buyer` and a name that a feed could hold, my sales and my total are the same as in
    the full printout, and so are the warnings, refusals and exit code.
14. What `notes --buyer` prints for me never has another buyer's name in it. A vessel, species or
    grade that's spelled like one is still printed, since it describes the lot.

The owner has accepted three limits, which README.md gives under "Limits". A needless doubt is an
exception to rule 5, and a contradiction that a gap hides is one to rules 2 and 4. The archive needn't
remember all that its copies said, so rule 10 doesn't cover recordings that are added to it later.

## Other rules
- Boxes left when the next lot opens stay unsold.
- The clock may reach 0.00, and a buyer may stop it there.
- A buyer's stop in a sold-out lot refuses the feed, even if its take was lost.
- A feed that begins late, with a fully described lot, gets exit code 0 even if earlier lots were
  really lost.
- If the feed is cut off between a buyer's stop and its take, `notes`, `stops` and `merge` treat the
  take as lost.
- A void may name a sale that was lost whole, but only by a number at which the gap has room for a
  buyer's stop and its take. Two such voids must name numbers at least three apart.
- The notes are sorted by the bytes of the buyers' names. Sales whose buyer was lost go on a last
  note, for "an unknown buyer".
- `--buyer` takes the next argument as the name, even if it begins with a dash. If the option is
  given twice, the last one counts.
- `--at` inside a gap reports the whole of that gap.
- `--at` beyond an `end` is refused, even if stray messages follow it.
- A malformed line after `--at` refuses the catch-up, but a contradiction there doesn't.
- `7-7 end` is malformed, though before any other message `7-7` is read as 7.
- Copies of message 1 may each leave fields out, so long as they give all six between them.
- A refusal gives one reason. An unreadable file or a malformed line comes first, then a conflict,
  and then a contradiction.
- A contradiction names the first copy of its message, in the order given. If one copy of a lot
  message changes a field that another leaves out, it names the copy that changes it.
- If the ticks inside a range don't fit its count, the conflict names the range, and the tick at
  which the count stops fitting.
- The warnings are printed even if the output can't be written. A closed pipe, as after `| head`,
  exits with 141.

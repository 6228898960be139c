# Notes

## Open questions
None.

## Rules that must always hold
1. I pay the round's starting price less one step for each tick, to the cent, and never below zero.
2. A lot's sold and remaining boxes add up to its total. No box is sold twice.
3. A void gives back exactly that sale's boxes, once, and I'm not charged for them.
4. Nothing on my note is a guess. A sale that a lost message could have changed is marked
   unresolved, and is left out of my total.
5. A lot keeps everything from the lot before it that its message doesn't mention.
6. A display that joins with the catch-up messages shows, from that lot on, just what it would have
   shown had it listened all along. The exception is a join inside a range of ticks, which gets a
   warning and exit code 1.
7. A sale that no lost message could have changed stays confirmed, and stays in my total.
8. A void that was heard stays a void, whatever is lost afterwards.
9. A void must name a sale that can have happened, or the feed is refused.
10. `notes`, `stops` and `merge` are silent on standard error only if the feed is empty, or every
    message from 1 to its `end` was heard.
11. In a feed that has its `end`, I'm never billed for a sale that was voided, whichever messages
    were lost.
12. The order of files and lines, and giving any of them twice, never changes the standard output or
    the exit code.
13. If recordings of a morning, without ranges, hold every message between them, I get exactly the
    notes of the whole feed.
14. Once the feed has its `end`, adding a recording never changes a confirmed sale. Either it stays
    on my note as it was, or the files are refused.
15. Copies that differ are refused as a conflict. The program never chooses between them.
16. Given the output of `merge`, every command answers as it does for the files themselves.
17. With `notes --buyer`, my sales and my total are the same as on my note in the full printout.
18. What `notes --buyer` prints for me never has another buyer's name in it. A vessel, species or
    grade that's spelled like one is still printed, since it describes the lot.
19. `--buyer` with a name that a feed could hold changes no warning, refusal or exit code.
20. If my note has no "Not final" line, every sale of mine that wasn't voided is on it, whichever
    messages were lost.
21. Beside the whole feed, sent without ranges, displays' true logs never change or stop my note.
22. A catch-up that exits with 0 gives the whole lot description, and accounts for every message from
    there to where I join.

The owner has accepted three limits, which README.md gives under "Limits". A needless doubt is an
exception to rule 7, and a contradiction that a gap hides is one to rules 2 and 9. The archive needn't
remember that a copy left a field out, so rule 16 doesn't cover recordings that are added later.

## Other rules
- Boxes left when the next lot opens stay unsold.
- A void that names a sale in an earlier lot refuses the feed.
- A feed may begin at any number with a fully described lot, as a catch-up does. That gets a warning
  and exit code 0, even if earlier lots were really lost.
- Two names are one buyer only when their bytes match, which is also how they're sorted. So `Anna`
  and `anna` get separate notes, and so do Unicode's two ways of writing `Åse`.
- A void may name a sale that was lost whole, but only by a number at which the gap has room for a
  buyer's stop and its take, and only once. Two such voids must name numbers at least three apart.
- If the feed is cut off between a buyer's stop and its take, `notes`, `stops` and `merge` treat the
  take as lost.
- `7-7 end` is malformed, though before any other message `7-7` is read as 7.
- A sale whose take was lost holds at least one box. A buyer's stop in a sold-out lot refuses the feed.
- The warnings are printed even if the output can't be written. A closed pipe, as after `| head`,
  exits with 141.
- The clock may reach 0.00, and a buyer may stop it there.
- Sales whose buyer was lost go on a last note, for "an unknown buyer".
- A catch-up reports only the losses since its own lot opened.
- `--at` inside a gap reports the whole of that gap.
- `--at` beyond an `end` is refused, even if stray messages follow it.
- A malformed line or a conflict after `--at` refuses the catch-up, but a contradiction there doesn't.
- A refusal gives one reason. An unreadable file or a malformed line comes first, then a conflict,
  and then a contradiction.
- A contradiction names the first copy of its message, in the order given. If one copy of a lot
  message changes a field that another leaves out, it names the copy that changes it.
- If the ticks inside a range don't fit its count, the conflict names the range, and the tick at
  which the count stops fitting.
- Copies of message 1 may each leave fields out, so long as they give all six between them.
- `notes --buyer` is refused if anyone's total is too large to work out, even another buyer's.
- `--buyer` takes the next argument as the name, even if it begins with a dash. If the option is
  given twice, the last one counts.

# Notes

## Open questions
SPEC.md gives no wire format, so README.md defines one. These choices need the owner's eye.
- **Is a price for a box or for a kilo?** For a box. The feed carries no weights.
- **Is "the next round" in the same lot?** Yes. Boxes left when the next lot opens stay unsold.
- **Can a void reach into an earlier lot?** No. If it could, one lost message would put every
  earlier sale of the day in doubt. Such a void refuses the feed, so no buyer gets a note.
- **Does a sale depend on a lost message that may have been its void?** Yes, so it's unresolved.
- **How hard should the decoder work to clear a doubt?** It uses only what README.md lists under
  "Lost messages". It doesn't reason from prices or boxes, so a lost take stays unknown even if only
  one box was left. Nor does it learn from the void of a lost sale: after `4 take 2`, `8 void 6`
  shows that 5-7 were a start, a stop and a take, yet the earlier sale "may be void". Both are
  exceptions to rule 7, and leave a good sale out of a total, with a warning.
- **Should a contradiction that a gap hides refuse the feed?** Not all do, and these are exceptions
  to rules 2 and 9. They exit with 1, and finding them would mean searching for what each gap held.
  - Two buyers take 5 of 10 boxes each, one message is lost, and a third takes 10. One void can't
    have freed them all, but the third sale is confirmed, and the first two are unresolved.
  - A void names a lost sale that had no boxes left to buy, or no room for a first lot before it.
  - After a lost tick, the ticks that were heard go below zero. That sale is unresolved.
- **Do lot numbers always rise?** They must. That is how lot 8 after lot 7 shows that no description
  was lost between them.
- **Is a late beginning a loss?** No. A feed may begin at any number with a fully described lot, as
  a catch-up does. That gets a warning and exit code 0, even if earlier lots were really lost.
- **Should a message that arrives twice be skipped?** No. A repeated or out-of-order number refuses
  the feed, even if the two lines are the same.
- **When are two names one buyer?** When their bytes match, which is also how they're sorted. So
  `Anna` and `anna` get separate notes, and so do Unicode's two ways of writing `Åse`.

## Rules that must always hold
1. I pay the round's starting price less one step for each tick, to the cent, and never below zero.
2. A lot's sold and remaining boxes add up to its total. No box is sold twice.
3. A void gives back exactly that sale's boxes, once, and I'm not charged for them.
4. Nothing on my note is a guess. A sale that a lost message could have changed is marked
   unresolved, and is left out of my total.
5. A lot keeps everything from the lot before it that its message doesn't mention.
6. A display that joins with the catch-up messages shows, from that lot on, just what it would have
   shown had it listened all along.
7. A sale that no lost message could have changed stays confirmed, and stays in my total.
8. A void that was heard stays a void, whatever is lost afterwards.
9. A void must name a sale that can have happened, or the feed is refused.
10. `notes` and `stops` are silent on standard error only if the feed is empty, or every message
    from 1 to its `end` was heard.
11. In a feed that has its `end`, I'm never billed for a sale that was voided, whichever messages
    were lost.

## Other rules
- A void may name a sale that was lost whole, but only by a number at which the gap has room for a
  buyer's stop and its take, and only once. Two such voids must name numbers at least three apart.
- If the feed is cut off between a buyer's stop and its take, `notes` and `stops` treat the take as
  lost.
- `1 end` is a whole feed with no lots. `catch-up` refuses it, as it does any feed with no lot.
- `7-7 end` is malformed, though before any other message `7-7` is read as 7.
- A sale whose take was lost holds at least one box. A buyer's stop in a sold-out lot refuses the feed.
- The warnings are printed even if the output can't be written. A closed pipe, as after `| head`,
  exits with 141.
- The clock may reach 0.00, and a buyer may stop it there.
- Sales whose buyer was lost go on a last note, for "an unknown buyer".
- A catch-up reports only the losses since its own lot opened, and leaves out fields that aren't known.
- `--at` inside a gap reports the whole of that gap.
- `--at` inside a range of merged ticks ends the catch-up before that range.
- `--at` beyond an `end` is refused, even if stray messages follow it.
- A malformed line after `--at` refuses the catch-up, but a contradiction there doesn't.

# Notes

## Open questions
SPEC.md gives no wire format, so README.md defines one. These choices need the owner's eye.
- **Is a price for a box or for a kilo?** For a box. The feed carries no weights.
- **Is "the next round" in the same lot?** Yes. Boxes left when the next lot opens stay unsold.
- **Can a void reach into an earlier lot?** No. If it could, one lost message would put every
  earlier sale of the day in doubt.
- **Does a sale depend on a lost message that may have been its void?** Yes, so it's unresolved.
- **How hard should the decoder work to clear a doubt?** It uses only what README.md lists under
  "Lost messages". It doesn't reason from prices or boxes, so a lost take stays unknown even if only
  one box was left. That makes rule 7 narrower than it could be.
- **Do lot numbers always rise?** They must. That is how lot 8 after lot 7 shows that no description
  was lost between them.
- **Does the feed mark its end?** No, so messages lost after the last one heard can't be noticed,
  and a sale whose void was lost there stays confirmed.

## Rules that must always hold
1. I pay the round's starting price less one step for each tick, to the cent, and never below zero.
2. A lot's sold and remaining boxes add up to its total. No box is sold twice.
3. A void gives back exactly that sale's boxes, once, and I'm not charged for them.
4. Nothing on my note is a guess. A sale that a lost message could have changed is marked
   unresolved, and is left out of my total.
5. A lot keeps everything from the lot before it that its message doesn't mention.
6. A display that joins with the catch-up messages shows, from that lot on, just what it would have
   shown had it listened all along.
7. A sale that no lost message could have changed stays confirmed, and stays in my total.
8. A void that was heard stays a void, whatever is lost afterwards.
9. A void must name a sale that can have happened, or the feed is refused.

## Other rules
- A void may name a sale that was lost whole, but only by a number at which the gap has room for a
  buyer's stop and its take, and only once. Two such voids must name numbers at least three apart.
- A repeated or out-of-order message number refuses the feed.
- A feed may begin at any number with a fully described lot. That gets a warning, and exit code 0.
- If the feed ends between a buyer's stop and its take, `notes` and `stops` treat the take as lost.
- A sale whose take was lost holds at least one box. A buyer's stop in a sold-out lot refuses the feed.
- The clock may reach 0.00, and a buyer may stop it there.
- Buyers' names are compared and sorted by their bytes, so `Anna` and `anna` get separate notes.
- Sales whose buyer was lost go on a last note, for "an unknown buyer".
- A catch-up reports only the losses since its own lot opened, and leaves out fields that aren't known.
- `--at` inside a gap reports the whole of that gap.
- `--at` inside a range of merged ticks ends the catch-up before that range.

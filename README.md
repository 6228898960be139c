# fishclock

Decodes the feed of a falling-price fish auction clock. It works out each price from the clock's
ticks, carries unsold boxes into the next round, and marks what lost messages leave in doubt.

Build it with `stet release -o out/fishclock`. Each command reads any number of files, or else
standard input, to the end before it prints.

    out/fishclock notes examples/morning.feed               # each buyer's sale note
    out/fishclock notes examples/morning.feed --buyer anna  # just one, for the counter
    out/fishclock stops examples/morning.feed               # the price and the boxes at every stop
    out/fishclock catch-up examples/morning.feed --at 8     # for a display that joins after message 8
    out/fishclock merge office.feed quay.feed               # several recordings as one, for the archive

Here a tick is lost on the way:

    $ sed 3d examples/morning.feed | out/fishclock notes
    Sale note for anna
    sale  lot  species  grade  vessel  boxes  price  amount  status
       4    7  cod      A      Tern        4      ?       ?  unresolved: price
      19    8  haddock  A      Tern        6  40.25  241.50  confirmed
    Total due: 241.50, not counting 1 unresolved sale

    Sale note for bram
    sale  lot  species  grade  vessel  boxes  price  amount  status
       9    7  cod      A      Tern        6  56.50       -  void
      14    7  cod      A      Tern        5  56.00  280.00  confirmed
    Total due: 280.00
    fishclock: message 3 was lost

It exits with 0 if it found no loss, and with 1 if it printed its output but messages are missing, or
a catch-up is incomplete. With 2 it prints only the reason: a bad command line, or a feed that can't
be read, is malformed, has copies in conflict or contradicts itself. With 3 the output couldn't be
written.

## Notes that aren't final
If a named buyer's note may not be the whole story, a last line gives each reason that applies:

    Total due: 241.50
    Not final: the feed begins late, a sale may be missing, the feed has no end

| Reason | When |
|-|-|
| the feed begins late | It begins after message 1 with a lot in full, as a catch-up does, and so gets that warning. |
| a sale may be missing | A warning says that whole sales may be, or a sale that isn't known to be void has an unknown buyer. |
| the feed has no end | There's no `end`, even if the feed is empty. More sales or a void may follow. |

A note without that line has every sale of that buyer's that wasn't voided, though some may be
unresolved. The line changes no total, warning or exit code, and the unknown buyer's note never has it.

## One buyer's note
`notes --buyer NAME` prints just that buyer's note, as it is in the full printout. NAME must match the
feed's spelling exactly, so `anna` is neither `Anna` nor `annabel`. A name that no feed could hold,
such as `?`, an empty one or one with white space, is a bad command line. A buyer whose sales were all
voided gets the usual table, and one with no sales gets this:

    Sale note for cees
    No purchases.
    Total due: 0.00

If that note isn't final, it says "No purchases found." instead. The whole feed is still checked, so
the warnings, refusals and exit codes are those of `notes`.

The note names no other buyer, though a lot's vessel, species or grade may be spelled like one.

## The feed
Each line is a message number and a message, and ends with a line ending. Numbers count up from 1,
so a number that no line has is a lost message. Blank lines, and lines that begin with `#`, are
ignored.

| Message | When | Meaning |
|-|-|-|
| `lot N [FIELD=VALUE...]` | between rounds | Opens lot N. Lot numbers rise. |
| `start [PRICE]` | between rounds | Starts a round at the lot's price, or just this once at PRICE. |
| `tick [N]` | in a round | The price falls by one step, or by N. |
| `stop [BUYER]` | in a round | Stops the clock. With no buyer, nothing is sold. |
| `take N` | after a buyer's stop | The buyer takes N boxes. |
| `void N` | between rounds | Cancels the sale in this lot whose stop was message N. |
| `end` | between rounds | Closes the feed. No message can have a higher number. |

A lot's fields are `species`, `grade`, `vessel`, `boxes`, `price` (for a box) and `step`. The first
lot gives them all, and later lots only those that changed. Names are single words, so one with
any Unicode white space in it, such as a no-break space, makes its line malformed.

**A catch-up** replays the current lot in the same format, with its description in full and each run
of ticks merged: `7-8 tick 6` stands for messages 7 and 8. A display reads it, and goes on with the
feed from the next number. Without `--at`, it reaches to the feed's last message. If it reaches an
`end`, that is its last line.

A catch-up that can't give the display all that it needs prints what it has, warns, and exits with 1:
- Messages were lost between its lot and the join.
- `--at` is in a range of the pooled feed, short of its last number. A range can't be split, so the
  catch-up ends before it, and the warning names it.
- A field of the lot isn't known, after an earlier loss. It's left out, and the warning names it.

## Several recordings
Hand over all that you have: other recorders' files, displays' logs and resent messages. They're
pooled by number into one feed, so lines may repeat and come in any order. Gaps, contradictions, a
late beginning, `end` and `--at` are judged on the pooled feed, so a file may hold just `3 tick 12`.
An unreadable file, or a malformed or cut-short line in any file, refuses them all.

Copies of a message count once. They're compared by what they say, so `tick` is `tick 1` and `55.5`
is `55.50`, but a bare `start` never matches one with a price. Copies that differ are a conflict,
which is refused even if it comes after `--at`:

    fishclock: conflict between message 5 (office, line 5) and message 5 (quay, line 2): the copies differ

A display's log begins with a catch-up, which says some things differently:
- **Copies of a lot** need the same lot number, and the same value for each field that both give. The
  pooled message has every field that any copy gives. A field that any copy leaves out didn't change,
  so it's a contradiction if another gives it a value other than the one it's known to inherit.
- **A range of ticks is set aside** if each of its numbers was also heard as a tick message with just
  that number. Their counts must add up to its own, or it's a conflict. It then overlaps nothing.
- **Any other range** may have single ticks or narrower ranges inside it. If those cover all of its
  numbers, they must add up to its count, and they're kept in its place. Otherwise they must leave a
  tick for each number that's not covered, and the range is kept in their place. Counts that don't
  fit, or another kind of message inside a range, are a conflict.

**`merge`** prints the pooled feed: each message once, in order, spelled as `catch-up` spells it. It
joins no ticks, fills in no inherited fields, and leaves lost numbers skipped. Its warnings, refusals
and exit codes are those of `stops`. Given its output, every command answers as it does for the files.

## Lost messages
The messages on either side of a gap, and its length, limit what it can have held. Whatever that
could have changed is printed as `?`, or marked unresolved.

| The gap may have held | So |
|-|-|
| a start or a tick | That round's price is unknown. |
| a stop | The buyer is unknown. |
| a take | That sale's boxes, and the boxes remaining, are unknown. |
| a stop and a take | Whole sales may be missing, and a warning says so. |
| a void | The lot's earlier sales may be void. |
| a lot | The lot is unknown, and so is each field until a later lot gives it again. This is ruled out if the next lot's number follows on, or if a void reaches back across the gap. |

To treat a garbled line as lost, delete it. If no message follows it, that leaves a feed without
`end`.

## Limits
**A feed without `end` can't show what came after its last message.** A sale that was voided there
stays confirmed, and the exit code can still be 0. So the notes say that they aren't final, and unless
the feed is empty, `notes`, `stops` and `merge` give this as their last warning. `catch-up` doesn't,
since a display joins during the auction.

    fishclock: the feed has no end, so messages after 5 may be missing

**Spellings that merely look alike are separate buyers,** with no warning. That goes for Unicode's two
ways of writing `Åse`, for a letter from another alphabet, and for an invisible character that isn't
white space, such as a zero-width space. `--buyer` shows only the sales under the spelling that it's
given, and that note can still be final. The full printout has a note for each spelling.

**Two ranges that overlap, with neither inside the other, are a conflict unless one is set aside.** So
`3-5 tick 3` and `5-7 tick 3` are refused, even if both are true, unless all of 3 to 5 or all of 5 to 7
were also heard as single ticks. Narrower ranges don't count for that, and nor does a single tick that
`merge` dropped in favor of a range. Add a recording that has those ticks, or leave one log out.

**A display's log doesn't settle the lots before its own,** even where another copy shows that a field
didn't change.

**The archive doesn't remember that a copy left a field out.** `merge` prints a lot message once, with
every field that any copy gives. So a recording that turns up later may contradict the original
files, and yet be accepted beside their archive. Keep the original recordings if more may turn up,
and pool the new ones with those.

**Some doubts are needless.** The decoder uses only what "Lost messages" lists. It doesn't reason
from prices or boxes, so a lost take stays unknown even if only one box was left. Nor does it learn
from the void of a lost sale: after `4 take 2`, `8 void 6` shows that 5-7 were a start, a stop and a
take, yet the earlier sale "may be void". Either leaves a good sale out of a total, with a warning.

**A gap can hide a contradiction.** The decoder doesn't search for what each gap held, so feeds like
these exit with 1, and aren't refused:
- Two buyers take 5 of 10 boxes each, one message is lost, and a third takes 10. One void can't have
  freed them all, but the third sale can be confirmed, and the first two are unresolved.
- A void names a lost sale that had no boxes left to buy, or no room for a first lot before it.
- After a lost tick, the ticks that were heard go below zero. That sale is unresolved.

## What's proved and what's tested
The proofs are about one step at a time: one message, one gap, one total. It's only tested that every
line is read, that each step is taken when it should be and is given the right messages, and that its
answer is what gets printed. So no report is proved right as a whole.

Proved about prices and boxes:
- A round's price is its starting price less one step for each tick, and is never below zero. A sale
  gets the price at which its buyer stopped the clock.
- A start, tick, stop or take is accepted exactly when it comes in its turn, takes no known price
  below zero, and doesn't oversell the lot. A sale whose take was lost counts as one box. One that may
  be void counts as none, so a gap can hide an oversold lot.
- Whenever a lot's sold and remaining boxes are known, they add up to its total.
- A void is accepted exactly when it comes between rounds and names a sale in this lot that isn't yet
  void. That sale must have been heard, or have a number that a gap and the earlier voids leave room
  for. Just that sale's boxes come back, and it stays void.
- An `end` is accepted exactly between rounds, and changes no sale. A message after it is refused,
  unless `catch-up --at` stops short of that message.

Proved about sale notes:
- Each decoded sale is gathered once, under its own buyer, with its own lot's description.
- A note's total is the sum of price times boxes over its confirmed sales. A sale is confirmed exactly
  when the decoder knows its buyer and all else on its line, and it's neither void nor possibly void.
- The note for `--buyer` is made from all the decoded sales that have that buyer's name, and no
  others. If there are any, it's the same note that is made for the full printout. Other buyers'
  messages still help to decide what is known about those sales.
- With or without `--buyer`, the notes are refused for too much money exactly when someone's total
  doesn't fit.
- A reason that the notes aren't final is found whenever the decoder has recorded room for a whole
  sale in a gap, or a sale with no buyer that isn't void. Which reasons are printed is only tested.

Proved about lost messages:
- Each number up to the pooled feed's last message is either in that feed once or falls in a gap.
- A gap's length, and the messages on either side of it, rule out a start, a tick or any other kind of
  message exactly when it can't fit there. They never rule out the number of a sale that was lost whole.
- A gap with room for a void marks its lot's earlier sales as possibly void, unless they're void
  already. No other gap does.
- If messages are lost while the clock is running, its price stays known exactly when just the buyer's
  stop was lost.
- A new lot keeps every field that its message doesn't mention. But it keeps none if a lot may have
  been lost in any gap since the last lot that was heard. Ruling that out by the next lot's number,
  or by a void, is only tested.
- Joining two ticks for a catch-up drops no tick and covers up no lost message.
- A catch-up begins with a lot message, and has missing fields to report exactly when that lacks one.
- A catch-up ends just at `--at`, unless it has a gap or a range to report. That it skips no message on
  the way there is only tested.

Proved about several recordings:
- Each pooled message, other than a lot, is just what some line said.
- If a message's copies are accepted, the pooled message says all that each of them does, and has no
  field that none gave.
- Copies of a lot are refused for changing a field exactly when one leaves it out, and another gives
  it a value other than the one it's known to inherit.
- If a range is accepted, the messages inside it are ticks. They add up to its count if they cover
  it, and otherwise leave a tick for each other number. That every range which fits is accepted is
  only tested.
- A range is set aside only if there's a single tick for each of its numbers, and they add up to its
  count. That every such range is set aside is only tested.

Only tested:
- Reading a message, refusing white space in a name, printing the reports and warnings, and the exit
  codes.
- That nothing stated after a loss is a guess, and that nothing is doubted beyond what "Lost
  messages" says. The tests drop messages from a model auction (src/harbor.tests), and a second
  model (src/witness.tests) works out what can still be known. The notes, the stops and the warnings
  about gaps must match it word for word. They try generated auctions, and every way to lose
  messages from four short ones.
- That `notes` and `stops` give no warning only if the feed is empty, or was heard from 1 to its
  `end`, and that a feed with its `end` never bills a voided sale, whatever was lost.
- That a note with no "Not final" line has every sale that wasn't voided, and bills none that was,
  whatever was lost, and that the line gives just the reasons that apply.
- That `--buyer` accepts just the names that a feed can hold, leaves the warnings, refusals and exit
  codes as they are, and prints no other buyer's name, even in a warning.
- That a display which catches up at any point, other than inside a range, decodes the rest as if it
  had listened all along.
- That a catch-up exits with 0 just if it has the lot's whole, true description, and every message from
  there to the join.
- That order and repeats change no output or exit code, that recordings which hold every message
  give the whole feed's notes, and that `merge`'s output gives the same answers as its files.
- That once the feed has its `end`, another recording never changes a confirmed sale, even if it's
  mistaken (src/recorders.tests).
- That beside the whole feed, sent without ranges, displays' true logs change nothing on a note.
- Which ticks and ranges are kept, against a slow model (src/ranges.tests).
- That the command doesn't panic on damaged input, and copes with two shuffled recordings of a
  million messages.

Checked at run time:
- A price has to fit in 64 bits as cents, or the feed is refused. For `notes`, so do amounts and totals.
- A lot's sales and gaps reach it in the order of their numbers. The proofs about voids rely on that.

# fishclock

This command turns the feed of a fish auction's clock into a sale note for each buyer.

The fish is sold in lots, and each lot has a number of boxes. In each round the clock starts at a high
price for a box, and falls by one step at every tick, until a buyer stops it and takes some boxes at
that price. The boxes that are left go into the next round. The clock's feed is terse, and never says
what a buyer paid, so fishclock works that out from the ticks. If messages were lost on the way, it
marks what they leave in doubt, and never guesses.

## Printing the notes
Build the program, and run these examples from the project's top folder:

    $ stet release -o out/fishclock

A feed has one numbered message on each line. This is how the sample begins:

    $ head -5 examples/morning.feed
    1 lot 7 species=cod grade=A vessel=Tern boxes=10 price=60.00 step=0.25
    2 start
    3 tick 12
    4 stop anna
    5 take 4

Lot 7 has ten boxes of cod. The clock starts at 60.00 and falls by twelve steps of 0.25, so Anna stops
it at 57.00, and she takes four boxes. A sale goes by the number of its stop, so hers is sale 4:

    $ out/fishclock notes examples/morning.feed
    Sale note for anna
    sale  lot  species  grade  vessel  boxes  price  amount  status
       4    7  cod      A      Tern        4  57.00  228.00  confirmed
      19    8  haddock  A      Tern        6  40.25  241.50  confirmed
    Total due: 469.50

    Sale note for bram
    sale  lot  species  grade  vessel  boxes  price  amount  status
       9    7  cod      A      Tern        6  56.50       -  void
      14    7  cod      A      Tern        5  56.00  280.00  confirmed
    Total due: 280.00

If message 3 is lost, the price of that sale can't be known, so it's left out of her total:

    $ sed 3d examples/morning.feed | out/fishclock notes --buyer anna
    Sale note for anna
    sale  lot  species  grade  vessel  boxes  price  amount  status
       4    7  cod      A      Tern        4      ?       ?  unresolved: price
      19    8  haddock  A      Tern        6  40.25  241.50  confirmed
    Total due: 241.50, not counting 1 unresolved sale
    fishclock: message 3 was lost

There are three other commands. `stops` prints the price and the boxes at every stop, `catch-up` prints
the messages for a display that joins late, and `merge` makes one archive of several recordings:

    $ out/fishclock stops examples/morning.feed
    $ out/fishclock catch-up examples/morning.feed --at 8
    $ out/fishclock merge examples/office.feed examples/quay.feed > archive.feed

Each command reads any number of files, or else standard input, to the end before it prints.

| Exit code | Meaning |
|-|-|
| 0 | It found no loss. |
| 1 | It printed its output, but messages are missing, or a catch-up is incomplete. |
| 2 | It printed only the reason for refusing: a bad command line, or a feed that can't be read, is malformed, has copies in conflict or contradicts itself. |
| 3 | The output couldn't be written. |

## The feed
Each line is a message number and a message, and ends with a line ending. Numbers count up from 1,
so a number that no line has is a lost message. Blank lines, and lines that begin with `#`, are
ignored.

| Message | When | Meaning |
|-|-|-|
| `lot N [FIELD=VALUE...]` | between rounds | Opens lot N. Lot numbers rise. |
| `start [PRICE]` | between rounds | Starts a round at the lot's price, or just this once at PRICE. |
| `tick [N]` | in a round | The price falls by one step, or by N. |
| `stop [BUYER]` | in a round | Stops the clock. With no buyer, nothing is sold. |
| `take N` | after a buyer's stop | The buyer takes N boxes. |
| `void N` | between rounds | Cancels the sale in this lot whose stop was message N. |
| `end` | between rounds | Closes the feed. No message can have a higher number. |

A feed that contradicts itself is refused. That happens if a message comes out of its turn, takes the
price below zero, sells more boxes than are left, or voids a sale twice or from an earlier lot.

A lot's fields are `species`, `grade`, `vessel`, `boxes`, `price` (for a box) and `step`. The first
lot gives them all, and later lots only those that changed. Names are single words, so one with
any Unicode white space in it, such as a no-break space, makes its line malformed.

## Lost messages
The messages on either side of a gap, and its length, limit what it can have held. Whatever that
could have changed is printed as `?`, or marked unresolved.

| The gap may have held | So |
|-|-|
| a start or a tick | That round's price is unknown. |
| a stop | The buyer is unknown. |
| a take | That sale's boxes, and the boxes remaining, are unknown. |
| a stop and a take | Whole sales may be missing, and a warning says so. |
| a void | The lot's earlier sales may be void. |
| a lot | The lot is unknown, and so is each field until a later lot gives it again. This is ruled out if the next lot's number follows on, or if a void reaches back across the gap. |

To treat a garbled line as lost, delete it. If no message follows it, that leaves a feed without
`end`.

## Notes that aren't final
If a named buyer's note may not be the whole story, a last line gives each reason that applies, in
the order of the table below:

    $ head -5 examples/morning.feed | out/fishclock notes
    Sale note for anna
    sale  lot  species  grade  vessel  boxes  price  amount  status
       4    7  cod      A      Tern        4  57.00  228.00  confirmed
    Total due: 228.00
    Not final: the feed has no end
    fishclock: the feed has no end, so messages after 5 may be missing

| Reason | When |
|-|-|
| the feed begins late | It begins after message 1 with a lot in full, as a catch-up does, and so gets that warning. |
| a sale may be missing | A warning says that whole sales may be, or a sale that isn't known to be void has an unknown buyer. |
| the feed has no end | There's no `end`, even if the feed is empty. More sales or a void may follow. |

A note without that line has every sale of that buyer's that wasn't voided, though some may be
unresolved. The line changes no total, warning or exit code, and the unknown buyer's note never has it.

## One buyer's note
`notes --buyer NAME` prints just that buyer's note, as it is in the full printout. NAME must match the
feed's spelling exactly, so `anna` is neither `Anna` nor `annabel`. A name that no feed could hold,
such as `?`, an empty one or one with white space, is a bad command line. A buyer whose sales were all
voided gets the usual table, and one with no sales gets this:

    $ out/fishclock notes examples/morning.feed --buyer cees
    Sale note for cees
    No purchases.
    Total due: 0.00

If that note isn't final, it says "No purchases found." instead. The whole feed is still decoded and
checked, so the warnings, refusals and exit codes are those of `notes`.

The note names no other buyer, though a lot's vessel, species or grade may be spelled like one.

## Catching up
A catch-up replays the current lot in the same format, with its description in full and each run
of ticks merged: `7-8 tick 6` stands for messages 7 and 8. A display reads it, and goes on with the
feed from the next number. Without `--at`, it reaches to the feed's last message. If it reaches an
`end`, that is its last line.

A catch-up that can't give the display all that it needs prints what it has, warns, and exits with 1:
- Messages were lost between its lot and the join.
- `--at` is in a range of the pooled feed, short of its last number. A range can't be split, so the
  catch-up ends before it, and the warning names it.
- A field of the lot isn't known, after an earlier loss. It's left out, and the warning names it.

## Several recordings
Hand over all that you have from one morning: other recorders' files, displays' logs and resent
messages. They're pooled by number into one feed, so lines may repeat and come in any order. Gaps,
contradictions, a late beginning, `end` and `--at` are judged on the pooled feed, so a file may hold
just `3 tick 12`.

An unreadable file, or a malformed or cut-short line in any file, refuses them all. Name each recording
on the command line, since joining them with `cat` or `sort` can hide a cut-short line.

Copies of a message count once. They're compared by what they say, so `tick` is `tick 1` and `55.5`
is `55.50`, but a bare `start` never matches one with a price. Copies that differ are a conflict,
which is refused even if it comes after `--at`. The refusal names both lines, and their files if there
are several:

    $ printf '5 take 4\n5 take 3\n' | out/fishclock notes
    fishclock: conflict between message 5 (line 1) and message 5 (line 2): the copies differ

A display's log begins with a catch-up, which says some things differently:
- **Copies of a lot** need the same lot number, and the same value for each field that both give. The
  pooled message has every field that any copy gives. A field that any copy leaves out didn't change,
  so it's a contradiction if another gives it a value other than the one it's known to inherit.
- **A range of ticks is set aside** if each of its numbers was also heard as a tick message with just
  that number. Their counts must add up to its own, or it's a conflict. It then overlaps nothing.
- **Any other range** may have single ticks or narrower ranges inside it. If those cover all of its
  numbers, they must add up to its count, and they're kept in its place. Otherwise they must leave a
  tick for each number that's not covered, and the range is kept in their place. Counts that don't
  fit, or another kind of message inside a range, are a conflict.

**`merge`** prints the pooled feed: each message once, in order, spelled as `catch-up` spells it. It
joins no ticks, fills in no inherited fields, and leaves lost numbers skipped. Its warnings, refusals
and exit codes are those of `stops`. Given its output, every command answers as it does for the files.
Write that output to a new file. If you redirect it to one of the recordings, the shell empties that
recording before it's read.

## Limits
**A feed without `end` can't show what came after its last message.** A sale that was voided there
stays confirmed, and the exit code can still be 0. So the notes say that they aren't final, and unless
the feed is empty, `notes`, `stops` and `merge` say so in their last warning. `catch-up` doesn't,
since a display joins during the auction.

**Nothing says which morning a message is from.** So a stale file can fill a gap and confirm a wrong
price, with no warning.

**Beside a lost lot message, a mistyped void can confirm a sale as the wrong lot.** If it names a sale
from before the gap, it seems to show that no lot was opened there.

**Spellings that merely look alike are separate buyers,** with no warning. That goes for Unicode's two
ways of writing `Åse`, for a letter from another alphabet, and for an invisible character that isn't
white space, such as a zero-width space. `--buyer` shows only the sales under the spelling that it's
given, and that note can still be final. The full printout has a note for each spelling.

**Two ranges that overlap, with neither inside the other, are a conflict unless one is set aside.** So
`3-5 tick 3` and `5-7 tick 3` are refused, even if both are true, unless all of 3 to 5 or all of 5 to 7
were also heard as single ticks. Narrower ranges don't count for that, and nor does a single tick that
`merge` dropped in favor of a range. Add a recording that has those ticks, or leave one log out.

**A display's log doesn't settle the lots before its own,** even where another copy shows that a field
didn't change.

**The archive forgets some of what its recordings said.** `merge` prints a lot message once, so it
doesn't show that a copy left a field out. It also drops the ticks inside a range that they only
partly cover. So a recording that turns up later may be refused beside the original files, and yet be
accepted beside their archive. Keep the original recordings if more may turn up, and pool the new ones
with those.

**Some doubts are needless.** The decoder uses only what "Lost messages" lists. Each of these leaves a
good sale out of a total, with a warning:
- It doesn't reason from prices or boxes, so a lost take stays unknown even if only one box was left.
- A sale with no ticks has an unknown price when only the step is unknown.
- It doesn't learn from the void of a lost sale. After `4 take 2`, `8 void 6` shows that 5-7 were a
  start, a stop and a take, yet the earlier sale "may be void". Later sales are doubted too, as if the
  gap could have held a lot.

**A gap can hide a contradiction.** The decoder doesn't search for what each gap held, so feeds like
these exit with 1, and aren't refused:
- Two buyers take 5 of 10 boxes each, one message is lost, and a third takes 10. One void can't have
  freed them all, but the third sale can be confirmed, and the first two are unresolved.
- A void names a lost sale that had no boxes left to buy, or no room for a first lot before it.
- After a lost tick, the ticks that were heard go below zero. That sale is unresolved.

**Money is counted in 64 bits, as cents.** A price that doesn't fit refuses the feed. For `notes`, so
does anyone's amount or total, even with `--buyer`.

## What's proved and what's tested
`stet prove` checks the proofs, and `stet test --scripts` runs the tests. Each proof is about one step,
such as one message, one gap or one total. It's only tested that the steps are put together rightly and
that their answers get printed, so no report is proved right as a whole.

These things are proved:
- **Prices.** A sale's price is its round's starting price less one step for each tick, and is never
  below zero.
- **Boxes.** Whenever a lot's sold and remaining boxes are known, they add up to its total. A void gives
  back just its sale's boxes, once, and that sale stays void.
- **Contradictions.** A start, tick, stop, take, void or end is accepted exactly when it comes in its
  turn and fits what's known of its lot. A sale whose take was lost counts there as one box, and one
  that may be void counts as none.
- **Notes.** Each decoded sale goes to its own buyer, once, with or without `--buyer`. A total is the
  sum of price times boxes over the confirmed sales. Those are just the sales that are neither void
  nor possibly void, and whose buyer and whole line are known.
- **Lost messages.** Each number up to the last is either heard or in a gap. A gap's length, and the
  messages on either side of it, rule out a kind of message exactly when it can't fit. A gap with room
  for a void puts its lot's earlier sales in doubt unless they're void, and one with room for a whole
  sale gives a reason that the notes aren't final. A new lot inherits the fields that it doesn't
  mention, unless a lot may have been lost.
- **Catch-ups.** A catch-up begins with a lot, and ends just at `--at` unless it has a gap or a range to
  report. Joining two ticks drops no tick and covers up no lost message.
- **Pooling.** No message or field is made up, and no copy is overruled. A range is accepted only if its
  count fits the ticks inside it.

These things are only tested:
- The program reads its messages and options, and prints its reports, warnings, "Not final" lines and
  exit codes, as this page says. It doesn't panic on damaged input, and copes with a million messages.
- After a loss, nothing is guessed, and nothing is doubted beyond what "Lost messages" says. That
  includes ruling out a lost lot. The tests drop messages from a model auction (src/harbor.tests), and
  compare the reports with a second model of what can still be known (src/witness.tests).
- A feed that has its `end` never bills a voided sale, and a note that looks final has every sale that
  wasn't voided. `--buyer` names no other buyer, and changes no warning, refusal or exit code.
- A display that catches up, other than inside a range, decodes the rest as if it had listened all
  along. A catch-up exits with 0 just if it has the lot's whole description and skips no message.
- Order, repeats and merging first change no output or exit code. Recordings without ranges that hold
  every message give the whole feed's notes, even beside displays' true logs. Once the feed has its
  `end`, another recording never changes a confirmed sale.
- Every range that fits is accepted, and the right ticks and ranges are kept or set aside. A slow model
  checks that (src/ranges.tests).

The proofs about voids rely on a lot's sales and gaps coming in order, which is checked on every call.

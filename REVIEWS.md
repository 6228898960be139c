# Reviews

## 2027-01-07, at fc8abbc: no bug found

### What I tried
- 12,000 generated mornings against a separate model, whole and with messages lost. No stated fact
  was wrong, no voided sale was billed, and no true feed was refused.
- On each: `--buyer` against the full printout, a display that catches up at a random point, two
  recordings pooled with that display's log, and `merge`'s output in place of its input. Also 36,000
  damaged feeds, with numbers up to the largest allowed, shuffled and repeated. None panicked.
- 36 odd names (Unicode spaces, invisible marks, `--help`, `--`), odd prices and bad command lines.
- The sample cut at every byte, CRLF, a byte order mark, links, pipes, 5,000 files, a file replaced
  while in use, two mornings pooled, the program piped into itself, and a full or closed output.
- Five shapes of feed of up to a million messages, in reverse order. Each command took under 1 s.

### For the owner to decide
None of these is a bug, since each is deliberate or falls under a stated limit. But each could hurt
someone, and I saw them all. The worst come first. "The sample" is examples/morning.feed, and "the
sample's lot" is its first line.

1. **A buyer who owes money can get "No purchases. Total due: 0.00".** The note itself gives no hint.
   - Without the sample's messages 4 and 19, anna gets it, with warnings and exit code 1. She owes
     469.50. This is the first question in NOTES.md.
   - From just the output of `catch-up` on the sample, bram gets it, with a warning but **exit code
     0**. He owes 280.00. Any recording that begins late at a fully described lot does the same.
   - From an empty file, everyone gets it, with **no warning and exit code 0**.

   Should the note say when it may be incomplete, and an empty feed get a warning?
2. **A feed without `end` can bill a voided sale, with exit code 0.** The sample's first ten lines bill
   bram 339.00 for the sale that message 11 voids. There's a warning, but it isn't on his note. This
   matters more now that buyers pay at the counter, perhaps while their lot is still open.
3. **One lost message can empty everyone's total for the rest of the morning.** Without the sample's
   message 1, or 16, both buyers' totals are 0.00. No later sale is confirmed until the clock has sent
   the species, grade, vessel and step again, which it does only when they change.
4. **A sale with no ticks is unresolved if only the step is unknown.** After the sample's lot, give
   `3 lot 9 species=ling grade=B vessel=Gull boxes=3 price=50.00`, `4 start`, `5 stop anna`,
   `6 take 2`, `7 end`. Anna owes 100.00 whatever message 2 was, but gets "unresolved: price" and 0.00.
   I count this among the needless doubts that you accepted, though README.md doesn't give this kind,
   and a sale does stay confirmed when an unused `price` or `boxes` is unknown.
5. **A gap can hide an oversold lot.** Anna and bram take 5 of 10 boxes each, one message is lost, and
   cees takes 10. His note bills a confirmed 600.00, and the only warning is of the lost message.
6. **The archive also forgets the ticks inside a range that they only partly cover.** Merge a feed that
   has `3-5 tick 6` with `3 tick 1`. A later `3 tick 2` is accepted beside that archive, but is a
   conflict beside the originals. No price changes. README.md's limit names only fields left out.
7. **`catch-up` can leave fields out with no warning and exit code 0.** Without the sample's message 1,
   `--at 18` gives lot 8 with no grade, vessel or step, so the display can't show a price.
8. **A note can show a rival's name as a vessel, species or grade,** as NOTES.md asks. With the sample's
   vessel renamed `bram`, anna's note has that word. It tells her nothing about his purchases.
9. **One bad line stops everyone's note.** That goes for a void of a sale in an earlier lot, another
   buyer's total that's too large, overlapping ranges, and the byte order mark in the middle when
   files that begin with one are joined by `cat`. Each refusal gives its reason.

## 2027-01-07, second review, at 332117d: no bug found

### What I tried
- 30,000 short mornings with up to six messages lost, against a search of every way to fill the gaps
  from a small set of messages. Every stated price, count, buyer and status held in every filling, and
  a sale that a gap could hide always had its warning. The needless doubts that I read were README.md's kinds.
- 5,000 mornings with up to four displays that lose messages and catch up from each other's logs.
  Each display agreed with its source. Pooling the logs never changed a confirmed sale, and an
  archive built one log at a time gave the same notes. The only refusals were those of case 4 below.
- Input and output that stall for two minutes, named pipes, a terminal that hangs up, a reset socket,
  closed streams, and signals in mid-read and mid-write. No failed read passed for a whole feed.
- Odd file names and option spellings, UTF-16, CR line endings, trailing NULs, wide characters, a name
  of 5,000 letters, a line of 40 MB, and the sample 100,000 times over. The largest took under 1 s.

### For the owner to decide
These are in addition to the nine above. I saw them all, and count none as a bug: each follows a stated
rule or limit, or comes from input that the program can't tell is wrong. The worst come first.

1. **A message from another morning can fill a gap, and bill a wrong price with no warning.** Pool the
   sample, less its message 3, with a stale file that holds `3 tick 40`. Anna gets a confirmed 50.00 a
   box, not 57.00, with exit code 0. Nothing in a feed says which morning it's from.
2. **`merge archive late > archive` loses the archive.** The shell empties it first, and an empty file
   among others gets no warning. With the sample as `archive` and its catch-up as `late`, lot 7 is gone,
   with exit code 0 and only the warning of a late beginning. Should README.md say to use a new file?
3. **Two spellings that look the same leave a sale off the note at the counter.** Put a no-break space
   after the sample's `19 stop anna`. `--buyer anna` gives 228.00, not 469.50, with no warning and exit
   code 0. So do Unicode's two ways of writing `Åse`. The clerk no longer sees the second note.
4. **The program's own catch-ups can conflict, though every line is true.** Take the sample's lot,
   `2 start`, `3 tick`, `4 tick`, `5 tick`, `6 stop anna`, `7 take 4`, `8 end`. `catch-up --at 4` writes
   `3-4 tick 2`. From a copy that lost message 3, `--at 5` writes `4-5 tick 2`. Together they stop
   everyone's note, even beside the whole feed. This stated limit refused 408 of my 5,000 mornings,
   in which each listener lost one message in ten.
5. **Adding a display's log can make a catch-up drop ticks, with no warning and exit code 0.** From
   case 4's feed without message 5, `--at 4` ends with `3-4 tick 2`. Add a log that has `3-5 tick 3`, and
   it ends at `2 start`. A display that goes on from message 5 then shows anna's 237.00 as unresolved.
   This is the closest to a bug: NOTES.md gives the behavior, but not as an exception to rule 6.
6. **A mistyped void can confirm a sale as the wrong fish at the wrong price.** In the sample, lose
   message 16 and finish with `20 take 1`, `21 void 14`, `22 end`. Anna's haddock at 40.25 is confirmed as
   cod at 59.25. The only warning is of the lost message. With message 16, the void is refused.
7. **Joining recordings with another tool can hide a line that was cut short.** A file that ends in
   `4 take 1`, cut from `4 take 12`, is refused. Through `sort -n`, or `cat` before a file that begins with
   a blank line, it bills one box, with exit code 0. Should README.md say to name the files instead?
8. **The void of a lost sale can leave later sales in needless doubt,** where README.md's example has
   only an earlier one. After the sample's lot, give `5 void 3`, `6 start`, `7 stop anna`, `8 take 2`, `9 end`.
   Messages 2-4 can't have held a lot, yet anna's 120.00 is "unresolved: lot details, price".

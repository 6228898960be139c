# Reviews

## 2027-01-07, at fc8abbc: no bug found

### What I tried
- 12,000 generated mornings against a separate model, whole and with messages lost. No stated fact
  was wrong, no voided sale was billed, and no true feed was refused.
- On each: `--buyer` against the full printout, a display that catches up at a random point, two
  recordings pooled with that display's log, and `merge`'s output in place of its input. Also 36,000
  damaged feeds, with numbers up to the largest allowed, shuffled and repeated. None panicked.
- 36 odd names (Unicode spaces, invisible marks, `--help`, `--`), odd prices and bad command lines.
- The sample cut at every byte, CRLF, a byte order mark, links, pipes, 5,000 files, a file replaced
  while in use, two mornings pooled, the program piped into itself, and a full or closed output.
- Five shapes of feed of up to a million messages, in reverse order. Each command took under 1 s.

### For the owner to decide
None of these is a bug, since each is deliberate or falls under a stated limit. But each could hurt
someone, and I saw them all. The worst come first. "The sample" is examples/morning.feed, and "the
sample's lot" is its first line.

1. **A buyer who owes money can get "No purchases. Total due: 0.00".** The note itself gives no hint.
   - Without the sample's messages 4 and 19, anna gets it, with warnings and exit code 1. She owes
     469.50. This is the first question in NOTES.md.
   - From just the output of `catch-up` on the sample, bram gets it, with a warning but **exit code
     0**. He owes 280.00. Any recording that begins late at a fully described lot does the same.
   - From an empty file, everyone gets it, with **no warning and exit code 0**.

   Should the note say when it may be incomplete, and an empty feed get a warning?
2. **A feed without `end` can bill a voided sale, with exit code 0.** The sample's first ten lines bill
   bram 339.00 for the sale that message 11 voids. There's a warning, but it isn't on his note. This
   matters more now that buyers pay at the counter, perhaps while their lot is still open.
3. **One lost message can empty everyone's total for the rest of the morning.** Without the sample's
   message 1, or 16, both buyers' totals are 0.00. No later sale is confirmed until the clock has sent
   the species, grade, vessel and step again, which it does only when they change.
4. **A sale with no ticks is unresolved if only the step is unknown.** After the sample's lot, give
   `3 lot 9 species=ling grade=B vessel=Gull boxes=3 price=50.00`, `4 start`, `5 stop anna`,
   `6 take 2`, `7 end`. Anna owes 100.00 whatever message 2 was, but gets "unresolved: price" and 0.00.
   I count this among the needless doubts that you accepted, though README.md doesn't give this kind,
   and a sale does stay confirmed when an unused `price` or `boxes` is unknown.
5. **A gap can hide an oversold lot.** Anna and bram take 5 of 10 boxes each, one message is lost, and
   cees takes 10. His note bills a confirmed 600.00, and the only warning is of the lost message.
6. **The archive also forgets the ticks inside a range that they only partly cover.** Merge a feed that
   has `3-5 tick 6` with `3 tick 1`. A later `3 tick 2` is accepted beside that archive, but is a
   conflict beside the originals. No price changes. README.md's limit names only fields left out.
7. **`catch-up` can leave fields out with no warning and exit code 0.** Without the sample's message 1,
   `--at 18` gives lot 8 with no grade, vessel or step, so the display can't show a price.
8. **A note can show a rival's name as a vessel, species or grade,** as NOTES.md asks. With the sample's
   vessel renamed `bram`, anna's note has that word. It tells her nothing about his purchases.
9. **One bad line stops everyone's note.** That goes for a void of a sale in an earlier lot, another
   buyer's total that's too large, overlapping ranges, and the byte order mark in the middle when
   files that begin with one are joined by `cat`. Each refusal gives its reason.

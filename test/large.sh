#!/bin/sh
# Runs each command on feeds far longer than a day's, to catch work that grows faster than the feed.
set -eu

lot='1 lot 1 species=cod grade=A vessel=Tern boxes=200000 price=10.00 step=0.01'

# A million messages, in 200,000 lots of one sale each.
awk -v lot="$lot" 'BEGIN {
  print lot
  n = 1
  for (i = 2; i <= 200001; i++) {
    print ++n, "start"
    print ++n, "tick 100"
    print ++n, "stop buyer" i % 1000
    print ++n, "take 1"
    print ++n, "lot", i
  }
  print ++n, "end"
}' > many_lots
"$PROGRAM" notes many_lots > out 2> err
test ! -s err
test "$(grep -c '^Total due: 1800.00$' out)" -eq 1000
"$PROGRAM" stops many_lots > out
test "$(grep -c ' 199999$' out)" -eq 200000
"$PROGRAM" catch-up many_lots > out
test "$(cat out)" = "1000001 lot 200001 ${lot#1 lot 1 }
1000002 end"

# One lot of 200,000 sales, each followed by a lost message that may have voided it.
awk -v lot="$lot" 'BEGIN {
  print lot
  n = 1
  for (i = 0; i < 200000; i++) {
    print ++n, "start"
    print ++n, "tick"
    print ++n, "stop buyer" i
    print ++n, "take 1"
    n++
  }
  print ++n, "lot 2"
}' > many_gaps

with_losses() {
  code=0
  "$PROGRAM" "$@" many_gaps > out 2> err || code=$?
  test "$code" -eq 1
}

with_losses notes
test "$(grep -c 'unresolved: may be void$' out)" -eq 200000
with_losses stops
test "$(grep -c ' lost ' out)" -eq 200000
with_losses catch-up --at 1000000
test "$(wc -l < out)" -eq 800001

# One lot of 200,000 sales that were lost whole, each of which is voided at the end.
awk -v lot="$lot" 'BEGIN {
  print lot
  for (i = 0; i < 200000; i++) {
    print 5 * i + 5, "start"
    print 5 * i + 6, "stop"
  }
  for (i = 0; i < 200000; i++) print 1000002 + i, "void", 5 * i + 3
}' > many_gaps

with_losses stops
test "$(grep -c ' void ' out)" -eq 200000

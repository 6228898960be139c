#!/bin/sh
# Runs each command on feeds far longer than a day's, to catch work that grows faster than the feed.
set -eu

lot='1 lot 1 species=cod grade=A vessel=Tern boxes=200000 price=10.00 step=0.01'

# Runs a command that must exit with 1.
with_losses() {
  code=0
  "$PROGRAM" "$@" > out 2> err || code=$?
  test "$code" -eq 1
}

# A million messages, in 200,000 lots of one sale each.
awk -v lot="$lot" 'BEGIN {
  print lot
  n = 1
  for (i = 2; i <= 200001; i++) {
    print ++n, "start"
    print ++n, "tick 100"
    print ++n, "stop buyer" i % 1000
    print ++n, "take 1"
    print ++n, "lot", i
  }
  print ++n, "end"
}' > many_lots
"$PROGRAM" notes many_lots > out 2> err
test ! -s err
test "$(grep -c '^Total due: 1800.00$' out)" -eq 1000
"$PROGRAM" notes --buyer buyer7 many_lots > one_note
sed -n '/^Sale note for buyer7$/,/^Total due/p' out | cmp - one_note
"$PROGRAM" stops many_lots > out
test "$(grep -c ' 199999$' out)" -eq 200000
"$PROGRAM" catch-up many_lots > out
test "$(cat out)" = "1000001 lot 200001 ${lot#1 lot 1 }
1000002 end"

# One lot of 200,000 sales, each followed by a lost message that may have voided it.
awk -v lot="$lot" 'BEGIN {
  print lot
  n = 1
  for (i = 0; i < 200000; i++) {
    print ++n, "start"
    print ++n, "tick"
    print ++n, "stop buyer" i
    print ++n, "take 1"
    n++
  }
  print ++n, "lot 2"
}' > possible_voids

with_losses notes possible_voids
test "$(grep -c 'unresolved: may be void$' out)" -eq 200000
test "$(grep -c '^Not final: the feed has no end$' out)" -eq 200000
mv err warnings
with_losses notes --buyer buyer7 possible_voids
test "$(grep -c 'unresolved: may be void$' out)" -eq 1
cmp warnings err
with_losses stops possible_voids
test "$(grep -c ' lost ' out)" -eq 200000
with_losses catch-up --at 1000000 possible_voids
test "$(wc -l < out)" -eq 800001

# One lot of 200,000 sales that were lost whole, each of which is voided at the end.
awk -v lot="$lot" 'BEGIN {
  print lot
  for (i = 0; i < 200000; i++) {
    print 5 * i + 5, "start"
    print 5 * i + 6, "stop"
  }
  for (i = 0; i < 200000; i++) print 1000002 + i, "void", 5 * i + 3
}' > lost_sales

with_losses stops lost_sales
test "$(grep -c ' void ' out)" -eq 200000

# Two shuffled recordings of the million messages, each of which lost some that the other heard.
shuffled_without() {
  awk -v lost="$1" 'BEGIN { srand(lost) }
    NR % 1000 != lost { other = 1 + int(rand() * ++n); line[n] = line[other]; line[other] = $0 }
    END { for (i = 1; i <= n; i++) print line[i] }' many_lots
}

shuffled_without 1 > office
shuffled_without 2 > quay
"$PROGRAM" merge office quay > out
cmp out many_lots
for command in notes stops catch-up; do
  "$PROGRAM" "$command" many_lots > expected
  "$PROGRAM" "$command" quay office > out
  cmp expected out
done

# The logs of 300,000 displays, one joining at each tick of a round. So each range is inside the next,
# and the lot has as many copies.
awk -v lot="$lot" 'BEGIN {
  print lot
  print "2 lot 2"
  print "3 start 3000.00"
  for (i = 1; i <= 300000; i++) print 3 + i, "tick"
}' > long_round
awk -v fields="${lot#1 lot 1 }" 'BEGIN {
  for (i = 1; i <= 300000; i++) {
    print "2 lot 2", fields
    print "4-" (3 + i), "tick", i
  }
}' > displays
"$PROGRAM" merge displays long_round > out 2> err
sed "2s/$/ ${lot#1 lot 1 }/" long_round | cmp - out

# Logs whose ranges all overlap, and each stand for half of that round.
awk 'BEGIN { for (i = 4; i <= 150004; i++) print i "-" (i + 149999), "tick", 150000 }' > displays
"$PROGRAM" merge displays long_round > out 2> err
cmp long_round out

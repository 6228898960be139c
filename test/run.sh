#!/bin/sh
# Tests the output and exit codes of the built program, $PROGRAM. It runs in an empty folder.
set -eu

# Runs a command, saves what it prints in the files out and err, and checks its exit code.
expect_exit() {
  expected_code=$1
  shift
  code=0
  "$@" > out 2> err || code=$?
  if [ "$code" != "$expected_code" ]; then
    echo "$*: expected exit code $expected_code, but got $code: $(cat err)"
    exit 1
  fi
}

expect_text() {
  grep -qF -- "$2" "$1" || { echo "expected '$2' in $1, but got: $(cat "$1")"; exit 1; }
}

cat > feed <<END
1 lot 7 species=cod grade=A vessel=Tern boxes=10 price=60.00 step=0.25
2 start
3 tick 2
4 tick 10
5 stop anna
6 take 4
END
expect_exit 0 "$PROGRAM" notes feed
expect_text out 'Total due: 228.00'
cp out expected

expect_exit 0 "$PROGRAM" notes --buyer anna feed
diff expected out

# No feed can hold a name that isn't UTF-8.
expect_exit 2 "$PROGRAM" notes --buyer "$(printf 'ann\345')" feed
expect_text err '--buyer must be one word'
test ! -s out

# A display that joins after message 4 ends up with the same notes.
expect_exit 0 "$PROGRAM" catch-up --at 4 feed
{ cat out; tail -n 2 feed; } > joined
expect_exit 0 "$PROGRAM" notes < joined
diff expected out

sed 3d feed > lossy
expect_exit 1 "$PROGRAM" notes lossy
expect_text out 'unresolved: price'
expect_text err 'message 3 was lost'

expect_exit 2 "$PROGRAM" notes missing
expect_text err 'no such file or folder'

# Output that can't be written outranks a lost message.
if [ -w /dev/full ]; then
  expect_exit 3 sh -c '"$PROGRAM" notes lossy > /dev/full'
  expect_text err 'the output is incomplete'
  expect_text err 'message 3 was lost'
  expect_text err 'the feed has no end'
fi

# A late beginning is reported above the output, and the other warnings below it.
lot='2 lot 8 species=cod grade=A vessel=Tern boxes=10 price=60.00 step=0.25'
printf '%s\n' "$lot" '4 lot 9' > late
expect_exit 1 sh -c '"$PROGRAM" merge late 2>&1'
diff - out <<END
fishclock: the feed begins at message 2, so earlier lots aren't shown
$lot
4 lot 9
fishclock: message 3 was lost
fishclock: the feed has no end, so messages after 4 may be missing
END

expect_exit 0 "$PROGRAM" --help
expect_text out usage

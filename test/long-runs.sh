#!/bin/sh
# Runs the built program at full size. The time limits are some twenty times what it needs.
set -e
solutions=$(dirname "$0")/../solutions

expect_run() {
  expected_code=$1 expected_line=$2
  shift 2
  code=0
  timeout 20 "$PROGRAM" run "$@" > out || code=$?
  if [ "$code" != "$expected_code" ] || [ "$(tail -n 1 out)" != "$expected_line" ]; then
    echo "run $*: exit code $code, and it printed: $(tail -n 3 out)"
    exit 1
  fi
}

"$PROGRAM" assemble "$solutions/ledger.moves" > ledger.bin
expect_run 0 'solved: 70,000,005 ticks' ledger ledger.bin --mail 10000000

printf '0 -> jump.go\n3 -> mul.go\n1 -> fetch.go\n' | "$PROGRAM" assemble - > forever.bin
expect_run 1 'cut off: 200,000,000 ticks' ledger forever.bin

# The trace has a heading and a line for each tick, and then come the bag's line and the verdict.
expect_run 1 'cut off: 1,000,000 ticks' ledger forever.bin --trace --limit 1000000
[ "$(wc -l < out)" -eq 1000003 ]

# --last keeps the heading and the end of that.
{ head -n 1 out; tail -n 300002 out; } > end
expect_run 1 'cut off: 1,000,000 ticks' ledger forever.bin --last 300000 --limit 1000000
cmp end out

# Of 35 million lines, each of the four bags keeps three.
expect_run 0 'express: 35,000,062 ticks (the express time is 35,000,062)' ledger ledger.bin --last 3
[ "$(wc -l < out)" -eq 21 ]

# A million moves, with no jump among them.
{ yes wait | head -n 999998; printf 'inbox -> outbox\n0 -> bell\n'; } | "$PROGRAM" assemble - > long.bin
expect_run 0 'solved: 1,000,000 ticks' forward long.bin --mail 5 --limit 1000000

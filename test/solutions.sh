#!/bin/sh
# Assembles each of the solutions with the built program, and has it judged, both on its challenge
# and on that challenge's sheet.
set -e
solutions=$(dirname "$0")/../solutions

expect_verdict() {
  "$PROGRAM" assemble "$solutions/$2.moves" | "$PROGRAM" run "$1" - > out
  tail -n 1 out | grep -qxF "$3" || { echo "$2: expected '$3', but got: $(cat out)"; exit 1; }

  "$PROGRAM" assemble "$solutions/$2.moves" > program
  "$PROGRAM" sheet "$1" | "$PROGRAM" play - program > played
  diff out played
}

expect_verdict forward forward 'express: 338 ticks (the express time is 338)'
expect_verdict postage postage-patient 'solved: 1,293 ticks (the express time is 541)'
expect_verdict postage postage-overlapped 'express: 541 ticks (the express time is 541)'
expect_verdict heaviest heaviest 'express: 1,951 ticks (the express time is 1,951)'
expect_verdict returns returns 'express: 2,128 ticks (the express time is 2,128)'
expect_verdict ledger ledger 'express: 35,000,062 ticks (the express time is 35,000,062)'

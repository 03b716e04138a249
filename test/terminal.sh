#!/bin/sh
# At a terminal, set has shown all of bag 1 while it's still running bag 2.
set -e

if ! script -qec true /dev/null < /dev/null > /dev/null 2>&1; then
  echo "it needs util-linux's script, to make a terminal" > "$SKIP_FILE"
  exit 0
fi

# This never ends on a bag that has a letter in it.
printf 'unread -> jump.if\nwait\nwait\n0 -> bell\n' | "$PROGRAM" assemble - > program
printf 'task: t\nlimit: 99999999999\nbag: =>\nbag: 1 =>\n' > sheet

has_shown_bag_1() { tr -d '\r' < screen | cmp -s - expected; }

for options in '' '--last 2'; do
  head -n 3 sheet | "$PROGRAM" play - program $options | sed '$d' > expected
  : > screen
  command="exec timeout --foreground 60 \"\$PROGRAM\" set sheet program $options > finished"
  SHELL=/bin/sh script -qc "echo \$\$ > pid; $command" /dev/null < /dev/null > screen &

  for _ in $(seq 200); do
    if has_shown_bag_1; then break; fi
    sleep 0.1
  done

  kill "$(cat pid)"
  wait
  has_shown_bag_1 || { echo "set $options had shown: '$(cat screen)'"; exit 1; }
done

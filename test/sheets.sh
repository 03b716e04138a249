#!/bin/sh
# Sets and plays sheets with the built program, at full size and through real pipes.
set -e
solutions=$(dirname "$0")/../solutions

# With its answers and express time struck out, a challenge's sheet is set back to what it was.
for name in forward postage-overlapped heaviest returns ledger; do
  "$PROGRAM" assemble "$solutions/$name.moves" > "$name.bin"
  "$PROGRAM" sheet "${name%-*}" > whole
  sed -e '/^express:/d' -e 's/ =>.*//' whole | "$PROGRAM" set - "$name.bin" > finished 2> report
  cmp whole finished
done

# A hundred open bags, each with the most letters, and the longest ones.
mail=$(seq -s ' ' -2147483648 -2147473649)
{ echo 'task: Post every letter.'; for _ in $(seq 100); do echo "bag: $mail"; done; } > draft
timeout 20 "$PROGRAM" set draft forward.bin > finished 2> report
[ "$(sed -e '1,2d' -e '$d' finished | cut -d '>' -f 2 | uniq)" = " $mail" ]
timeout 20 "$PROGRAM" play finished forward.bin > report
[ "$(tail -n 1 report)" = 'express: 3,000,500 ticks (the express time is 3,000,500)' ]
timeout 20 "$PROGRAM" set finished forward.bin > again 2> report
cmp finished again

# A report that's lost stops set, as it does play, and no sheet is printed.
printf '0 -> jump.go\nwait\nwait\n' | "$PROGRAM" assemble - > forever.bin
printf 'task: Wait.\nlimit: 9223372036854775807\nbag:\n' > endless
{ timeout 20 "$PROGRAM" set endless forever.bin --trace 2>&1 || echo $? > code; } | head -n 1 > first
[ "$(cat code)" = 141 ]

if [ -w /dev/full ]; then
  code=0
  "$PROGRAM" set draft forward.bin > finished 2> /dev/full || code=$?
  [ "$code" = 2 ]
  [ ! -s finished ]
fi

# Reviews

## 2027-01-06, at 1e7983c
No bug was found.

### What was tried, on the built program
- 20,000 random programs in `run`, `play` and `set`, against a separate model. They had busy clerks,
  overlapping jumps, every kind of ending, and limits and express times at their edges. `--last` was
  1, 2, within one of the trace's length, and the largest N. Every report, trace, sheet and exit code
  matched. Each finished sheet earned `express`, and was the same when it was set again.
- The 15 given cases, and each solution on 500 random bags.
- 9,000 damaged sheets, listings and programs, with no panic. By hand: odd numbers in options and
  sheets, tasks that look like sheet lines, byte order marks, stray CRs, bad UTF-8 and odd labels.
- Files that were empty, missing, swapped, cut short, linked or piped, and full or closed output.
- Bags of 10,000 and 10,001 letters, a million bags (0.5 s), a million labels (2 s), and `ledger`'s
  largest mail (3 s). With the largest N, `ledger --last` printed the same 35 million lines as
  `--trace`, in 7 s and under 1 MB.

### For the owner to decide
Each of these follows the rules as they're written, but could hurt a player.
1. **A sheet that's cut short can give an unearned `express`, with no warning.** The express time comes
   before the bags, and nothing marks the end. README.md's first program is only `solved` on `forward`,
   in 432 ticks. With `post sheet forward | head -n 5 | post play - mine`, it gets
   `express: 20 ticks (the express time is 338)`.
2. **Someone else's sheet can all but turn off the cut-off.** With `limit: 9223372036854775807`, an
   endless program would run for centuries. It had printed nothing when it was stopped after 10 s, even
   with `--last 3`. `play --limit` does override the sheet.
3. **A sheet may be impossible, and the player is the one who's told `wrong`.** One with `express: 1`,
   `bag: 1 => 1` and `bag: 1 => 2` is played like any other. Also, `set` can't tell that the setter's
   program is wrong: for "Post each letter doubled", a forwarding program gave `bag: 3 => 3`.
4. **Memorizing beats any honest time.** A `ledger` program that posts -775546272 for every n over 3
   gets `express: 90 ticks`, against 35,000,062, and is wrong on `--mail 4`. The ticket for sheets
   accepted this, and accepted taking a hand-written sheet on trust.
5. **A small draft can take a lot of memory,** since `set` keeps every answer until the end. A 70 KB
   draft of 10,000 open bags, with 10,000 letters posted for each, took 635 MB to print a 200 MB sheet.

## 2027-01-06, second review, at ab004eb
No bug was found. This one looked where the review above didn't.

### What was tried
All but the first were on the built program.
- Whether a wrong program gets through the built-in bags. The six solutions were given one to three
  random edits, 15 million times in all, and run in a separate model on the bags that `sheet` prints.
  Just three passed the bags and then failed on other mail. Each had three stray moves, which used a
  pigeonhole for no purpose, and none was fast enough for `express`.
- `assemble`, on 5,000 listings built from known bytes, with forward, stacked and final labels, labels
  such as `wait`, comments that look like moves, and both line endings. Every byte matched. With one bad
  line added to each, that line was always named. Also labels at moves 32,767 and 32,768.
- Traces from `run` and `set` into a non-blocking pipe, to a reader that stalled for 35 s, and while the
  command was stopped and resumed. Nothing was lost. Also a program that came a byte at a time, a draft
  typed at a terminal, Ctrl-C, and a file size limit that was reached partway through a sheet (exit 2).
- Repeated options, `--`, mail that begins with a minus, files named `-`, `-x` or `help`, a name that
  isn't UTF-8, `..` after a link, and README.md's examples of playing and setting.
- Tasks with NULs, escapes, final CRs or a million characters. Each was the same when it was set again.
- A program of 25 million moves (0.3 s, 200 MB), and 2 GB of zeros (refused in 2.5 s, with 2 GB).

### For the owner to decide
These are small, and no written rule forbids them. The five above are still open.
1. **Ctrl-C in `set --last` loses the report of the bags that had finished,** even at a terminal. Take a
   draft with a task, `limit: 99999999999`, `bag: =>` and `bag: 1 =>`, and the program
   `unread -> jump.if`, `wait`, `wait`, `0 -> bell`, which never ends on bag 2. Stopped after 2 s,
   `set --last 2` had shown nothing. `play --last 2` and plain `set` had both shown bag 1 as delivered.
2. **An empty program is a `fault`, and isn't refused.** So a mistake in a listing ends as a verdict:
   `echo 'inbox -> outbx' | post assemble - | post run forward -` names the mistake, but then prints
   `fault: 1 tick` and exits with 1. A script that has only the exit code can't tell it from a real run.
3. **`assemble` makes an empty program with no warning.** A listing whose lines end in a bare CR, and
   which begins with a comment, is all comment. It gives no bytes, and exits with 0.
4. **Someone else's sheet can send escapes to the terminal.** `set` prints a task as it was written, so
   one with ESC `[2J` in it can clear the screen. The same bytes in a bad number are shown safely.
5. **`--mail` can cut off a right program,** since the limit doesn't grow with the mail. The express
   solution to `heaviest` is `cut off` on `--mail "$(seq 12000)"`, and the report doesn't mention `--limit`.

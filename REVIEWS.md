# Reviews

## 2027-01-06, at 1e7983c
No bug was found.

### What was tried, on the built program
- 20,000 random programs in `run`, `play` and `set`, against a separate model. They had busy clerks,
  overlapping jumps, every kind of ending, and limits and express times at their edges. `--last` was
  1, 2, within one of the trace's length, and the largest N. Every report, trace, sheet and exit code
  matched. Each finished sheet earned `express`, and was the same when it was set again.
- The 15 given cases, and each solution on 500 random bags.
- 9,000 damaged sheets, listings and programs, with no panic. By hand: odd numbers in options and
  sheets, tasks that look like sheet lines, byte order marks, stray CRs, bad UTF-8 and odd labels.
- Files that were empty, missing, swapped, cut short, linked or piped, and full or closed output.
- Bags of 10,000 and 10,001 letters, a million bags (0.5 s), a million labels (2 s), and `ledger`'s
  largest mail (3 s). With the largest N, `ledger --last` printed the same 35 million lines as
  `--trace`, in 7 s and under 1 MB.

### For the owner to decide
Each of these follows the rules as they're written, but could hurt a player.
1. **A sheet that's cut short can give an unearned `express`, with no warning.** The express time comes
   before the bags, and nothing marks the end. README.md's first program is only `solved` on `forward`,
   in 432 ticks. With `post sheet forward | head -n 5 | post play - mine`, it gets
   `express: 20 ticks (the express time is 338)`.
2. **Someone else's sheet can all but turn off the cut-off.** With `limit: 9223372036854775807`, an
   endless program would run for centuries. It had printed nothing when it was stopped after 10 s, even
   with `--last 3`. `play --limit` does override the sheet.
3. **A sheet may be impossible, and the player is the one who's told `wrong`.** One with `express: 1`,
   `bag: 1 => 1` and `bag: 1 => 2` is played like any other. Also, `set` can't tell that the setter's
   program is wrong: for "Post each letter doubled", a forwarding program gave `bag: 3 => 3`.
4. **Memorizing beats any honest time.** A `ledger` program that posts -775546272 for every n over 3
   gets `express: 90 ticks`, against 35,000,062, and is wrong on `--mail 4`. The ticket for sheets
   accepted this, and accepted taking a hand-written sheet on trust.
5. **A small draft can take a lot of memory,** since `set` keeps every answer until the end. A 70 KB
   draft of 10,000 open bags, with 10,000 letters posted for each, took 635 MB to print a 200 MB sheet.

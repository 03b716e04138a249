# Notes

## Open questions
- SPEC.md says that programs "win" by exploiting delays, and also that a patient program is a
  solution. Here both solve a challenge, and only a fast one earns the verdict `express`.
- SPEC.md doesn't say what a busy clerk does with a second capsule. Here he starts on it too, since
  that's the only way for every answer to land on its promised tick.
- Should a program that memorizes the answers pass? It does, since the bags are fixed, and on `ledger`
  it's express by millions of ticks. Bags drawn from the program's own bytes would stop that, and
  still repeat for one program, but two players' times would no longer be for the same mail.

## Rules that must always hold
1. Every answer lands on exactly the tick promised, however many clerks are busy. Until then the
   out-tray holds the old one. A jump is the dispatcher's answer, and is just as punctual.
2. The same program and mail always give the same run, with or without a trace.
3. A program that names a desk that doesn't exist is refused before any of it runs.
4. A program that never finishes is cut off, and one that finishes within the limit never is.
5. A challenge counts as solved only if the program posts exactly the right letters for every bag.
6. A long run takes no more memory than a short one.
7. Every challenge can be solved in its express time.

## Other rules
- A challenge's bags and limit are the same in every run, and for every program.
- Judging stops at the first wrong letter or fault. The tick count is then the total so far, and
  includes that tick. A trace has no line for a tick that faults.
- Running past the last move is a fault, even if a jump is on its way.
- Ringing the bell ends the run at once. Letters left in the inbox and unfinished work don't matter.
- A bag from `--mail` has to follow the challenge's rule for mail, and can't earn `express`.
- In a listing, a line has at most one label, which is a letter and then letters, digits or
  underscores, and isn't a desk's name.

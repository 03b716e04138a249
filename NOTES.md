# Notes

## Rules that must always hold
Where a rule is about a run, it holds for `run`, `play` and `set` alike.

1. Every answer lands on exactly the tick promised, however many clerks are busy. Until then the
   out-tray holds the old one. A jump is the dispatcher's answer, and is just as punctual.
2. The same program and mail always give the same run. Neither `--trace` nor `--last` changes a verdict,
   a tick count, an exit code or a finished sheet, and the lines that `--last` shows for a bag are
   exactly the end of its full trace.
3. A program that names a desk that doesn't exist is refused before any of it runs. So is one with no
   moves, and `assemble` never makes one.
4. A program that never finishes is cut off, and one that finishes within the limit never is.
5. A challenge or a sheet counts as solved only if the program posts exactly the right letters for
   every bag. For an open bag, which only `set` takes, any letters are right, up to 10,000 of them.
6. A long run takes no more memory than a short one, but for the answers that `set` has to print. That
   holds with a trace too, and with `--last N` however large N is.
7. The five challenges can be solved in their express times. So can a sheet as `set` prints it: the
   program that it was set with earns `express` on it in exactly that time, and setting it again with
   that program changes nothing.
8. Playing a built-in challenge's sheet gives exactly what `run` gives.
9. Wherever a printed sheet is cut short, a program earns `express` on what's left only if it does on
   the whole sheet.
10. A listing or a sheet means the same, whichever of the three line endings it's written with.
11. Nothing on a sheet makes the command print a control character other than a tab or LF.

## Other rules
- Judging stops at the first wrong letter or fault. The tick count is then the total so far, and
  includes that tick. A trace has no line for a tick that faults.
- Running past the last move is a fault, even if a jump is on its way.
- Ringing the bell ends the run at once. Letters left in the inbox and unfinished work don't matter.
- A bag from `--mail` has to follow the challenge's rule for mail, and can't earn `express`.
- In a listing, a line has at most one label, which is a letter and then letters, digits or
  underscores, and isn't a desk's name.
- A sheet is checked whole before the program is read, even the lines that `--limit` or `set` replace.
- A sheet or a listing may begin with a byte order mark, and its last line needs no line ending. On a
  sheet, a line that isn't UTF-8 is bad, even if it's a comment.
- On a sheet, a line's name is in lower case, with the colon right after it. `=>` needs no spaces
  around it. Only spaces and tabs are blank, so a form feed among numbers is a mistake.
- If `set` can't write its report, it stops as `play` would, and prints no sheet.

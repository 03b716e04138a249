# Pneumatic Post Office

This is a programming puzzle for the terminal. You pick a challenge, such as posting a bag of numbered
letters in reverse order, and write a small program for it. The command runs your program on several
bags of mail, and tells you whether it was right and how many ticks it took. Each challenge has an
*express time* to match.

A program can do just one thing, which is to send a capsule with a number in it from one desk to
another. A capsule in a clerk's trigger tray starts him working, and his answer lands a fixed number of
ticks later. You can wait for it, or put those ticks to use. A processor that works like this is called
transport-triggered.

## Your first program

Run these commands from the top of a checkout. The first builds the game, the second lists the five
challenges, and the third lists every desk.

```sh
stet build -o tmp/post
tmp/post challenges
tmp/post desks
```

The challenge `forward` asks you to post every letter, in order. Write your program as a *listing*, with
one move on each line. `assemble` turns that into bytes, and `run` judges them:

```sh
cat > tmp/mine.moves <<END
        next -> jump.in     # A label stands for its move's number.
next:   inbox -> outbox     # Post one letter.
        unread -> jump.if   # If any are left, start a jump back to next.
        wait                # This is short for 0 -> bin, which does nothing.
        wait
        0 -> bell           # Ring the bell to finish.
END
tmp/post assemble tmp/mine.moves > tmp/mine
tmp/post run forward tmp/mine
```

```
bag 1: delivered in 14 ticks
bag 2: delivered in 6 ticks
bag 3: delivered in 402 ticks
bag 4: delivered in 10 ticks
solved: 432 ticks (the express time is 338)
```

The program waits twice because a jump takes three ticks to land, so the two moves after `jump.if` are
made whether it jumps or not. Without the waits, the bell would ring after the first letter. To reach the
express time, find useful work for such ticks.

## The office

| Clerk | Trigger | Answer | Delay |
|-|-|-|-:|
| adder | `add.go` | `add.out` = `add.in` + capsule | 2 |
| comparer | `less.go` | `less.out` = 1 if `less.in` < capsule, and otherwise 0 | 3 |
| fetcher | `fetch.go` | `fetch.out` = what's in that pigeonhole, from 0 to 255 | 4 |
| multiplier | `mul.go` | `mul.out` = `mul.in` × capsule | 5 |
| dispatcher | `jump.go` | goes to that move, counting from 0 | 3 |
| dispatcher | `jump.if` | goes to move `jump.in`, unless the capsule is 0 | 3 |

- One move is made on each tick. Work that's started on tick t lands in time for the move on tick
  t + delay, and until then the out-tray holds the old answer. So two more moves follow each jump.
- A clerk works from what he had when he was triggered. He can be triggered again while he's busy,
  and each answer lands on its own tick. That goes for jumps too.
- The shelves `a` to `d` and the in-trays keep what's sent to them. `file.go` fills pigeonhole
  `file.in` at once.
- Numbers are signed and have 32 bits, and arithmetic wraps around. Everything starts at 0 for each bag.
- Take letters from `inbox`, post answers to `outbox`, and send anything to `bell` to finish.

A program is bytes, four to a move: the desk that it's from, the desk that it's to, and a signed 16-bit
number (high byte first) that's sent if the first desk is `00`. `desks` gives each desk's byte, so you
can also write a program without `assemble`.

## Verdicts

| Verdict | Meaning | Exit code |
|-|-|-:|
| `express` | Every bag was delivered, within the challenge's express time in all | 0 |
| `solved` | Every bag was delivered, but more slowly | 0 |
| `wrong` | A letter was wrong, extra or missing | 1 |
| `fault` | The inbox was empty, or a pigeonhole or the next move didn't exist | 1 |
| `cut off` | The bell hadn't rung by the limit | 1 |
| `refused` | There are no bytes, or they name a desk that doesn't exist, or aren't whole, valid moves | 3 |

`assemble` exits with 3 for a listing that has a mistake or no moves. A bad command line, a mistake on
a sheet, a file that can't be read or output that can't be written exits with 2. The exceptions are a
closed pipe, as after `| head`, which is 141, and `--help` that can't be written, which is 101.

A challenge's bags and limit are the same in every run, and for every program, so that times can be
compared. So a program that memorizes the answers passes.

## Watching a run

`run` takes `--trace` to print every tick, `--mail "3 4 5"` to try one bag of your own, and
`--limit N` to change when a bag is cut off.

To see just the ticks that led up to each bag's end, use `--last N`. It prints the last N lines of each
bag's trace, and needs no `--trace`:

```sh
tmp/post run forward tmp/mine --mail "3 4 5" --last 5
```

```
 tick  move  tube                        capsule  just landed
   10     1  inbox -> outbox                   5  jump=1
   11     2  unread -> jump.if                 0
   12     3  0 -> bin                          0
   13     4  0 -> bin                          0
   14     5  0 -> bell                         0
bag 1: delivered in 14 ticks
solved: 14 ticks
```

solutions/ has an express solution to each challenge, so look only if you want it spoiled. For
`postage` there are two. The patient one takes 12 ticks a parcel, and the overlapped one takes 5. In
these commands, `-` stands for standard input:

```sh
tmp/post assemble solutions/postage-patient.moves | tmp/post run postage -
tmp/post assemble solutions/postage-overlapped.moves | tmp/post run postage - --trace
```

## Setting a challenge

Write the task and some bags on a *sheet*, and solve it yourself. A bag with no `=>` is *open*, and
`set` fills in its answer with the letters that your program posts, up to 10,000 of them. Your total
becomes the express time:

```sh
cat > tmp/draft <<END
task: Post each letter doubled.
bag: 1 2 3 => 2 4 6
bag: -5
END
tmp/post assemble - > tmp/double <<END
        next -> jump.in
next:   inbox -> a
        a -> add.in
        a -> add.go
        unread -> jump.if
        add.out -> outbox
        wait
        0 -> bell
END
tmp/post set tmp/draft tmp/double > tmp/doubles
```

`set` reports on standard error. If every bag is delivered, it prints the finished sheet:

```
task: Post each letter doubled.
limit: 100000
bag: 1 2 3 => 2 4 6
bag: -5 => -10
express: 28
```

Pass that on, and anyone can play it:

```sh
tmp/post play tmp/doubles tmp/double
```

```
bag 1: delivered in 20 ticks
bag 2: delivered in 8 ticks
express: 28 ticks (the express time is 28)
```

Both take `--trace` and `--last N`, and `-` for one of their two files. `play` takes `--limit N` too.
At a terminal, `set` shows all of a bag's lines before it begins the next bag. A trace that goes to a
pipe or a file is buffered. To start from a built-in challenge, `tmp/post sheet postage` prints it as
a sheet.

| Line | How many | Meaning |
|-|-|-|
| `task: TEXT` | One | What the program has to do |
| `limit: N` | At most one | When each bag is cut off, which is 100000 if it's left out |
| `express: N` | At most one | The time to match. Without it, the best verdict is `solved` |
| `bag: MAIL => LETTERS` | One or more | Up to 10,000 numbers on each side, with spaces between them |

A sheet is UTF-8, and its lines come in any order. Blank lines, and those that begin with `#`, are
ignored. Anything else is a mistake, and so is an open bag in `play`. The first bad line is named, and
the exit code is 2.

A task is kept as written, but it's a mistake for one to hold a control character (U+0000 to U+001F, or
U+007F to U+009F) other than a tab. A comment may hold them.

In sheets and listings alike, a line ends at LF, CR LF or a bare CR, in any mix. Each is one ending when
lines are counted, so LF and then CR is two. Every line of a printed sheet ends in LF alone.

That an express time can be met is promised for the five challenges, and for sheets as `set` prints
them. `play` takes a time or an answer that was written by hand on trust.

Nothing marks a sheet's end, so one that's cut short may still be played, on what's left of it, and a
program may solve that and not the whole. But `set` and `sheet` print the express time last, so a
program earns `express` on what's left only if it does on the whole sheet. A sheet whose time comes
before its bags has no such protection until it's set again.

## What's proved, and what's tested

The proofs cover the judging in `run`, `play` and `set`, for every program and all mail. They hold it to
src/rules.stet, which states the office's rules a second time, so read that file first. They start once
a command's input has been read, and stop before anything is printed.

They all assume that output can be written. An untraced run of a bag that has an answer is proved to end,
never to crash and to allocate no memory. With a trace or an open bag, the proofs assume that the command
doesn't crash or hang.

These are proved:
- **The office** follows the rules above on every tick, so each answer is right and lands exactly on
  time. A tick faults exactly when it needs a letter, a pigeonhole or a move that isn't there.
- **A program** is accepted exactly when it's one or more whole, valid moves. A refusal names the first
  bad move, if there is one, and nothing is run. `assemble` makes no empty program.
- **Verdicts** and tick counts are true to the run, as the table above has them. No run passes its limit,
  and a judged program exits with 0 for just `solved` and `express`.
- **Challenges** expect the letters that their tasks describe, and use only mail that follows their
  rules. A challenge's sheet has the bags, limit and express time that `run` uses.
- **Traces** change no verdict, tick count or finished sheet. Their lines are made in order, each from
  its own tick, and none twice.
- **`set`** prints a sheet exactly when every bag is delivered. The sheet is the draft, with the
  program's letters as the open bags' answers. The program earns `express` on it in exactly its time, and
  sets it the same again. At a terminal, `set` flushes its report between bags.

These are only tested:
- **The commands** read their arguments and listings correctly, print the right words, numbers and bytes,
  and pass on the right exit codes. Each desk has the right name and byte.
- **Sheets** are read correctly, and read back as they were printed, which the proofs about playing a
  printed sheet or setting it again rely on. Cutting a printed sheet short never makes `express` easier.
  Nothing on a sheet makes the command print a control character other than a tab or LF. Line endings
  make no difference to a sheet or a listing.
- **Traces** have a line for every move, or with `--last N` for just the last N. A real terminal shows
  each of `set`'s bags in time, in a test that's skipped without util-linux's `script`.
- **Challenges** keep their bags and limits, and their express times can be met. The bags catch many
  likely slips, but not every mistake.
- **Memory** stays flat with a trace, and in an open bag but for its answer. That test is skipped without
  GNU time.

The compiler checks that the judging uses no clock, file or source of chance, so a run always repeats.
The command checks as it runs that a challenge's own mail follows its rule, that a bag has fewer than
2^31 letters, and that no task holds a control character other than a tab.

## Speed and memory

As measured by hand, the office makes about 200 million ticks a second, or 3 million with a trace. Memory
stayed under 1 MB for 15 billion ticks, and for 35 million with a trace. A sheet is held in memory whole,
and one with a million short bags took about a second to set or play, and up to 180 MB. `--last` runs each
bag twice, first to find its end, so with a small N it takes about twice as long as a run with no trace.

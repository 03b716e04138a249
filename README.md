# Pneumatic Post Office

A terminal puzzle on a transport-triggered processor. The only instruction sends a capsule with a
number in it from one desk to another. A capsule in a clerk's trigger tray starts him working, and
his answer lands a fixed number of ticks later. You can wait for it, or put those ticks to use.

## Playing

    stet build -o tmp/post
    tmp/post challenges    # the five puzzles
    tmp/post desks         # every desk, and its byte

A program is bytes, four to a move: the desk that it's from, the desk that it's to, and a signed
16-bit number (high byte first) that's sent if the first desk is `00`. This one forwards every letter:

    printf '\000\140\000\001\001\003\000\000\002\142\000\000' > tmp/mine
    printf '\000\004\000\000\000\004\000\000\000\005\000\000' >> tmp/mine
    tmp/post run forward tmp/mine

```
bag 1: delivered in 14 ticks
bag 2: delivered in 6 ticks
bag 3: delivered in 402 ticks
bag 4: delivered in 10 ticks
solved: 432 ticks (the express time is 338)
```

`assemble` makes the same bytes from a listing:

    tmp/post assemble - > tmp/mine <<END
            next -> jump.in     # A label stands for its move's number.
    next:   inbox -> outbox
            unread -> jump.if
            wait                # This is short for 0 -> bin.
            wait
            0 -> bell
    END

`run` takes `--trace` to print every tick, `--mail "3 4 5"` to try one bag of your own, and
`--limit N` to change when a bag is cut off.

To see just the ticks that led up to each bag's end, use `--last N`. It prints the last N lines of each
bag's trace, and needs no `--trace`:

    tmp/post run forward tmp/mine --mail "3 4 5" --last 5

```
 tick  move  tube                        capsule  just landed
   10     1  inbox -> outbox                   5  jump=1
   11     2  unread -> jump.if                 0
   12     3  0 -> bin                          0
   13     4  0 -> bin                          0
   14     5  0 -> bell                         0
bag 1: delivered in 14 ticks
solved: 14 ticks
```

solutions/ has an express solution to each challenge, so look only if you want it spoiled. For
`postage` there are two. The patient one takes 12 ticks a parcel, and the overlapped one takes 5:

    tmp/post assemble solutions/postage-patient.moves | tmp/post run postage -
    tmp/post assemble solutions/postage-overlapped.moves | tmp/post run postage - --trace

## Setting a challenge

Write the task and some bags on a *sheet*, and solve it yourself. A bag with no `=>` is *open*, and
`set` fills in its answer from your program. Your total becomes the express time:

    cat > tmp/draft <<END
    task: Post each letter doubled.
    bag: 1 2 3 => 2 4 6
    bag: -5
    END
    tmp/post assemble - > tmp/double <<END
            next -> jump.in
    next:   inbox -> a
            a -> add.in
            a -> add.go
            unread -> jump.if
            add.out -> outbox
            wait
            0 -> bell
    END
    tmp/post set tmp/draft tmp/double > tmp/doubles

`set` reports on standard error. If every bag is delivered, it prints the finished sheet:

```
task: Post each letter doubled.
limit: 100000
bag: 1 2 3 => 2 4 6
bag: -5 => -10
express: 28
```

Pass that on, and anyone can play it:

    tmp/post play tmp/doubles tmp/double

```
bag 1: delivered in 20 ticks
bag 2: delivered in 8 ticks
express: 28 ticks (the express time is 28)
```

Both take `--trace` and `--last N`, and `-` for one of their two files. `play` takes `--limit N` too.
At a terminal, `set` shows all of a bag's lines before it begins the next bag.
To start from a built-in challenge, `tmp/post sheet postage` prints it as a sheet.

| Line | How many | Meaning |
|-|-|-|
| `task: TEXT` | One | What the program has to do |
| `limit: N` | At most one | When each bag is cut off, which is 100000 if it's left out |
| `express: N` | At most one | The time to match. Without it, the best verdict is `solved` |
| `bag: MAIL => LETTERS` | One or more | Up to 10,000 numbers on each side, with spaces between them |

A sheet is UTF-8, and its lines come in any order. Blank lines, and those that begin with `#`, are
ignored. Anything else is a mistake, and so is an open bag in `play`. The first bad line is named, and
the exit code is 2.

A task is kept as written, but it's a mistake for one to hold a control character (U+0000 to U+001F, or
U+007F to U+009F) other than a tab. A comment may hold them.

In sheets and listings alike, a line ends at LF, CR LF or a bare CR, in any mix. Each is one ending when
lines are counted, so LF and then CR is two. Every line of a printed sheet ends in LF alone.

That an express time can be met is promised for the five challenges, and for sheets as `set` prints
them. `play` takes a time or an answer that was written by hand on trust.

Nothing marks a sheet's end, so one that's cut short may still be played, on what's left of it, and a
program may solve that and not the whole. But `set` and `sheet` print the express time last, so a
program earns `express` on what's left only if it does on the whole sheet. A sheet whose time comes
before its bags has no such protection until it's set again.

## The office

| Clerk | Trigger | Answer | Delay |
|-|-|-|-:|
| adder | `add.go` | `add.out` = `add.in` + capsule | 2 |
| comparer | `less.go` | `less.out` = 1 if `less.in` < capsule, and otherwise 0 | 3 |
| fetcher | `fetch.go` | `fetch.out` = what's in that pigeonhole, from 0 to 255 | 4 |
| multiplier | `mul.go` | `mul.out` = `mul.in` × capsule | 5 |
| dispatcher | `jump.go` | goes to that move, counting from 0 | 3 |
| dispatcher | `jump.if` | goes to move `jump.in`, unless the capsule is 0 | 3 |

- One move is made on each tick. Work that's started on tick t lands in time for the move on tick
  t + delay, and until then the out-tray holds the old answer. So two more moves follow each jump.
- A clerk works from what he had when he was triggered. He can be triggered again while he's busy,
  and each answer lands on its own tick. That goes for jumps too.
- The shelves `a` to `d` and the in-trays keep what's sent to them. `file.go` fills pigeonhole
  `file.in` at once.
- Numbers are signed and have 32 bits, and arithmetic wraps around. Everything starts at 0 for each bag.
- Take letters from `inbox`, post answers to `outbox`, and send anything to `bell` to finish.

| Verdict | Meaning | Exit code |
|-|-|-:|
| `express` | Every bag was delivered, within the challenge's express time in all | 0 |
| `solved` | Every bag was delivered, but more slowly | 0 |
| `wrong` | A letter was wrong, extra or missing | 1 |
| `fault` | The inbox was empty, or a pigeonhole or the next move didn't exist | 1 |
| `cut off` | The bell hadn't rung by the limit | 1 |
| `refused` | There are no bytes, or they name a desk that doesn't exist, or aren't whole, valid moves | 3 |

`assemble` exits with 3 for a listing that has a mistake or no moves. A bad command line, a mistake on
a sheet, a file that can't be read or output that can't be written exits with 2. The exceptions are a
closed pipe, as after `| head`, which is 141, and `--help` that can't be written, which is 101.

## What's proved, and what's tested

src/rules.stet states the office's rules a second time, with no state: it works out each tick from
the list of the deliveries before it. The proofs hold the code to that, so it's the file to read first.

Proved, for every program and all mail, in `run`, `play` and `set`, with or without a trace:
- **Timing.** Every answer is right, lands exactly its clerk's delay after its trigger, and stays in
  the out-tray until the next one lands. The move on that tick sees it. Moves are made in order,
  except on the tick that a jump lands.
- **Desks.** Shelves, in-trays and pigeonholes keep what they were last sent, and the inbox gives
  each letter once, in order. A tick faults exactly when it needs a letter, a pigeonhole or a move
  that isn't there, and says which.
- **Refusal.** Bytes are accepted exactly when they're one or more whole moves between desks that exist,
  with no stray number. Each is read by the table that `desks` prints. Unless there are no bytes, a
  refusal names the first bad move and a true flaw in it. Nothing of a refused program is run.
- **A bag** is delivered exactly when the program posts the right letters, and no others, and rings
  the bell within the limit. Its tick count is the tick on which the run ended.
- **The limit.** A run is cut off exactly when it reaches the limit with no bell, fault or wrong
  letter. No run takes more ticks than its limit.
- **A challenge or a sheet** is solved exactly when every one of its bags is delivered. A solution is
  `express` exactly when its total is no more than the express time. The total is the sum of the ticks
  for the bags that were run. A judged program exits with 0 for just `solved` and `express`.
- **The right letters** for a built-in bag are those that its challenge's task describes. `run` never
  uses mail that breaks the challenge's rule.
- **A trace changes nothing.** Verdicts, tick counts and finished sheets are the same with `--trace` or
  `--last` as without.
- **A trace's lines** are made in order, and none twice. Each is made from its own tick's number, move
  and answers, even if `--last` leaves out the tick on which the work began. Which ticks get a line is
  only tested.
- **An open bag** is delivered exactly when the program rings the bell within the limit, having posted
  at most 10,000 letters. Those letters become its answer.
- **`set`** prints a sheet, and exits with 0, exactly when every bag is delivered. The sheet keeps its
  task, limit, mail and given answers. The program earns `express` on it in exactly the express time,
  and setting it again with that program gives the same sheet.
- **A built-in challenge's sheet** has the bags, limit and express time that `run` uses.

Without a trace, the run of a bag that has an answer is also proved to end, never to crash, and to
allocate no memory. With a trace or an open bag, the proofs assume that the command doesn't crash or
hang. They all assume that its output can be written. The compiler checks that the judging uses no
clock, file or source of chance, so the same program and mail give the same run.

The proofs cover the judging. They start once a command has been picked and its input has been read,
and they stop before anything is printed. These are only tested:
- Reading the command line, starting the right command, and passing on its exit code. That includes
  taking any `--mail` that follows the challenge's rule, and which of 1, 2 and 3 a failure exits with.
- Reading a sheet and naming its mistakes, and that a printed sheet reads back the same. The rules
  above rely on that whenever a printed sheet is played or set again.
- That cutting a printed sheet short never makes `express` easier. Random sheets are cut at every byte.
- That a listing or a sheet means the same with any mix of line endings.
- That a terminal has shown a finished bag while `set` runs the next. It's proved just that `set` flushes
  its report there between bags. test/terminal.sh reads a real terminal, and is skipped without
  util-linux's `script`.
- That nothing on a sheet makes the command print a control character other than a tab or LF.
- That reports and traces print what the judging found, in the right words and numbers.
- That `--trace` shows every move, and that `--last N` shows the last N and no others. For random
  programs, each tick's line is compared with a plain model's, and `--last` with the end of the full
  trace. `--last` is also tried on each way that a bag can end.
- That the bags and the limits stay as they are, and that the bags are hard to pass by luck: the long
  ones are varied, the short ones include the smallest jobs, and a range of likely slips is caught.
  That isn't every mistake, and a program that memorizes the answers passes.
- That the five challenges' express times can be met.
- That memory stays flat with a trace or `--last`, or in an open bag, which keeps only its answer. For
  each of the three commands, test/memory.sh compares the built program's peak at 10,000 ticks and at
  5 million, or 100 million without a trace. It's skipped without GNU time.
- That each desk's name and byte are the right ones.
- What `assemble`, `challenges` and `desks` print. Of `assemble`, it's proved just that a program that
  it encodes has at least one move.

Checked at run time: that a challenge's own mail follows its rule, that a bag has fewer than 2^31
letters, and that no task holds a control character other than a tab.

Measured by hand: about 200 million ticks a second, or 3 million with a trace. Memory stayed under
1 MB for 15 billion ticks, and for 35 million with a trace. A sheet is held in memory whole: one with
a million short bags took about a second to set or play, and up to 160 MB. `--last` runs each bag twice,
first to find its end, so with a small N it takes about twice as long as a run with no trace.

# Pneumatic Post Office

A terminal puzzle on a transport-triggered processor. The only instruction sends a capsule with a
number in it from one desk to another. A capsule in a clerk's trigger tray starts him working, and
his answer lands a fixed number of ticks later. You can wait for it, or put those ticks to use.

## Playing

    stet build -o tmp/post
    tmp/post challenges    # the five puzzles
    tmp/post desks         # every desk, and its byte

A program is bytes, four to a move: the desk that it's from, the desk that it's to, and a signed
16-bit number (high byte first) that's sent if the first desk is `00`. This one forwards every letter:

    printf '\000\140\000\001\001\003\000\000\002\142\000\000' > tmp/mine
    printf '\000\004\000\000\000\004\000\000\000\005\000\000' >> tmp/mine
    tmp/post run forward tmp/mine

```
bag 1: delivered in 14 ticks
bag 2: delivered in 6 ticks
bag 3: delivered in 402 ticks
solved: 422 ticks (the express time is 327)
```

`assemble` makes the same bytes from a listing:

    tmp/post assemble - > tmp/mine <<END
            next -> jump.in     # A label stands for its move's number.
    next:   inbox -> outbox
            unread -> jump.if
            wait                # This is short for 0 -> bin.
            wait
            0 -> bell
    END

`run` takes `--trace` to print every tick, `--mail "3 4 5"` to try one bag of your own, and
`--limit N` to change when a bag is cut off.

solutions/ has an express solution to each challenge, so look only if you want it spoiled. For
`postage` there are two. The patient one takes 12 ticks a parcel, and the overlapped one takes 5:

    tmp/post assemble solutions/postage-patient.moves | tmp/post run postage -
    tmp/post assemble solutions/postage-overlapped.moves | tmp/post run postage - --trace

## The office

| Clerk | Trigger | Answer | Delay |
|-|-|-|-:|
| adder | `add.go` | `add.out` = `add.in` + capsule | 2 |
| comparer | `less.go` | `less.out` = 1 if `less.in` < capsule, and otherwise 0 | 3 |
| fetcher | `fetch.go` | `fetch.out` = what's in that pigeonhole, from 0 to 255 | 4 |
| multiplier | `mul.go` | `mul.out` = `mul.in` × capsule | 5 |
| dispatcher | `jump.go` | goes to that move, counting from 0 | 3 |
| dispatcher | `jump.if` | goes to move `jump.in`, unless the capsule is 0 | 3 |

- One move is made on each tick. Work that's started on tick t lands in time for the move on tick
  t + delay, and until then the out-tray holds the old answer. So two more moves follow each jump.
- A clerk works from what he had when he was triggered. He can be triggered again while he's busy,
  and each answer lands on its own tick. That goes for jumps too.
- The shelves `a` to `d` and the in-trays keep what's sent to them. `file.go` fills pigeonhole
  `file.in` at once.
- Numbers are signed and have 32 bits, and arithmetic wraps around. Everything starts at 0 for each bag.
- Take letters from `inbox`, post answers to `outbox`, and send anything to `bell` to finish.

| Verdict | Meaning | Exit code |
|-|-|-:|
| `express` | Every bag was delivered, within the challenge's express time in all | 0 |
| `solved` | Every bag was delivered, but more slowly | 0 |
| `wrong` | A letter was wrong, extra or missing | 1 |
| `fault` | The inbox was empty, or a pigeonhole or the next move didn't exist | 1 |
| `cut off` | The bell hadn't rung by the limit | 1 |
| `refused` | The bytes name a desk that doesn't exist, or aren't whole, valid moves | 3 |

`assemble` exits with 3 for a mistake in a listing. A bad command line, a file that can't be read or
output that can't be written exits with 2.

## What's proved, and what's tested

Proved, for every program and all mail:
- A trigger promises the right answer for exactly its clerk's delay, and nothing else promises one.
  Each tick brings every answer one tick closer and loses none. An out-tray changes only when an
  answer is due, and the move on that tick sees it.
- Moves are made in order, except on the tick that a jump is due.
- Bytes are accepted exactly when they're whole moves between desks that exist, with no stray
  number, and each is read as the move that it names.
- A run without a trace ends within its limit, and is cut off only at that limit. It can't crash,
  and allocates no memory.

The compiler also checks that the judging uses no clock, file or source of chance, so the same
program and mail give the same run.

Only tested:
- The delays' values, the shelves, in-trays, pigeonholes and inbox, and when a move is a fault. Random
  programs are compared with a plain model on every tick.
- The verdicts, the challenges' answers, and that each express time can be met.
- The trace, the assembler and the command line.

Measured by hand: about 200 million ticks a second, or 3 million with a trace. Memory stayed under
1 MB for 15 billion ticks, and for 35 million with a trace.

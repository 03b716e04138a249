// Runs a bag with as much of its trace as was asked for. A trace has a line for each tick.
import ./clerks { Clerk, Clerks }
import ./judge { Bag, Limit, Mail, Run }
import ./moves { Move }
import ./office { Delivery }
import ./reports { Piece }
import ./rules

pub type LineCount = Int where it >= 1

// How much of each bag's trace is shown.
pub type Trace = off | full | tail(LineCount)

const heading = " tick  move  tube                        capsule  just landed\n"

// Returns what `judge.run_watched` does.
pub fn run<E>(
  program: [Move],
  mail: Mail,
  answer: [i32]?,
  limit: Limit,
  trace: Trace,
  report: fn(Piece) fails E,
) -> (Run, List<i32>) fails E {
  claim if succeeds {
    judge.is_true_outcome(result.0, result.1, program, mail, answer, limit)
  }

  // A trace changes nothing.
  claim if succeeds
      and answer is some(expected)
      and judge.run(program, mail, expected, limit) returns untraced {
    result.0 == untraced
  } by {
    if answer is some(expected) {
      bag = Bag { mail, expected }
      judge.only_one_report_is_true(
        result.0,
        judge.run(program, mail, expected, limit),
        program,
        bag,
        limit,
      )
    }
  }

  // A proof would need an invariant in the closure below, and one there can't count calls.
  tested claim if succeeds {
    has_shown(trace, rules.history(program, mail, result.0.ticks).size)
  }

  claim before line(tick, sent, clerks) { is_true_line(tick, sent, clerks, program, mail) }

  // For a tail, the bag is run once unseen, to find where it ends. Keeping the latest lines instead
  // would take memory that grows with the run, up to a count that has no limit.
  hidden = match trace {
    :off => return run_unseen(program, mail, answer, limit)
    :full => 0
    :tail(count) => lines_before_tail(run_unseen(program, mail, answer, limit).0, count)
  }

  report(:text(heading))
  judge.run_watched(program, mail, answer, limit, (tick, sent, clerks) => {
    if tick > hidden { report(:text(line(tick, sent, clerks))) }
  })
}

// A bag with an answer goes to `judge.run`, which is proved to end and to allocate nothing.
fn run_unseen(program: [Move], mail: Mail, answer: [i32]?, limit: Limit) -> (Run, List<i32>) {
  expected = answer else return judge.run_watched(program, mail, none, limit, (_, _, _) => {})
  (judge.run(program, mail, expected, limit), [])
}

// How many lines of this run's trace come before its last `count`.
fn lines_before_tail(ended: Run, count: LineCount) -> Int {
  // A tick that faults has no line.
  lines = if ended.ending is :fault(_) { ended.ticks - 1 } else { ended.ticks }
  max(lines - count, 0)
}

// However a run ends, what's left is `count` of the moves that it made, or else all of them.
pub proof fn a_tail_is_as_long_as_asked(
  ended: Run,
  count: LineCount,
  program: [Move],
  bag: Bag,
  limit: Int,
) {
  require judge.is_true_report(ended, program, bag, limit)

  spec made = rules.history(program, bag.mail, ended.ticks)
  claim made.size - lines_before_tail(ended, count) == min(count, made.size)
}

// The answers at the end of the line landed in time for the move on it.
pub fn line(tick: Int, sent: Delivery, clerks: Clerks) -> Text {
  var text = "{"{tick}".pad_start(5)}  {"{sent.at}".pad_start(4)}  "
  text.add("{sent.move}".pad_end(24))
  text.add("{sent.capsule}".pad_start(11))
  for clerk in Clerk.all {
    if clerks.has_landed(clerk) { text.add("  {answer_name(clerk)}={clerks.out_tray(clerk)}") }
  }

  text.push('\n')
  text
}

table answer_name(clerk: Clerk) -> Str {
  :adder      => "add.out"
  :comparer   => "less.out"
  :fetcher    => "fetch.out"
  :multiplier => "mul.out"
  :dispatcher => "jump"
}

// Of a full trace with this many lines, just the part that was asked for has been made.
spec fn has_shown(trace: Trace, lines: Int) -> Bool {
  shown = match trace {
    :off => 0
    :full => lines
    :tail(count) => min(count, lines)
  }

  line.calls.size == shown and every line(tick, _, _) returned _ { lines - shown < tick <= lines }
}

// A line is made from its own tick's move and answers, and follows only those of earlier ticks.
spec fn is_true_line(
  tick: Int,
  sent: Delivery,
  clerks: Clerks,
  program: [Move],
  mail: [i32],
) -> Bool {
  made = rules.history(program, mail, tick)
  made.size == tick
    and made.last() == sent
    and office.clerks_follow(clerks, made)
    and every line(earlier, _, _) returned _ { earlier < tick }
}

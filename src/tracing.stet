// A run's trace, which has a line for each tick.
import ./clerks { Clerk, Clerks }
import ./judge { Bag, Run }
import ./moves { Move }
import ./office { Delivery }
import ./rules

pub type LineCount = Int where it >= 1

// How much of each bag's trace is shown.
pub type Trace = off | full | tail(LineCount)

pub const heading = " tick  move  tube                        capsule  just landed\n"

// How many lines of this run's trace come before its last `count`.
pub fn lines_before_tail(run: Run, count: LineCount) -> Int {
  // A tick that faults has no line.
  lines = if run.ending is :fault(_) { run.ticks - 1 } else { run.ticks }
  max(lines - count, 0)
}

// However a run ends, what's left is `count` of the moves that it made, or else all of them.
pub proof fn a_tail_is_as_long_as_asked(
  run: Run,
  count: LineCount,
  program: [Move],
  bag: Bag,
  limit: Int,
) {
  require judge.is_true_report(run, program, bag, limit)

  spec made = rules.history(program, bag.mail, run.ticks)
  claim made.size - lines_before_tail(run, count) == min(count, made.size)
}

// The answers at the end of the line landed in time for the move on it.
pub fn line(tick: Int, sent: Delivery, clerks: Clerks) -> Text {
  var text = "{"{tick}".pad_start(5)}  {"{sent.at}".pad_start(4)}  "
  text.add("{sent.move}".pad_end(24))
  text.add("{sent.capsule}".pad_start(11))
  for clerk in Clerk.all {
    if clerks.has_landed(clerk) { text.add("  {answer_name(clerk)}={clerks.out_tray(clerk)}") }
  }

  text.push('\n')
  text
}

table answer_name(clerk: Clerk) -> Str {
  :adder      => "add.out"
  :comparer   => "less.out"
  :fetcher    => "fetch.out"
  :multiplier => "mul.out"
  :dispatcher => "jump"
}

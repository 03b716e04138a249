// A run's trace, which has a line for each tick.
import ./clerks { Clerk, Clerks }
import ./office { Delivery }

pub const heading = " tick  move  tube                        capsule  just landed\n"

// The answers at the end of the line landed in time for the move on it.
pub fn line(tick: Int, sent: Delivery, clerks: Clerks) -> Text {
  var text = "{"{tick}".pad_start(5)}  {"{sent.at}".pad_start(4)}  "
  text.add("{sent.move}".pad_end(24))
  text.add("{sent.capsule}".pad_start(11))
  for clerk in Clerk.all {
    if clerks.has_landed(clerk) { text.add("  {answer_name(clerk)}={clerks.out_tray(clerk)}") }
  }

  text.push('\n')
  text
}

table answer_name(clerk: Clerk) -> Str {
  :adder      => "add.out"
  :comparer   => "less.out"
  :fetcher    => "fetch.out"
  :multiplier => "mul.out"
  :dispatcher => "jump"
}

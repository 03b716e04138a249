// Writes `set`'s report on standard error. That has no buffer of its own, as standard output has,
// and a write for each tick would slow a trace down.
import system
import unix { Stderr, Terminal }
import ./reports { Piece }
import ./tracing { Trace }

const buffer_size = 8192

pub data LostReport { reason: system.FsError }

type Buffer { unwritten: List<u8> = [], shows_each_bag: Bool }

// Gives `fill` a function to report with, and has written the whole report when it returns.
pub fn with_report<T: Owned>(
  trace: Trace,
  fill: fn(fn(Piece) fails LostReport) -> T fails LostReport,
) -> T fails LostReport {
  // With no trace, a report has just a line for each bag, which would seldom fill the buffer. So
  // each is shown at once, even in a log. A trace fills it sooner, and is quicker without a write
  // for each short bag, so it pays for those only at a terminal, where someone is watching.
  var buffer = Buffer { shows_each_bag: trace is :off or Terminal.is_terminal(:error) }
  outcome = fill(piece => buffer.add(piece))
  buffer.flush()
  outcome
}

fn Buffer.add(edit self, piece: Piece) fails LostReport {
  match piece {
    :text(bytes) => {
      @unwritten.extend(bytes)
      if @unwritten.size >= buffer_size { @flush() }
    }
    :end_of_bag => if @shows_each_bag { @flush() }
  }
}

fn Buffer.flush(edit self) fails LostReport {
  if Stderr.write(@unwritten) is :failed(reason) { fail LostReport { reason } }
  @unwritten.clear()
}

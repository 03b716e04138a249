// What `run`, `play` and `set` tell the player. A report is handed over in pieces as it's made, so
// that a long trace takes no memory.
import ./challenges { ExpressTime }
import ./judge { Run }
import ./moves { Refusal }
import ./scores { Score, Verdict }

// `end_of_bag` follows all of a bag's lines, for whoever wants them shown before the next begins.
pub type Piece = text([u8]) | end_of_bag

pub fn print_refusal<E>(refusal: Refusal, report: fn(Piece) fails E) fails E {
  report(:text("{Verdict.refused.word}: {refusal}\n"))
}

pub fn print_run<E>(index: Size, run: Run, report: fn(Piece) fails E) fails E {
  report(:text("bag {index + 1}: {run}\n"))
}

pub fn print_score<E>(score: Score, express: ExpressTime?, report: fn(Piece) fails E) fails E {
  line = "{score.verdict.word}: {judge.ticks_text(score.ticks)}"
  if score.verdict is :solved | :express and express is some(time) {
    report(:text("{line} (the express time is {time.with_commas()})\n"))
  } else {
    report(:text("{line}\n"))
  }
}

// Judges a player's program on a challenge or a sheet, for `run` and `play`.
import ./challenges { ExpressTime }
import ./judge { Bag, Limit }
import ./moves
import ./reports { Piece, print_refusal, print_score }
import ./scores { Verdict, delivers_all, is_true_score, judge_bags }
import ./tracing { Trace }

// There's no express time for a player's own mail, and a sheet needn't have one.
pub data Plan { bags: List<Bag>, express: ExpressTime?, limit: Limit, trace: Trace }

pub fn play<E>(bytes: [u8], plan: Plan, report: fn(Piece) fails E) -> Verdict fails E uses nothing {
  // Only bytes that aren't a program are refused, and none of them is run.
  claim if succeeds { (result == :refused) == (moves.decode(bytes) fails _) }
  claim before judge.run_ticks(program, _, _, _, _) { program == moves.decode(bytes) }

  claim if succeeds and moves.decode(bytes) returns program {
    (result is :solved | :express) == delivers_all(program, plan.bags, plan.limit)
  }

  // The player is shown the true score, and its verdict is the one that's returned.
  claim before print_score(score, _, _) {
    is_true_score(score, moves.decode(bytes), plan.bags, plan.limit, plan.express)
  }

  claim if succeeds and result != :refused {
    last print_score(score, _, _) returned _ and score.verdict == result
  }

  program = moves.decode(bytes) catch refusal {
    print_refusal(refusal, report)
    return :refused
  }

  score = judge_bags(program, plan.bags, plan.limit, plan.express, plan.trace, report, (_, _) => {})
  print_score(score, plan.express, report)
  score.verdict
}

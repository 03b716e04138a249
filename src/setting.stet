// Finishes a draft from the setter's own program, for `set`.
import ./challenges { ExpressTime }
import ./judge { Bag }
import ./moves { Move }
import ./playing { Plan }
import ./reports { Piece, print_refusal, print_score }
import ./scores {
  Score, Verdict, delivers_all, finishes_all, is_true_score, judge_bags, total_ticks,
}
import ./sheets { Draft, DraftBag, Sheet }
import ./tracing { Trace }

// Reports as `play` does when there's no express time. Returns the finished sheet too, if every bag
// was delivered.
pub fn set<E>(
  bytes: [u8],
  draft: Draft,
  trace: Trace,
  report: fn(Piece) fails E,
) -> (Verdict, Sheet?) fails E uses nothing {
  // Only bytes that aren't a program are refused, and none of them is run.
  claim if succeeds { (result.0 == :refused) == (moves.decode(bytes) fails _) }
  claim before judge.run_ticks(program, _, _, _, _) { program == moves.decode(bytes) }

  claim if succeeds {
    result.0 != :express and (result.1 is not none) == (result.0 == :solved)
  }

  claim if succeeds and moves.decode(bytes) returns program {
    (result.0 == :solved) == finishes_all(program, draft.bags, draft.limit)
  }

  claim if succeeds and result.1 is some(sheet) { is_set_by(sheet, draft, moves.decode(bytes)) }

  // The setter is shown the score of the bags that were run, and its verdict is returned.
  claim before print_score(score, express, _) {
    express is none and is_true_score(score, moves.decode(bytes), draft.bags, draft.limit, none)
  }

  claim if succeeds and result.0 != :refused {
    last print_score(score, _, _) returned _ and score.verdict == result.0
  }

  program = moves.decode(bytes) catch refusal {
    print_refusal(refusal, report)
    return (:refused, none)
  }

  var bags = List<Bag>()
  score = judge_bags(program, draft.bags, draft.limit, none, trace, report, (given, kept) => {
    bags.push(Bag { mail: given.mail, expected: given.answer else kept })
  })

  print_score(score, none, report)
  if score.verdict != :solved { return (score.verdict, none) }
  (:solved, Sheet { task: draft.task, limit: draft.limit, express: ExpressTime(score.ticks), bags })
}

// These are the draft's bags, in order, and only the open ones have been given answers.
spec fn are_filled_in(bags: [Bag], given: [DraftBag]) -> Bool {
  bags.size == given.size and every at in 0..bags.size {
    bags[at].mail == given[at].mail and match given[at].answer {
      some(answer) => bags[at].expected == answer
      none => bags[at].expected.size <= 10_000
    }
  }
}

// The sheet is the draft, with this program's answers and its total as the express time.
spec fn is_set_by(sheet: Sheet, draft: Draft, program: [Move]) -> Bool {
  sheet.task == draft.task
    and sheet.limit == draft.limit
    and are_filled_in(sheet.bags, draft.bags)
    and delivers_all(program, sheet.bags, sheet.limit)
    and sheet.express is some(time)
    and time == total_ticks(program, sheet.bags, sheet.limit)
}

// Nobody is handed a sheet whose express time can't be met.
pub proof fn the_setter_earns_express(
  sheet: Sheet,
  draft: Draft,
  program: [Move],
  plan: Plan,
  score: Score,
) {
  require is_set_by(sheet, draft, program),
    is_true_score(score, program, plan.bags, plan.limit, plan.express)
  require plan.bags == sheet.bags, plan.express == sheet.express, plan.limit == sheet.limit

  claim score.verdict == :express and sheet.express == score.ticks
}

// `copied` is the finished sheet as a draft. Its program finishes it, and only to the same sheet.
pub proof fn setting_again_changes_nothing(
  sheet: Sheet,
  draft: Draft,
  program: [Move],
  copied: Draft,
  again: Sheet,
) {
  require is_set_by(sheet, draft, program)
  require copied.task == sheet.task,
    copied.limit == sheet.limit,
    copied.bags.size == sheet.bags.size
  require every at, bag in sheet.bags {
    copied.bags[at] == DraftBag { mail: bag.mail, answer: bag.expected }
  }

  claim finishes_all(program, copied.bags, copied.limit)
  claim if is_set_by(again, copied, program) { again == sheet }
}

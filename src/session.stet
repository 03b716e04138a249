// Takes a program through a challenge's bags, and reports on each one and on the whole.
import ./challenges { ExpressTime }
import ./judge { Bag, Ending, Limit, Mail, Run }
import ./moves { Move, Program }
import ./reports { Piece, print_refusal, print_run, print_score }
import ./rules
import ./sheets { Draft, DraftBag, Sheet }
import ./tracing { Trace }

pub table Verdict | word: Str | exit_code: u8 {
  express         | "express" | 0
  solved          | "solved"  | 0
  wrong           | "wrong"   | 1
  fault           | "fault"   | 1
  cut_off         | "cut off" | 1
  refused         | "refused" | 3
}

// There's no express time for a player's own mail, and a sheet needn't have one.
pub data Plan { bags: List<Bag>, express: ExpressTime?, limit: Limit, trace: Trace }

// The last line of a report. `ticks` is the total for the bags that were run.
pub data Score { verdict: Verdict, ticks: Int }

pub fn play<E>(bytes: [u8], plan: Plan, report: fn(Piece) fails E) -> Verdict fails E uses nothing {
  // Only bytes that aren't a program are refused, and none of them is run.
  claim if succeeds { (result == :refused) == (moves.decode(bytes) fails _) }
  claim before judge.run_ticks(program, _, _, _, _) { program == moves.decode(bytes) }

  claim if succeeds and moves.decode(bytes) returns program {
    (result is :solved | :express) == delivers_all(program, plan.bags, plan.limit)
  }

  // The player is shown the true score, and its verdict is the one that's returned.
  claim before print_score(score, _, _) {
    is_true_score(score, moves.decode(bytes), plan.bags, plan.limit, plan.express)
  }

  claim if succeeds and result != :refused {
    last print_score(score, _, _) returned _ and score.verdict == result
  }

  program = moves.decode(bytes) catch refusal {
    print_refusal(refusal, report)
    return :refused
  }

  score = judge_bags(program, plan.bags, plan.limit, plan.express, plan.trace, report, (_, _) => {})
  print_score(score, plan.express, report)
  score.verdict
}

// Reports as `play` does when there's no express time. Returns the finished sheet too, if every bag
// was delivered.
pub fn set<E>(
  bytes: [u8],
  draft: Draft,
  trace: Trace,
  report: fn(Piece) fails E,
) -> (Verdict, Sheet?) fails E uses nothing {
  // Only bytes that aren't a program are refused, and none of them is run.
  claim if succeeds { (result.0 == :refused) == (moves.decode(bytes) fails _) }
  claim before judge.run_ticks(program, _, _, _, _) { program == moves.decode(bytes) }

  claim if succeeds {
    result.0 != :express and (result.1 is not none) == (result.0 == :solved)
  }

  claim if succeeds and moves.decode(bytes) returns program {
    (result.0 == :solved) == finishes_all(program, draft.bags, draft.limit)
  }

  claim if succeeds and result.1 is some(sheet) { is_set_by(sheet, draft, moves.decode(bytes)) }

  // The setter is shown the score of the bags that were run, and its verdict is returned.
  claim before print_score(score, express, _) {
    express is none and is_true_score(score, moves.decode(bytes), draft.bags, draft.limit, none)
  }

  claim if succeeds and result.0 != :refused {
    last print_score(score, _, _) returned _ and score.verdict == result.0
  }

  program = moves.decode(bytes) catch refusal {
    print_refusal(refusal, report)
    return (:refused, none)
  }

  var bags = List<Bag>()
  score = judge_bags(program, draft.bags, draft.limit, none, trace, report, (given, kept) => {
    bags.push(Bag { mail: given.mail, expected: given.answer else kept })
  })

  print_score(score, none, report)
  if score.verdict != :solved { return (score.verdict, none) }
  (:solved, Sheet { task: draft.task, limit: draft.limit, express: ExpressTime(score.ticks), bags })
}

// What it takes to judge a bag, whether it's a sheet's or a draft's. An open one has no answer.
pub trait AnyBag {
  inbox(self) -> read Mail
  known_answer(self) -> [i32]?
}

pub Bag is AnyBag {
  fn inbox(self) -> read Mail { @mail }
  fn known_answer(self) -> [i32]? { @expected }
}

pub DraftBag is AnyBag {
  fn inbox(self) -> read Mail { @mail }
  fn known_answer(self) -> [i32]? { @answer }
}

// Judges and reports on each bag in turn, and stops at the first that isn't delivered. `keep` is
// given each one that is, with the letters that were posted if it's open.
inline fn judge_bags<B: AnyBag, E>(
  program: Program,
  bags: [B],
  limit: Limit,
  express: ExpressTime?,
  trace: Trace,
  report: fn(Piece) fails E,
  keep: fn(B, take List<i32>),
) -> Score fails E {
  claim if succeeds { is_true_score(result, program, bags, limit, express) }

  var ticks = 0
  for index, bag in bags {
    invariant finishes_all(program, bags[..index], limit)
    invariant ticks == total_ticks(program, bags[..index], limit) and ticks >= index

    (run, kept) = tracing.run(program, bag.inbox(), bag.known_answer(), limit, trace, report)
    proof judge.only_the_finished_are_delivered(
      run,
      kept,
      program,
      bag.inbox(),
      bag.known_answer(),
      limit,
    )
    ticks += run.ticks
    print_run(index, run, report)
    report(:end_of_bag)
    if failure(run.ending) is some(verdict) { return Score { verdict, ticks } }
    keep(bag, kept)
  }

  time = express else return Score { verdict: :solved, ticks }
  Score { verdict: rank(ticks, time), ticks }
}

pub spec fn delivers_all(program: [Move], bags: [Bag], limit: Int) -> Bool {
  every bag in bags { judge.delivers(program, bag, limit) }
}

// The ticks that the program takes to ring the bell, for all of these bags.
spec fn total_ticks<B: AnyBag>(program: [Move], bags: [B], limit: Int) -> Int {
  bags.sum(bag => rules.history(program, bag.inbox(), limit).size)
}

spec fn is_true_score<B: AnyBag>(
  score: Score,
  program: [Move],
  bags: [B],
  limit: Int,
  express: ExpressTime?,
) -> Bool {
  first_failed = bags.find_where(
    bag => not judge.finishes(program, bag.inbox(), bag.known_answer(), limit)
  ) else {
    is_fast = express is some(time) and score.ticks <= time
    return score.ticks == total_ticks(program, bags, limit)
      and score.verdict == if is_fast { Verdict.express } else { :solved }
  }

  failed = bags[first_failed]
  any last: Run, kept: List<i32> {
    judge.is_true_outcome(last, kept, program, failed.inbox(), failed.known_answer(), limit)
      and score.ticks == total_ticks(program, bags[..first_failed], limit) + last.ticks
      and score.verdict == match last.ending {
        :cut_off => Verdict.cut_off
        :fault(_) => :fault
        else => :wrong
      }
  }
}

spec fn finishes_all<B: AnyBag>(program: [Move], bags: [B], limit: Int) -> Bool {
  every bag in bags {
    judge.finishes(program, bag.inbox(), bag.known_answer(), limit)
  }
}

// These are the draft's bags, in order, and only the open ones have been given answers.
spec fn are_filled_in(bags: [Bag], given: [DraftBag]) -> Bool {
  bags.size == given.size and every at in 0..bags.size {
    bags[at].mail == given[at].mail and match given[at].answer {
      some(answer) => bags[at].expected == answer
      none => bags[at].expected.size <= 10_000
    }
  }
}

// The sheet is the draft, with this program's answers and its total as the express time.
spec fn is_set_by(sheet: Sheet, draft: Draft, program: [Move]) -> Bool {
  sheet.task == draft.task
    and sheet.limit == draft.limit
    and are_filled_in(sheet.bags, draft.bags)
    and delivers_all(program, sheet.bags, sheet.limit)
    and sheet.express is some(time)
    and time == total_ticks(program, sheet.bags, sheet.limit)
}

// Nobody is handed a sheet whose express time can't be met.
pub proof fn the_setter_earns_express(
  sheet: Sheet,
  draft: Draft,
  program: [Move],
  plan: Plan,
  score: Score,
) {
  require is_set_by(sheet, draft, program),
    is_true_score(score, program, plan.bags, plan.limit, plan.express)
  require plan.bags == sheet.bags, plan.express == sheet.express, plan.limit == sheet.limit

  claim score.verdict == :express and sheet.express == score.ticks
}

// `copied` is the finished sheet as a draft. Its program finishes it, and only to the same sheet.
pub proof fn setting_again_changes_nothing(
  sheet: Sheet,
  draft: Draft,
  program: [Move],
  copied: Draft,
  again: Sheet,
) {
  require is_set_by(sheet, draft, program)
  require copied.task == sheet.task,
    copied.limit == sheet.limit,
    copied.bags.size == sheet.bags.size
  require every at, bag in sheet.bags {
    copied.bags[at] == DraftBag { mail: bag.mail, answer: bag.expected }
  }

  claim finishes_all(program, copied.bags, copied.limit)
  claim if is_set_by(again, copied, program) { again == sheet }
}

table failure(ending: Ending) -> Verdict? {
  :delivered => none
  :wrong_letter(_, _, _) or :extra_letter(_) or :rang_early(_, _) => :wrong
  :fault(_)  => :fault
  :cut_off   => :cut_off
}

fn rank(ticks: Int, express: ExpressTime) -> Verdict {
  if ticks <= express { :express } else { :solved }
}

test rank {
  540, 541 => :express
  541, 541 => :express
  542, 541 => :solved
}

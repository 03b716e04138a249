// Takes a program through a list of bags, and works out its verdict and its total.
import ./challenges { ExpressTime }
import ./judge { Bag, Ending, Limit, Mail, Run }
import ./moves { Move, Program }
import ./reports { Piece, print_run }
import ./rules
import ./sheets { DraftBag }
import ./tracing { Trace }

pub table Verdict | word: Str | exit_code: u8 {
  express         | "express" | 0
  solved          | "solved"  | 0
  wrong           | "wrong"   | 1
  fault           | "fault"   | 1
  cut_off         | "cut off" | 1
  refused         | "refused" | 3
}

// The last line of a report. `ticks` is the total for the bags that were run.
pub data Score { verdict: Verdict, ticks: Int }

// What it takes to judge a bag, whether it's a sheet's or a draft's. An open one has no answer.
// The specs below read a bag through these too, so each has a claim. Without it, a slip in one
// would fool the specs as well as the code.
pub trait AnyBag {
  inbox(self) -> read Mail
  known_answer(self) -> [i32]?
}

pub Bag is AnyBag {
  fn inbox(self) -> read Mail {
    claim result == @mail

    @mail
  }

  fn known_answer(self) -> [i32]? {
    claim result == @expected

    @expected
  }
}

pub DraftBag is AnyBag {
  fn inbox(self) -> read Mail {
    claim result == @mail

    @mail
  }

  fn known_answer(self) -> [i32]? {
    claim result == @answer

    @answer
  }
}

// Judges and reports on each bag in turn, and stops at the first that isn't delivered. `keep` is
// given each one that is, with the letters that were posted if it's open.
pub inline fn judge_bags<B: AnyBag, E>(
  program: Program,
  bags: [B],
  limit: Limit,
  express: ExpressTime?,
  trace: Trace,
  report: fn(Piece) fails E,
  keep: fn(B, take List<i32>),
) -> Score fails E {
  claim if succeeds { is_true_score(result, program, bags, limit, express) }

  var ticks = 0
  for index, bag in bags {
    invariant finishes_all(program, bags[..index], limit)
    invariant ticks == total_ticks(program, bags[..index], limit) and ticks >= index

    (run, kept) = tracing.run(program, bag.inbox(), bag.known_answer(), limit, trace, report)
    proof judge.only_the_finished_are_delivered(
      run,
      kept,
      program,
      bag.inbox(),
      bag.known_answer(),
      limit,
    )
    ticks += run.ticks
    print_run(index, run, report)
    report(:end_of_bag)
    if failure(run.ending) is some(verdict) { return Score { verdict, ticks } }
    keep(bag, kept)
  }

  time = express else return Score { verdict: :solved, ticks }
  Score { verdict: rank(ticks, time), ticks }
}

table failure(ending: Ending) -> Verdict? {
  :delivered => none
  :wrong_letter(_, _, _) or :extra_letter(_) or :rang_early(_, _) => :wrong
  :fault(_)  => :fault
  :cut_off   => :cut_off
}

fn rank(ticks: Int, express: ExpressTime) -> Verdict {
  if ticks <= express { :express } else { :solved }
}

test rank {
  540, 541 => :express
  541, 541 => :express
  542, 541 => :solved
}

pub spec fn delivers_all(program: [Move], bags: [Bag], limit: Int) -> Bool {
  every bag in bags { judge.delivers(program, bag, limit) }
}

// The ticks that the program takes to ring the bell, for all of these bags.
pub spec fn total_ticks<B: AnyBag>(program: [Move], bags: [B], limit: Int) -> Int {
  bags.sum(bag => rules.history(program, bag.inbox(), limit).size)
}

pub spec fn is_true_score<B: AnyBag>(
  score: Score,
  program: [Move],
  bags: [B],
  limit: Int,
  express: ExpressTime?,
) -> Bool {
  first_failed = bags.find_where(
    bag => not judge.finishes(program, bag.inbox(), bag.known_answer(), limit)
  ) else {
    is_fast = express is some(time) and score.ticks <= time
    return score.ticks == total_ticks(program, bags, limit)
      and score.verdict == if is_fast { Verdict.express } else { :solved }
  }

  failed = bags[first_failed]
  any last: Run, kept: List<i32> {
    judge.is_true_outcome(last, kept, program, failed.inbox(), failed.known_answer(), limit)
      and score.ticks == total_ticks(program, bags[..first_failed], limit) + last.ticks
      and score.verdict == match last.ending {
        :cut_off => Verdict.cut_off
        :fault(_) => :fault
        else => :wrong
      }
  }
}

pub spec fn finishes_all<B: AnyBag>(program: [Move], bags: [B], limit: Int) -> Bool {
  every bag in bags {
    judge.finishes(program, bag.inbox(), bag.known_answer(), limit)
  }
}
